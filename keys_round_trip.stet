// The proof that every key decodes to what was encoded, and that no other bytes decode. Nothing
// here is compiled.
part of keys

pub proof fn keys_decode_unchanged(parts: [Part], key: List<Field>) {
  require is_key(parts, key)

  claim decode(parts, encode(parts, key)) is some(decoded) and identical(decoded, key)
}

// Bytes as they were before a descending part inverted them.
spec fn upright(bytes: [u8], is_inverted: Bool) -> [u8] {
  claim result.size == bytes.size

  if is_inverted { inverted(bytes) } else { bytes }
}

// The plain way to read the escaped bytes that the input starts with.
spec fn unescaped(input: [u8]) -> [u8]? {
  if input.size == 0 { return none }
  if input[0] != 0 { return joined([input[0]], unescaped(input[1..])) }
  if input.size == 1 { return none }
  if input[1] == end_mark { return some([]) }
  if input[1] == zero_mark { joined([0], unescaped(input[2..])) } else { none }
}

// How much of the input `unescaped` reads, if it succeeds.
spec fn escaped_size(input: [u8]) -> Int {
  if input.size == 0 { return 0 }
  if input[0] != 0 { return 1 + escaped_size(input[1..]) }
  if input.size >= 2 and input[1] == zero_mark { 2 + escaped_size(input[2..]) } else { 2 }
}

spec fn joined(start: [u8], rest: [u8]?) -> [u8]? {
  if rest is some(bytes) { some(start + bytes) } else { none }
}

// A run of bytes that aren't zero is read as it is.
proof fn unescaped_run(input: [u8], size: Int) {
  require 0 <= size <= input.size, every i in 0..size { input[i] != 0 }

  claim unescaped(input) == joined(input[..size], unescaped(input[size..]))
  claim escaped_size(input) == size + escaped_size(input[size..])

  if size > 0 { unescaped_run(input[1..], size - 1) }
}

proof fn unescaping_undoes_escaping(bytes: [u8], input: [u8]) {
  claim if input.starts_with(escaped(bytes)) {
    unescaped(input) == some(bytes) and escaped_size(input) == escaped(bytes).size
  }

  if bytes.size > 0 and input.size >= 2 {
    unescaping_undoes_escaping(bytes[1..], if bytes[0] == 0 { input[2..] } else { input[1..] })
  }
}

proof fn escaping_undoes_unescaping(input: [u8]) {
  claim if unescaped(input) is some(bytes) { input.starts_with(escaped(bytes)) }

  if input.size >= 2 {
    escaping_undoes_unescaping(if input[0] == 0 { input[2..] } else { input[1..] })
  }
}

// What a reader finds in an input that starts with a field.
proof fn field_reads_back(part: Part, field: Field, input: [u8]) {
  spec plain = upright(input, part.order is :descending)

  claim if input.starts_with(part_bytes(part, field)) {
    input.size >= field_bytes(field).size and plain[..field_bytes(field).size] == field_bytes(field)
  }

  claim if input.starts_with(part_bytes(part, field)) {
    match field {
      :text(text) =>
        unescaped(plain) == some(text.bytes) and escaped_size(plain) == field_bytes(field).size
      :bytes(bytes) =>
        unescaped(plain) == some(bytes) and escaped_size(plain) == field_bytes(field).size
      else => true
    }
  }

  if field is :text(text) { unescaping_undoes_escaping(text.bytes, plain) }
  if field is :bytes(bytes) { unescaping_undoes_escaping(bytes, plain) }
}

// The other way round: an input in which a reader finds a field starts with that field's bytes.
proof fn field_was_written(part: Part, field: Field, input: [u8]) {
  spec plain = upright(input, part.order is :descending)
  spec written = field_bytes(field)
  spec is_found = match field {
    :text(text) => unescaped(plain) == some(text.bytes)
    :bytes(bytes) => unescaped(plain) == some(bytes)
    else => written.size <= plain.size and big_endian(plain[..written.size]) == big_endian(written)
  }

  claim if is_found { input.starts_with(part_bytes(part, field)) }

  escaping_undoes_unescaping(plain)
  if written.size <= plain.size { big_endian_order(plain[..written.size], written) }
}
