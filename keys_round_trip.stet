// The proof that every key decodes to what was encoded, and that no other bytes decode. Nothing
// here is compiled.
part of keys

pub proof fn keys_decode_unchanged(parts: [Part], key: List<Field>) {
  require is_key(parts, key)

  claim decode(parts, encode(parts, key)) is some(decoded) and identical(decoded, key)
}

// Whether these are what a key's first few fields sort as.
spec fn folds_to(parts: [Part], key: [Field], small: [Field]) -> Bool {
  is_key(parts, key)
    and small.size <= key.size
    and every i in 0..small.size { identical(folded(parts[i], key[i]), small[i]) }
}

spec fn is_spelled_by(parts: [Part], key: [Field], small: [Field], input: [u8]) -> Bool {
  folds_to(parts, key, small) and spelling_bytes(parts, key) == input
}

// The bytes that some fields were read from, before it's known that they're in small letters.
spec fn unfolded_bytes(parts: [Part], fields: [Field]) -> [u8] {
  if parts.size == 0 or fields.size == 0 { return [] }
  exact_bytes(parts[0], fields[0]) + unfolded_bytes(parts[1..], fields[1..])
}

proof fn unfolded_bytes_push(parts: [Part], fields: [Field], field: Field) {
  require fields.size < parts.size

  claim unfolded_bytes(parts, fields + [field])
    == unfolded_bytes(parts, fields) + exact_bytes(parts[fields.size], field)

  if fields.size > 0 { unfolded_bytes_push(parts[1..], fields[1..], field) }
}

proof fn folded_keys_were_read(parts: [Part], small: [Field]) {
  require is_key(parts, small)

  claim every key: List<Field> {
    if folds_to(parts, key, small) { starts_as_read(parts, key, small) }
  } by {
    folded_key_was_read(parts, key, small)
  }

  claim if every part in parts { not part.ignores_case } {
    key_bytes(parts, small) == unfolded_bytes(parts, small)
  }
}

spec fn starts_as_read(parts: [Part], key: [Field], small: [Field]) -> Bool {
  leading_bytes(parts, key) == unfolded_bytes(parts, small)
    and (spelling_bytes(parts, key).size == 0 or any part in parts { part.ignores_case })
}

proof fn folded_key_was_read(parts: [Part], key: [Field], small: [Field]) {
  require is_key(parts, small), folds_to(parts, key, small)

  claim starts_as_read(parts, key, small)

  if parts.size > 0 { folded_key_was_read(parts[1..], key[1..], small[1..]) }
}

// Bytes as they were before a descending part inverted them.
spec fn upright(bytes: [u8], is_inverted: Bool) -> [u8] {
  claim result.size == bytes.size

  if is_inverted { inverted(bytes) } else { bytes }
}

// The plain way to read the escaped bytes that the input starts with.
spec fn unescaped(input: [u8]) -> [u8]? {
  if input.size == 0 { return none }
  if input[0] != 0 { return joined([input[0]], unescaped(input[1..])) }
  if input.size == 1 { return none }
  if input[1] == end_mark { return some([]) }
  if input[1] == zero_mark { joined([0], unescaped(input[2..])) } else { none }
}

// How much of the input `unescaped` reads, if it succeeds.
spec fn escaped_size(input: [u8]) -> Int {
  if input.size == 0 { return 0 }
  if input[0] != 0 { return 1 + escaped_size(input[1..]) }
  if input.size >= 2 and input[1] == zero_mark { 2 + escaped_size(input[2..]) } else { 2 }
}

spec fn joined(start: [u8], rest: [u8]?) -> [u8]? {
  if rest is some(bytes) { some(start + bytes) } else { none }
}

// A run of bytes that aren't zero is read as it is.
proof fn unescaped_run(input: [u8], size: Int) {
  require 0 <= size <= input.size, every i in 0..size { input[i] != 0 }

  claim unescaped(input) == joined(input[..size], unescaped(input[size..]))
  claim escaped_size(input) == size + escaped_size(input[size..])

  if size > 0 { unescaped_run(input[1..], size - 1) }
}

proof fn unescaping_undoes_escaping(bytes: [u8], input: [u8]) {
  claim if input.starts_with(escaped(bytes)) {
    unescaped(input) == some(bytes) and escaped_size(input) == escaped(bytes).size
  }

  if bytes.size > 0 and input.size >= 2 {
    unescaping_undoes_escaping(bytes[1..], if bytes[0] == 0 { input[2..] } else { input[1..] })
  }
}

proof fn escaping_undoes_unescaping(input: [u8]) {
  claim if unescaped(input) is some(bytes) { input.starts_with(escaped(bytes)) }

  if input.size >= 2 {
    escaping_undoes_unescaping(if input[0] == 0 { input[2..] } else { input[1..] })
  }
}

// What a reader finds in an input that starts with a field.
proof fn field_reads_back(part: Part, field: Field, input: [u8]) {
  spec plain = upright(input, part.order is :descending)

  claim if input.starts_with(exact_bytes(part, field)) {
    input.size >= field_bytes(field).size and plain[..field_bytes(field).size] == field_bytes(field)
  }

  claim if input.starts_with(exact_bytes(part, field)) {
    match field {
      :text(text) =>
        unescaped(plain) == some(text.bytes) and escaped_size(plain) == field_bytes(field).size
      :bytes(bytes) =>
        unescaped(plain) == some(bytes) and escaped_size(plain) == field_bytes(field).size
      else => true
    }
  }

  if field is :text(text) { unescaping_undoes_escaping(text.bytes, plain) }
  if field is :bytes(bytes) { unescaping_undoes_escaping(bytes, plain) }
}

// The other way round: an input in which a reader finds a field starts with that field's bytes.
proof fn field_was_written(part: Part, field: Field, input: [u8]) {
  spec plain = upright(input, part.order is :descending)
  spec written = field_bytes(field)
  spec is_found = match field {
    :text(text) => unescaped(plain) == some(text.bytes)
    :bytes(bytes) => unescaped(plain) == some(bytes)
    else => written.size <= plain.size and big_endian(plain[..written.size]) == big_endian(written)
  }

  claim if is_found { input.starts_with(exact_bytes(part, field)) }

  escaping_undoes_unescaping(plain)
  if written.size <= plain.size { big_endian_order(plain[..written.size], written) }
}
