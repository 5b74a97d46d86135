// The format in its plainest form, which the code in keys.stet is proved to write. Nothing here is
// compiled.
part of keys

// Whether these can be the first fields of a key.
pub spec fn is_leading(parts: [Part], fields: [Field]) -> Bool {
  fields.size <= parts.size and every i in 0..fields.size { fields[i].kind() == parts[i].kind }
}

pub spec fn is_key(parts: [Part], fields: [Field]) -> Bool {
  fields.size == parts.size and is_leading(parts, fields)
}

// Whether this truly says why these can't be the first fields of a key. It has to name the first
// field that's of the wrong kind, unless there are too many.
pub spec fn Mismatch.explains_leading(self, parts: [Part], fields: [Field]) -> Bool {
  if fields.size > parts.size { return @has_counts_of(parts, fields) }

  self is :wrong_kind(position, expected, given)
    and 0 <= position < fields.size
    and is_leading(parts, fields[..position])
    and expected == parts[position].kind
    and given == fields[position].kind()
    and given != expected
}

// The same for a whole key, which can also have too few fields.
pub spec fn Mismatch.explains_key(self, parts: [Part], fields: [Field]) -> Bool {
  if fields.size < parts.size {
    @has_counts_of(parts, fields)
  } else {
    @explains_leading(parts, fields)
  }
}

spec fn Mismatch.has_counts_of(self, parts: [Part], fields: [Field]) -> Bool {
  self is :wrong_count(expected, given) and expected == parts.size and given == fields.size
}

pub spec fn key_bytes(parts: [Part], key: [Field]) -> [u8] {
  leading_bytes(parts, key) + spelling_bytes(parts, key)
}

pub spec fn leading_bytes(parts: [Part], fields: [Field]) -> [u8] {
  if parts.size == 0 or fields.size == 0 { return [] }
  part_bytes(parts[0], fields[0]) + leading_bytes(parts[1..], fields[1..])
}

internal spec fn spelling_bytes(parts: [Part], key: [Field]) -> [u8] {
  if parts.size == 0 or key.size == 0 { return [] }
  spelling(parts[0], key[0]) + spelling_bytes(parts[1..], key[1..])
}

spec fn spelling(part: Part, field: Field) -> [u8] {
  if part.ignores_case { exact_bytes(part, field) } else { [] }
}

internal spec fn part_bytes(part: Part, field: Field) -> [u8] {
  exact_bytes(part, folded(part, field))
}

spec fn exact_bytes(part: Part, field: Field) -> [u8] {
  if part.order is :descending { inverted(field_bytes(field)) } else { field_bytes(field) }
}

spec fn field_bytes(field: Field) -> [u8] {
  match field {
    :int(number) => big_endian_bytes(number + 0x8000_0000_0000_0000, 8)
    :float(number) => big_endian_bytes(Int(number.ordered_bits()), 8)
    :bool(flag) => [if flag { 1 } else { 0 }]
    :date(date) => big_endian_bytes((date.year * 256 + date.month) * 256 + date.day, 4)
    :text(text) => escaped(text.bytes)
    :bytes(bytes) => escaped(bytes)
  }
}

spec fn escaped(bytes: [u8]) -> [u8] {
  claim result.size >= 2

  if bytes.size == 0 { return [0, end_mark] }
  if bytes[0] == 0 {
    [0, zero_mark] + escaped(bytes[1..])
  } else {
    [bytes[0]] + escaped(bytes[1..])
  }
}

spec fn inverted(bytes: [u8]) -> [u8] { bytes.map(byte => 255 - byte) }

// A run of bytes that aren't zero is written as it is.
proof fn escaped_run(bytes: [u8], size: Int) {
  require 0 <= size <= bytes.size, every i in 0..size { bytes[i] != 0 }

  claim escaped(bytes) == bytes[..size] + escaped(bytes[size..])

  if size > 0 { escaped_run(bytes[1..], size - 1) }
}

// Escaping neither adds a letter nor changes one.
proof fn folding_escaped(bytes: [u8]) {
  claim escaped(bytes).lower_ascii() == escaped(bytes.lower_ascii())

  if bytes.size > 0 { folding_escaped(bytes[1..]) }
}

proof fn leading_bytes_push(parts: [Part], fields: [Field], field: Field) {
  require fields.size < parts.size

  claim leading_bytes(parts, fields + [field])
    == leading_bytes(parts, fields) + part_bytes(parts[fields.size], field)

  if fields.size > 0 { leading_bytes_push(parts[1..], fields[1..], field) }
}

proof fn spelling_bytes_push(parts: [Part], fields: [Field], field: Field) {
  require fields.size < parts.size

  claim spelling_bytes(parts, fields + [field])
    == spelling_bytes(parts, fields) + spelling(parts[fields.size], field)

  if fields.size > 0 { spelling_bytes_push(parts[1..], fields[1..], field) }
}
