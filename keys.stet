// Keys of several parts, and the bytes that they become. Comparing two keys' bytes gives the same
// answer as comparing the keys part by part.
//
// No field's bytes are the start of another's of the same kind. So a later part is only compared
// when the earlier ones are equal, and inverting a field's bytes exactly reverses its order.
//
// A text that ignores case is written in small letters, so that later parts decide between "Ann"
// and "ann". Its own spelling follows the last part, where it only settles what's still a tie.

pub module

part keys_field_proofs, keys_format, keys_order, keys_round_trip

import time { Date }

pub type Kind = int | float | bool | date | text | bytes
pub type Order = ascending | descending

// Describes one position in a key. A text that ignores case sorts as if A to Z were a to z, but its
// spelling is still part of the key.
pub data Part { kind: Kind, order: Order = :ascending, ignores_case: Bool = false }
  where kind is :text or not ignores_case

// The value of one part. A key is a list of these, with one for each part.
pub type Field = int(Int) | float(F64) | bool(Bool) | date(Date) | text(Text) | bytes(List<u8>)

// Why some fields don't match the parts. A position counts from 0.
pub type Mismatch =
  | wrong_count(parts: Int, fields: Int)
  | wrong_kind(position: Int, expected: Kind, given: Kind)

Mismatch is Shown {
  fn text(self) -> Text {
    match self {
      :wrong_count(parts, fields) =>
        "a key has {parts.with_noun("part", "parts")}, but was given {fields}"
      :wrong_kind(position, expected, given) =>
        "part {position} of a key is {expected}, but was given {given}"
    }
  }
}

pub fn Field.kind(self) -> Kind {
  match self {
    :int(_) => :int
    :float(_) => :float
    :bool(_) => :bool
    :date(_) => :date
    :text(_) => :text
    :bytes(_) => :bytes
  }
}

// Returns the bytes of a whole key, in just its own spelling. For a bound on such bytes, use
// `encode_leading`, even if the bound has every field.
pub fn encode(parts: [Part], key: [Field]) -> List<u8> fails Mismatch {
  claim succeeds == is_key(parts, key)
  claim if succeeds { result == key_bytes(parts, key) }
  claim if fails mismatch { mismatch.explains_key(parts, key) }
  claim never panics
  claim terminates

  if key.size != parts.size { fail :wrong_count(parts.size, key.size) }

  var out = List<u8>()
  has_spellings = write_fields(edit out, parts, key)
  if has_spellings { write_spellings(edit out, parts, key) }
  out
}

// Returns the bytes of a key's first few fields. A whole key's bytes start with these exactly when
// the key starts with those fields, in any spelling where a part ignores case.
pub fn encode_leading(parts: [Part], fields: [Field]) -> List<u8> fails Mismatch {
  claim succeeds == is_leading(parts, fields)
  claim if succeeds { result == leading_bytes(parts, fields) }
  claim if fails mismatch { mismatch.explains_leading(parts, fields) }
  claim never panics
  claim terminates

  if fields.size > parts.size { fail :wrong_count(parts.size, fields.size) }

  var out = List<u8>()
  _ = write_fields(edit out, parts, fields)
  out
}

// Writes the fields as they sort, and returns whether any is of a part that ignores case. That flag
// saves an ordinary key a second pass over its parts, and `inline` saves a call. Each would add
// several percent to a lookup.
inline fn write_fields(edit out: List<u8>, parts: [Part], fields: [Field]) -> Bool fails Mismatch {
  proved require fields.size <= parts.size

  claim succeeds == is_leading(parts, fields)
  claim if succeeds {
    out == old out + leading_bytes(parts, fields)
      and (result or spelling_bytes(parts, fields).size == 0)
  }

  claim if fails mismatch { mismatch.explains_leading(parts, fields) }
  claim never panics
  claim terminates

  var has_spellings = false
  out.reserve(64)  // Most keys then take just one allocation.
  for position, field in fields {
    // The fields so far have been checked and written.
    invariant out == old out + leading_bytes(parts, fields[..position])
      and is_leading(parts, fields[..position])

    // While the flag is false, there's no spelling to leave out.
    invariant has_spellings or spelling_bytes(parts, fields[..position]).size == 0

    proof leading_bytes_push(parts, fields[..position], field)
    proof spelling_bytes_push(parts, fields[..position], field)
    expected = parts[position].kind
    if field.kind() != expected { fail :wrong_kind(position, expected, field.kind()) }

    write_part(edit out, parts[position], field)
    if parts[position].ignores_case { has_spellings = true }
  }

  has_spellings
}

// Returns the bytes of one field, for the part that's at this position in a key.
internal fn encode_field(part: Part, position: Int, field: Field) -> List<u8> fails Mismatch {
  claim succeeds == (field.kind() == part.kind)
  claim if succeeds { result == part_bytes(part, field) and is_field(part, result) }
  claim if fails mismatch { mismatch == :wrong_kind(position, part.kind, field.kind()) }
  claim never panics
  claim terminates

  if field.kind() != part.kind { fail :wrong_kind(position, part.kind, field.kind()) }

  var out = List<u8>()
  write_part(edit out, part, field)
  out
}

// Flipping this bit of a whole number puts the negative ones first.
const sign_bit: u64 = 1 << 63

// In a text or bytes, a zero is always followed by one of these, which says what it means. The end
// is the lesser, so that "a" comes before "a\0".
const end_mark: u8 = 0x00
const zero_mark: u8 = 0xff

// This and the writers that it calls are inline, since a call for each field slows every lookup.
inline fn write_part(edit out: List<u8>, part: Part, field: Field) {
  proved require field.kind() == part.kind

  claim out == old out + part_bytes(part, field)

  proof if field is :text(text) { folding_escaped(text.bytes) }

  start = out.size
  write_field(edit out, field)
  if part.ignores_case { fold_case(edit out[start..]) }
  if part.order is :descending { invert(edit out[start..]) }
}

fn write_spellings(edit out: List<u8>, parts: [Part], key: [Field]) {
  proved require is_key(parts, key)

  claim out == old out + spelling_bytes(parts, key)

  for position, part in parts {
    if part.ignores_case {
      write_part(edit out, Part { ..part, ignores_case: false }, key[position])
    }
  }
}

inline fn write_field(edit out: List<u8>, field: Field) {
  claim out == old out + field_bytes(field)

  match field {
    :int(number) => out.put_be64(u64.wrap(number) ^ sign_bit)
    :float(number) => out.put_be64(number.ordered_bits())
    :bool(flag) => out.push(if flag { 1 } else { 0 })
    :date(date) => out.put_be32(u32((date.year * 256 + date.month) * 256 + date.day))
    :text(text) => write_escaped(edit out, text.bytes)
    :bytes(bytes) => write_escaped(edit out, bytes)
  }
}

inline fn write_escaped(edit out: List<u8>, bytes: [u8]) {
  claim out == old out + escaped(bytes)

  var rest = bytes
  while rest.find(0) is some(zero) {
    // What's written and what's left always make up the whole.
    invariant out + escaped(rest) == old out + escaped(bytes)

    proof escaped_run(rest, zero)
    out.extend(rest[..zero + 1])
    out.push(zero_mark)
    rest = rest[zero + 1..]
  }

  proof escaped_run(rest, rest.size)
  out.extend(rest)
  out.extend([0, end_mark])
}

fn fold_case(edit bytes: [u8]) {
  claim bytes == (old bytes).lower_ascii()

  for edit byte in bytes { byte = byte.lower_ascii() }
}

fn invert(edit bytes: [u8]) {
  claim bytes == inverted(old bytes)

  for edit byte in bytes { byte = ~byte }
}

// Returns the key that `encode` turned into these bytes, or none if there's no such key.
pub fn decode(parts: [Part], bytes: [u8]) -> List<Field>? {
  claim never panics
  claim terminates
  claim if result is some(decoded) {
    is_key(parts, decoded) and key_bytes(parts, decoded) == bytes
  }

  claim every original: List<Field> {
    if is_key(parts, original) and bytes == key_bytes(parts, original) {
      result is some(decoded) and identical(decoded, original)
    }
  }

  // For the speed of scans, the flag saves an ordinary key a second pass over its parts.
  var key = List<Field>(), rest = bytes, has_spellings = false
  key.reserve_exact(parts.size)
  for position, part in parts {
    // The fields so far stand for just the bytes that have been read.
    invariant unfolded_bytes(parts, key) + rest == bytes
    invariant key.size == position and is_leading(parts, key)
    invariant has_spellings == any i in 0..position { parts[i].ignores_case }
    invariant every original: List<Field> {
      if is_key(parts, original) and bytes == key_bytes(parts, original) {
        folds_to(parts, original, key)
          and rest
            == leading_bytes(parts[position..], original[position..])
              + spelling_bytes(parts, original)
      }
    }

    (field, size) = try read_field(part, rest)
    proof unfolded_bytes_push(parts, key, field)
    key.push(field)
    rest = rest[size..]
    if part.ignores_case { has_spellings = true }
  }

  proof folded_keys_were_read(parts, key)
  if has_spellings { return with_spellings(parts, key, rest) }
  if rest.is_empty() { key } else { none }
}

// Replaces each text that was read in small letters with its spelling, from the input's end.
fn with_spellings(parts: [Part], take key: List<Field>, input: [u8]) -> List<Field>? {
  proved require is_key(parts, key)

  claim if result is some(spelled) { is_spelled_by(parts, spelled, old key, input) }
  claim every original: List<Field> {
    if is_spelled_by(parts, original, old key, input) {
      result is some(spelled) and identical(spelled, original)
    }
  }

  claim never panics
  claim terminates

  var rest = input
  for position, part in parts {
    invariant is_key(parts, key) and identical(key[position..], (old key)[position..])
    invariant folds_to(parts, key, (old key)[..position])
    invariant spelling_bytes(parts, key[..position]) + rest == input
    invariant every original: List<Field> {
      if is_spelled_by(parts, original, old key, input) {
        identical(key[..position], original[..position])
          and rest == spelling_bytes(parts[position..], original[position..])
      }
    }

    spec done = key[..position]
    if part.ignores_case {
      (spelled, size) = try read_field(part, rest)
      if not is_spelling_of(spelled, key[position]) { return none }
      key[position] = spelled
      rest = rest[size..]
    }

    proof spelling_bytes_push(parts, done, key[position])
  }

  if rest.is_empty() { key } else { none }
}

fn is_spelling_of(spelled: Field, small: Field) -> Bool {
  spelled is :text(text) and small is :text(expected) and text.lower_ascii() == expected
}

// Returns the field that the input starts with, and how many bytes it took. This and `read_escaped`
// are inline for the speed of scans.
inline fn read_field(part: Part, input: [u8]) -> (Field, Size)? {
  claim if result is some((field, size)) {
    field.kind() == part.kind and size <= input.size and input[..size] == exact_bytes(part, field)
  } by {
    if result is some((found, _)) {
      field_was_written(part, found, input)
      field_reads_back(part, found, input)
    }
  }

  claim every original: Field {
    if original.kind() == part.kind and input.starts_with(exact_bytes(part, original)) {
      result is some((field, size))
        and identical(field, original)
        and size == exact_bytes(part, original).size
    }
  } by {
    field_reads_back(part, original, input)
  }

  is_inverted = part.order is :descending
  match part.kind {
    :int => (:int(Int.wrap(try read_u64(input, is_inverted) ^ sign_bit)), 8)
    :float => {
      bits = try read_u64(input, is_inverted)
      number = F64.from_ordered_bits(bits)
      if number.ordered_bits() != bits { return none }  // Only one NaN is ever written.
      (:float(number), 8)
    }
    :bool => {
      byte = restored(try input.first(), is_inverted)
      if byte > 1 { return none }
      (:bool(byte == 1), 1)
    }
    :date => {
      packed = Int(try read_u32(input, is_inverted))
      (:date(try Date.of(packed / 65_536, packed / 256 % 256, packed % 256)), 4)
    }
    :text => {
      (bytes, size) = try read_escaped(input, is_inverted)
      (:text(try bytes.into_text()), size)
    }
    :bytes => {
      (bytes, size) = try read_escaped(input, is_inverted)
      (:bytes(bytes), size)
    }
  }
}

// Returns the size of the field that the input starts with, without decoding or checking it. It's
// none if a text or bytes has no end.
internal fn field_size(part: Part, input: [u8]) -> Size? {
  claim if any field: Field { starts_with_field(input, part, field) } {
    result is some(size) and size <= input.size and is_field(part, input[..size])
  }

  claim never panics
  claim terminates

  spec plain = upright(input, part.order is :descending)
  prove every field: Field {
    if part.kind is (:text | :bytes) and starts_with_field(input, part, field) {
      unescaped(plain) is not none and escaped_size(plain) == part_bytes(part, field).size
    }
  } by {
    field_reads_back(part, folded(part, field), input)
  }

  match part.kind {
    :int | :float => 8
    :bool => 1
    :date => 4
    :text | :bytes => skip_escaped(input, part.order is :descending)
  }
}

fn skip_escaped(input: [u8], is_inverted: Bool) -> Size? {
  spec plain = upright(input, is_inverted)

  claim if unescaped(plain) is not none { result is some(size) and size == escaped_size(plain) }
  claim never panics
  claim terminates

  var at = 0
  loop {
    invariant if unescaped(plain) is not none {
      unescaped(plain[at..]) is not none and escaped_size(plain) == at + escaped_size(plain[at..])
    }

    run = input[at..].find_or_end(restored(0, is_inverted))
    proof unescaped_run(plain[at..], run)
    at += run + 2
    if restored(try input.get(at - 1), is_inverted) == end_mark { return at }
  }
}

fn read_u64(input: [u8], is_inverted: Bool) -> u64? {
  claim (result is not none) == (input.size >= 8)
  claim if result is some(number) { number == big_endian(upright(input, is_inverted)[..8]) }

  stored = try input.be64(0)
  if is_inverted { ~stored } else { stored }
}

fn read_u32(input: [u8], is_inverted: Bool) -> u32? {
  claim (result is not none) == (input.size >= 4)
  claim if result is some(number) { number == big_endian(upright(input, is_inverted)[..4]) }

  stored = try input.be32(0)
  if is_inverted { ~stored } else { stored }
}

inline fn read_escaped(input: [u8], is_inverted: Bool) -> (List<u8>, Size)? {
  spec plain = upright(input, is_inverted)

  claim if result is some((found, size)) {
    size <= input.size and size == escaped_size(plain) and unescaped(plain) == some(found)
  } else {
    unescaped(plain) is none
  }

  var bytes = List<u8>(), at = 0
  loop {
    invariant bytes.size <= at <= input.size
    invariant escaped_size(plain) == at + escaped_size(plain[at..])
    invariant unescaped(plain) == joined(upright(bytes, is_inverted), unescaped(plain[at..]))

    proof unescaped_run(plain[at..], input[at..].find_or_end(restored(0, is_inverted)))
    zero = at + try input[at..].find(restored(0, is_inverted))
    mark = restored(try input.get(zero + 1), is_inverted)
    if mark == end_mark {
      bytes.extend(input[at..zero])
      if is_inverted { invert(edit bytes) }
      return (bytes, zero + 2)
    }

    if mark != zero_mark { return none }
    bytes.extend(input[at..zero + 1])
    at = zero + 2
  }
}

fn restored(byte: u8, is_inverted: Bool) -> u8 {
  if is_inverted { ~byte } else { byte }
}
