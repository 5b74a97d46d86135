import random
import ./helpers { caseless }
import ./model

fn encoded(field: Field, order: Order = :ascending) -> List<u8> {
  encode([Part { kind: field.kind(), order }], [field])
}

test "the format, worked by hand" {
  expect encoded(:int(-1)) == [0x7f, 0xff, 0xff, 0xff, 0xff, 0xff, 0xff, 0xff]
  expect encoded(:int(258)) == [0x80, 0, 0, 0, 0, 0, 1, 2]
  expect encoded(:float(1.0)) == [0xbf, 0xf0, 0, 0, 0, 0, 0, 0]
  expect encoded(:bool(true)) == [1]
  expect encoded(model.date("2027-01-08")) == [0x07, 0xeb, 1, 8]
  expect encoded(:text("a\0b")) == ['a', 0, 0xff, 'b', 0, 0]
  expect encoded(:bytes([1, 0]), :descending) == [0xfe, 0xff, 0, 0xff, 0xff]
}

test "awkward fields sort in their order, or its reverse" {
  fields = model.awkward_fields(each(Kind.all))
  for i in 1..fields.size {
    expect encoded(fields[i - 1]) < encoded(fields[i])
    expect encoded(fields[i - 1], :descending) > encoded(fields[i], :descending)
  }
}

fn expect_same_order(parts: [Part], a: [Field], b: [Field]) {
  sign = model.compare_keys(parts, a, b)
  expect (encode(parts, a) < encode(parts, b)) == (sign < 0)
  expect (encode(parts, a) == encode(parts, b)) == (sign == 0)
}

test "keys' bytes compare as the keys do" (parts: List<Part>, seed: Int) {
  var rng = random.new(seed)
  a = model.random_key(edit rng, parts)
  other = model.random_key(edit rng, parts)
  for tied in 0..=parts.size { expect_same_order(parts, a, a[..tied] + other[tied..]) }
}

test "any two fields of one kind compare as their bytes do" (fields: List<Field>, order: Order) {
  for a in fields {
    for b in fields.filter(field => field.kind() == a.kind()) {
      expect_same_order([Part { kind: a.kind(), order }], [a], [b])
    }
  }
}

test "bytes start with leading fields' only if the key does" (parts: List<Part>, seed: Int) {
  var rng = random.new(seed)
  key = model.random_key(edit rng, parts)
  other = model.random_key(edit rng, parts)
  for tied in 0..parts.size {
    leading = key[..tied] + [other[tied]]
    expect encode(parts, key).starts_with(encode_leading(parts, leading))
      == (model.compare(parts, key, leading) == 0)
  }
}

test "fields that don't match the parts are refused" {
  parts = [Part { kind: :text }, Part { kind: :int }]
  expect encode(parts, [:text("a")]) fails :wrong_count(2, 1)
  expect encode(parts, [:text("a"), :int(1), :int(2)]) fails :wrong_count(2, 3)
  expect encode(parts, [:text("a"), :float(1.0)]) fails :wrong_kind(1, :int, :float)
  expect encode_leading(parts, [:bytes(['a'])]) fails :wrong_kind(0, :text, :bytes)
  expect encode_leading(parts, []) == []
}

expect "{Mismatch.wrong_count(2, 3)}" == "a key has 2 parts, but was given 3"
expect "{Mismatch.wrong_kind(1, :int, :text)}" == "part 1 of a key is int, but was given text"

fn expect_round_trip(parts: [Part], key: [Field]) {
  decoded = decode(parts, encode(parts, key)) else panic("the key didn't decode")
  expect model.is_same_key(decoded, key)
}

test "any key decodes to what was encoded" (described: List<(Field, Order)>) {
  parts = described.map(((field, order)) => Part { kind: field.kind(), order })
  expect_round_trip(parts, described.map(((field, _)) => field))
}

test "awkward fields decode, whatever comes next to them" {
  first = Part { kind: each(Kind.all), order: each(Order.all) }
  second = Part { kind: each(Kind.all), order: each(Order.all) }
  for a in model.awkward_fields(first.kind) {
    for b in model.awkward_fields(second.kind) { expect_round_trip([first, second], [a, b]) }
  }
}

test "one field is encoded and measured as it is in a key" {
  part = Part { kind: each(Kind.all), order: each(Order.all) }
  for a in model.awkward_fields(part.kind) {
    bytes = encode([part], [a])
    expect encode_field(part, 0, a) == bytes
    for b in model.awkward_fields(part.kind) {
      expect field_size(part, encode([part, part], [a, b])) == bytes.size
    }
  }
}

expect field_size(Part { kind: :text }, []) is none
expect field_size(Part { kind: :text }, ['a', 0]) is none

test "bytes that no key has don't decode" {
  text = [Part { kind: :text }]
  expect decode(text, []) is none
  expect decode(text, ['a', 0]) is none
  expect decode(text, ['a', 0, 1, 0, 0]) is none
  expect decode(text, ['a', 0, 0, 'b']) is none
  expect decode(text, [0xc3, 0, 0]) is none
  expect decode([Part { kind: :bool }], [2]) is none
  expect decode([Part { kind: :date }], [0x07, 0xeb, 2, 29]) is none
  expect decode([Part { kind: :int }], [0x80, 0, 0]) is none
  expect decode([Part { kind: :float }], [0xff, 0xff, 0xff, 0xff, 0xff, 0xff, 0xff, 0xff]) is none
}

test "damaged bytes only decode to a key that has them" (parts: List<Part>, seed: Int, byte: u8) {
  var rng = random.new(seed)
  var bytes = encode(parts, model.random_key(edit rng, parts))
  if not bytes.is_empty() { bytes[rng.below(bytes.size)] = byte }
  if decode(parts, bytes) is some(key) { expect encode(parts, key) == bytes }
}

test "a text that ignores case is in small letters, and is spelled after the last part" {
  parts = [caseless(), Part { kind: :bool }]
  expect encode(parts, [:text("Bo"), :bool(true)]) == ['b', 'o', 0, 0, 1, 'B', 'o', 0, 0]
  expect encode_leading(parts, [:text("Bo")]) == ['b', 'o', 0, 0]
  expect encode([caseless(:descending)], [:text("A")]) == [0x9e, 0xff, 0xff, 0xbe, 0xff, 0xff]
}

test "case only decides between keys that tie in every part, and it's kept" {
  second = Part { kind: :text, order: each(Order.all), ignores_case: each(false, true) }
  parts = [caseless(each(Order.all)), second]
  seconds: List<Field> = [:text("B"), :text("a"), :text("b")]
  listed = model.mixed_case_texts().flat_map(a => seconds.map(b => [copy a, copy b].list()))
  for a in listed {
    expect_round_trip(parts, a)
    for b in listed { expect_same_order(parts, a, b) }
  }
}

test "any texts sort without regard to case, and decode" (a: Text, b: Text, order: Order) {
  parts = [caseless(order)]
  expect_round_trip(parts, [:text(a)])
  expect_same_order(parts, [:text(a)], [:text(b)])
  expect_same_order(parts, [:text(a)], [:text(a.upper_ascii())])
}

test "a spelling that's missing, or isn't of its text, doesn't decode" {
  parts = [caseless()]
  expect decode(parts, ['a', 0, 0, 'A', 0, 0]) == [:text("A")]
  expect decode(parts, ['a', 0, 0]) is none
  expect decode(parts, ['a', 0, 0, 'B', 0, 0]) is none
  expect decode(parts, ['A', 0, 0, 'A', 0, 0]) is none
  expect decode(parts, ['a', 0, 0, 'A', 0, 0, 0]) is none
}
