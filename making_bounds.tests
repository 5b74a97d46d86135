// README.md's ways to make bounds, from first letters and on the sortable bytes.
import random
import ./helpers { FewParts, caseless, named, random_maps, values }
import ./keys
import ./model
import ./tuplemap { Bound, Order, TupleMap }

// Finds the texts from `first` up to but not including `next`, by limits and by a range.
fn from_up_to(map: TupleMap<Int>, first: Str, next: Str) -> List<Int> {
  selected = values(map.select([:between(:including(:text(first)), :excluding(:text(next)))]))
  (low, high) = (Bound.including([:text(first)]), Bound.excluding([:text(next)]))
  scan = if map.parts[0].order is :ascending { map.range(low, high) } else { map.range(high, low) }
  expect values(scan) == selected
  selected
}

test "bounds for a first letter have to be made from small letters" {
  map = named(caseless(), ["@home", "[x]", "_id", "Yan", "zed", "Zoe"])
  expect from_up_to(map, "z", "\{") == [5, 6]
  expect from_up_to(map, "@", "[") == [1]
  expect from_up_to(map, "Y", "Z") == [4]
  expect from_up_to(map, "Z", "[") == []
  expect from_up_to(map, "@", "A") == [1, 2, 3]
}

test "the README's bounds find just the texts that start with some letters" {
  characters = List.filled_by(256, code => Char(u8(code)))
  stem = each("", "Mc")
  names = characters.flat_map(character => ["{stem}{character}", "{stem}{character}zZ"].list())
  map = named(caseless(each(Order.all)), names.map(name => name[..]))

  for character in characters[..255] {
    small = character.lower_ascii()
    next = if small == '@' { '[' } else { Char(u8(Int(small) + 1)) }
    first = "{stem.lower_ascii()}{small}"
    expected =
      values(map.entries()).filter(value => names[value - 1].lower_ascii().starts_with(first))
    expect from_up_to(map, first, "{stem.lower_ascii()}{next}") == expected
  }
}

// The least bytes that are after all those with this prefix, if there are any.
fn bytes_beyond(prefix: [u8]) -> List<u8>? {
  at = try prefix.find_last_where(byte => byte != 255)
  prefix[..at] + [prefix[at] + 1]
}

test "the README's bounds on bytes take in what a range does" (parts: FewParts, seed: Int) {
  var rng = random.new(seed)
  (map, plain) = random_maps(edit rng, parts)
  store = plain.rows.map(row => (keys.encode(parts, row.key), row.value)).sorted()
  for _ in 0..10 {
    fields = model.random_leading(edit rng, parts)
    bound = keys.encode_leading(parts, fields)
    beyond = bytes_beyond(bound)

    var before = List<Int>(), at = List<Int>(), after = List<Int>()
    for (bytes, value) in store {
      is_after = bytes > bound and not bytes.starts_with(bound)
      expect is_after == (beyond is some(limit) and bytes >= limit)
      if bytes < bound { before.push(value) }
      if bytes.starts_with(bound) { at.push(value) }
      if is_after { after.push(value) }
    }

    expect values(map.range(:including(fields), :unbounded)) == at + after
    expect values(map.range(:excluding(fields), :unbounded)) == after
    expect values(map.range(:unbounded, :including(fields))) == before + at
    expect values(map.range(:unbounded, :excluding(fields))) == before
  }
}

test "a bound needs the bytes of leading fields, even when it has every field" {
  parts = [caseless()]
  bound = keys.encode_leading(parts, [:text("ann")])
  expect keys.encode(parts, [:text(each("ANN", "Ann", "ann"))]).starts_with(bound)
  expect keys.encode(parts, [:text("Amy")]) < bound

  anna = keys.encode(parts, [:text("Anna")])
  expect anna > bound and not anna.starts_with(bound)

  // The whole key's bytes would leave out the other spellings.
  expect keys.encode(parts, [:text(each("ANN", "Ann"))]) < keys.encode(parts, [:text("ann")])
}
