// Lookups, changes and memory, and the whole map against the model.
import random { Rng }
import sim
import ./helpers {
  FewParts, caseless, expect_rows, january, joined_pages, named, numbered, random_maps, sales,
  texts, values, visit, visits,
}
import ./keys
import ./model { PlainMap, Row, date }

fn rows_of(map: TupleMap<Int>) -> List<Row> {
  map.entries().map(entry => Row { key: entry.key, value: entry.value })
}

test "a value can be found, changed in place, replaced and removed" {
  var map = sales()
  key: List<Field> = [:text("east"), date("2027-01-05"), :text("bo")]
  expect map.get(key) == 3 and map.size() == 5

  if edit map.get(key) is some(value) { value += 10 }
  expect map.put(key, 20) == 13 and map.size() == 5
  expect map.remove(key) == 20 and map.size() == 4
  expect not map.has(key) and map.remove(key) is none

  map.clear()
  expect map.is_empty() and map.node_counts() == NodeCounts {}
  expect map.put(key, 1) is none and map.get(key) == 1
}

test "a map has the keys that were put, and is empty only without any" {
  var map = TupleMap<Int>.new([Part { kind: :int }])
  expect map.is_empty() and not map.has([:int(1)])

  map.put([:int(1)], 0)
  expect not map.is_empty() and map.has([:int(1)]) and not map.has([:int(2)])

  map.remove([:int(1)])
  expect map.is_empty() and not map.has([:int(1)])
}

test "a key that doesn't match the parts is refused, and changes nothing" {
  var map = sales()
  short: List<Field> = [:text("east"), date("2027-01-05")]
  swapped: List<Field> = [:text("east"), :text("bo"), date("2027-01-05")]
  expect map.put(short, 0) fails :wrong_count(3, 2)
  expect map.put(swapped, 0) fails :wrong_kind(1, :date, :text)
  expect map.remove(short) fails :wrong_count(3, 2)
  expect map.remove(swapped) fails :wrong_kind(1, :date, :text)
  expect map.get(short) fails :wrong_count(3, 2)
  expect map.has(swapped) fails :wrong_kind(1, :date, :text)

  before = sales()
  expect rows_of(map) == rows_of(before) and map.node_counts() == before.node_counts()
  expect map.size() == before.size()
}

test "a map with no parts has room for one key" {
  var map = TupleMap<Text>.new([])
  expect map.put([], "a") is none and map.put([], "b") == "a" and map.size() == 1
  expect map.remove([]) == "b" and map.is_empty()
}

// Puts 2,000 keys, which take every size of node, and removes them. Each round has keys of its own.
fn bytes_to_fill_and_empty(edit map: TupleMap<Int>, round: Int) -> Int {
  first = round * 65_536
  sim.bytes_allocated(() => {
    for number in first..first + 2000 { map.put([:int(number)], 0) }
    for number in first..first + 2000 { map.remove([:int(number)]) }
  })
}

test "removed keys' memory is used again, until the map is cleared" {
  var map = TupleMap<Int>.new([Part { kind: :int }])
  when_new = bytes_to_fill_and_empty(edit map, 0)

  // From now on, the calls only allocate what they need while they run.
  when_used = bytes_to_fill_and_empty(edit map, 1)
  expect when_used < when_new
  for round in 2..6 { expect bytes_to_fill_and_empty(edit map, round) == when_used }

  map.clear()
  expect bytes_to_fill_and_empty(edit map, 6) == when_new
}

test "the memory of a selection's removed keys is used again" {
  var map = TupleMap<Int>.new([Part { kind: :int }])
  _ = bytes_to_fill_and_empty(edit map, 0)
  when_used = bytes_to_fill_and_empty(edit map, 1)

  for number in 0..2000 { map.put([:int(number)], 0) }
  expect map.remove_selected([]) == 2000
  expect bytes_to_fill_and_empty(edit map, 2) == when_used
}

test "it behaves like a list that's sorted part by part" (parts: FewParts, seed: Int) {
  var rng = random.new(seed), map = TupleMap<Int>.new(parts), plain = PlainMap { parts }
  for step in 0..120 {
    key = model.random_key(edit rng, parts)
    expect map.get(key) == plain.get(key) and map.has(key) == (plain.get(key) is not none)

    match rng.below(9) {
      0 => {
        rows = plain.rows.filter(row => model.compare(parts, row.key, key.first_items(1)) == 0)
        for row in rows {
          expect map.remove(row.key) == row.value
          plain.remove(row.key)
        }

        expect map.remove(key) is none
      }
      1 => {
        leading = model.random_leading(edit rng, parts)
        rows = plain.rows.filter(row => model.is_same_key(row.key[..leading.size], leading))
        expect_rows(map.starting_with(leading), rows)
        expect_rows(map.starting_with(leading, :backwards), rows.reversed())
      }
      2 => {
        start = model.random_bound(edit rng, parts)
        end = model.random_bound(edit rng, parts)
        rows = plain.rows.filter(row => model.is_between(parts, row.key, start, end))
        expect_rows(map.range(start, end), rows)
        expect_rows(map.range(start, end, :backwards), rows.reversed())
      }
      3 => if edit map.get(key) is some(value) {
        value = -step
        plain.put(key, -step)
      }
      else => {
        expect map.put(key, step) == plain.get(key)
        plain.put(key, step)
      }
    }

    expect map.size() == plain.rows.size and map.is_empty() == plain.rows.is_empty()
  }

  expect_rows(map.entries(), plain.rows)
  expect_rows(map.entries(:backwards), plain.rows.reversed())
}

fn people(part: Part) -> TupleMap<Int> {
  named(part, ["Zoe", "bo", "Ann", "de Vries", "Dean", "McKay", "Mcadam"])
}

test "a part that ignores case sorts alphabetically, and only if it's asked to" {
  expect values(people(caseless()).entries()) == [3, 2, 4, 5, 7, 6, 1]
  expect values(people(caseless()).entries(:backwards)) == [1, 6, 7, 5, 4, 2, 3]
  expect values(people(caseless(:descending)).entries()) == [1, 6, 7, 5, 4, 2, 3]
  expect values(people(Part { kind: :text }).entries()) == [3, 5, 6, 7, 1, 2, 4]
}

test "bounds and limits ignore case where their part does" {
  map = people(caseless())
  expect values(map.range(:including([:text("B")]), :excluding([:text("e")]))) == [2, 4, 5]

  middle = Condition.between(:including(:text("c")), :excluding(:text("N")))
  expect values(map.select([middle])) == [4, 5, 7, 6]
  expect values(people(caseless(:descending)).select([middle])) == [6, 7, 5, 4]
  expect values(map.select([texts(["Zoe", "bo"])])) == [2, 1]
}

test "pages follow the order that ignores case" {
  map = people(caseless())
  expect values(map.select([], after: [:text("Dean")])) == [7, 6, 1]
  expect values(map.select([], :backwards, after: [:text("Dean")])) == [4, 2, 3]
  expect values(map.select([], after: [:text("cy")])) == [4, 5, 7, 6, 1]
}

test "removing by a limit ignores case where its part does" {
  var map = people(caseless())
  expect map.remove_selected([:between(:unbounded, :excluding(:text("E")))]) == 4
  expect values(map.entries()) == [7, 6, 1]
  expect map.get([:text("McKay")]) == 6 and map.get([:text("de Vries")]) is none
}

test "a part that ignores case refuses what any text part does" {
  var map = people(caseless())
  expect map.put([:int(5)], 8) fails :wrong_kind(0, :text, :int)
  expect "{Mismatch.wrong_kind(0, :text, :int)}" == "part 0 of a key is text, but was given int"
  expect values(map.entries()) == [3, 2, 4, 5, 7, 6, 1]
}

test "only the case of A to Z is ignored" {
  map = named(caseless(), ["", "@", "[", "_", "a", "A\0", "aB", "Z", "\{", "Ö", "é"])
  expect values(map.entries()) == [1, 2, 3, 4, 5, 6, 7, 8, 9, 10, 11]
}

fn caseless_visits(listed: [List<Field>]) -> TupleMap<Int> {
  numbered([caseless(), Part { kind: :date, order: :descending }, Part { kind: :text }], listed)
}

test "a part that ignores case can be beside others" {
  map = caseless_visits([
    visit("West", 3, "Bo"),
    visit("east", 2, "al"),
    visit("east", 2, "Cy"),
    visit("east", 3, "Bo"),
    visit("Eastern", 2, "Ann"),
  ])

  expect values(map.entries()) == [4, 3, 2, 5, 1]
  expect values(map.starting_with([:text("east")])) == [4, 3, 2]
  expect values(map.select([:any, :one_of([january(2)])])) == [3, 2, 5]
}

test "keys that differ only in case stay apart, and come back as they were put" {
  var map = named(caseless(), ["ann", "Ann", "ANN"])
  expect map.entries().map(entry => entry.key) == [[:text("ANN")], [:text("Ann")], [:text("ann")]]
  expect map.get([:text("Ann")]) == 2 and not map.has([:text("aNN")])
  expect joined_pages(1, last => map.select([], :forwards, after: last)) == [3, 2, 1]
  expect joined_pages(1, last => map.select([], :backwards, after: last)) == [1, 2, 3]
  expect map.remove([:text("Ann")]) == 2 and values(map.entries()) == [3, 1]
}

fn visits_to_the_east() -> TupleMap<Int> {
  caseless_visits([
    visit("east", 3, "Bo"),
    visit("EAST", 2, "Bo"),
    visit("east", 2, "Bo"),
    visit("East", 1, "Bo"),
  ])
}

test "later parts count before case, and a bound or a limit stands for every spelling" {
  map = visits_to_the_east()
  expect values(map.entries()) == [1, 2, 3, 4]

  east = Field.text(each("east", "EAST", "eAsT"))
  expect values(map.range(:including([east]), :including([east]))) == [1, 2, 3, 4]
  expect values(map.range(:excluding([east, january(2), :text("Bo")]), :unbounded)) == [4]
  expect values(map.select([:between(:including(east), :including(east))])) == [1, 2, 3, 4]
  expect values(map.select([:between(:unbounded, :excluding(east))])) == []
}

test "leading fields and listed values match only their own spelling" {
  var map = visits_to_the_east()
  expect values(map.starting_with([:text("east")])) == [1, 3]
  expect values(map.starting_with([:text("EAST"), january(2)], :backwards)) == [2]
  expect values(map.starting_with([:text("eAsT")])) == []
  expect values(map.select([texts(["East", "EAST"])])) == [2, 4]
  expect map.remove_selected([texts(["east"])]) == 2 and values(map.entries()) == [2, 4]
}

// Adds values that no drawn key has to each list, so that the conditions select the same keys.
fn lengthened(parts: [Part], conditions: [Condition], count: Size) -> List<Condition> {
  var longer = copy conditions
  for position, part in parts[..conditions.size] {
    if edit longer[position] is :one_of(listed) and not listed.is_empty() {
      for number in 1000..1000 + count {
        listed.push(match part.kind {
          :int => :int(number)
          :float => :float(F64(number))
          :bool => listed[0]  // There are no others.
          :date => date("{number}-01-01")
          :text => :text("Name {number}")
          :bytes => :bytes(copy "{number}".bytes)
        })
      }
    }
  }

  longer
}

fn bytes_for_a_page(
  map: TupleMap<Int>,
  conditions: [Condition],
  direction: Direction,
  after: [Field]?,
) -> Int {
  prepared = TupleMap<Int>.new(map.parts).prepare(conditions)
  sim.bytes_allocated(() => { _ = map.select_prepared(prepared, direction, after).get(2) })
}

// A page that encoded, sorted, hashed or copied a list would need some memory for each value.
test "a page doesn't pay for prepared lists" (parts: FewParts, direction: Direction, seed: Int) {
  var rng = random.new(seed)
  (map, _) = random_maps(edit rng, parts)
  for _ in 0..4 {
    short = model.random_conditions(edit rng, parts)
    long = lengthened(parts, short, 500)
    after = if rng.below(2) == 0 { model.random_key(edit rng, parts) } else { none }
    expect bytes_for_a_page(map, long, direction, after)
      < bytes_for_a_page(map, short, direction, after) + 500
  }
}

test "prepared conditions see the map as it is at each page" {
  var map = named(Part { kind: :text }, ["Ann", "Bo", "Cy", "Di"])
  prepared = map.prepare([texts(["Di", "Ann", "Cy", "Eve", "Ann"])])
  expect values(map.select_prepared(prepared))[..2] == [1, 3]

  map.remove([:text("Cy")])
  map.remove([:text("Di")])
  map.put([:text("Eve")], 5)
  expect values(map.select_prepared(prepared, after: [:text("Cy")])) == [5]
  expect values(map.select_prepared(prepared, :backwards, after: [:text("Cy")])) == [1]

  map.clear()
  expect values(map.select_prepared(prepared, each(Direction.all))) == []
  expect values(map.select_prepared(prepared, each(Direction.all), after: [:text("Cy")])) == []
}

fn anns_and_bos(part: Part) -> TupleMap<Int> { named(part, ["ANN", "Ann", "ann", "Bo", "bo"]) }

test "a prepared list matches only its own spellings" {
  map = anns_and_bos(caseless())
  prepared = map.prepare([texts(["Bo", "ann", "ANN"])])
  expect joined_pages(1, last => map.select_prepared(prepared, :forwards, after: last)) == [1, 3, 4]
  expect joined_pages(1, last => map.select_prepared(prepared, :backwards, after: last))
    == [4, 3, 1]
}

test "prepared conditions work on a map with other parts, or are refused there" {
  prepared = anns_and_bos(caseless()).prepare([texts(["Bo", "ann", "ANN"])])
  ascending = anns_and_bos(Part { kind: :text })
  descending = anns_and_bos(Part { kind: :text, order: :descending })
  expect joined_pages(1, last => ascending.select_prepared(prepared, :forwards, after: last))
    == [1, 4, 3]
  expect joined_pages(1, last => descending.select_prepared(prepared, :forwards, after: last))
    == [3, 4, 1]

  numbers = TupleMap<Text>.new([Part { kind: :int }])
  expect numbers.select_prepared(prepared) fails :wrong_kind(0, :int, :text)
  expect "{Mismatch.wrong_kind(0, :int, :text)}" == "part 0 of a key is int, but was given text"
  expect numbers.select_prepared(prepared, after: []) fails :wrong_kind(0, :int, :text)
  expect TupleMap<Int>.new([]).select_prepared(prepared) fails :wrong_count(0, 1)
}

test "preparing checks the conditions, and each page checks its key" {
  map = visits()
  expect map.prepare([:any, :any, :any, :any]) fails :wrong_count(3, 4)
  expect map.prepare([:one_of([]), :one_of([:int(5)])]) fails :wrong_kind(1, :date, :int)

  nothing = map.prepare([:one_of([])])
  expect map.select_prepared(nothing, after: [:text("east")]) fails :wrong_count(3, 1)
}

// Keeps most of the parts' kinds, so that conditions for one list often suit the other.
fn similar_parts(edit rng: Rng, parts: [Part]) -> List<Part> {
  var similar = parts.map(part => match rng.below(10) {
    0 => Part { kind: Kind.all[rng.below(Kind.all.size)] }
    1 | 2 => Part { ..part, order: if part.order is :ascending { :descending } else { :ascending } }
    3 | 4 if part.kind is :text => Part { ..part, ignores_case: not part.ignores_case }
    else => part
  })

  match rng.below(6) {
    0 => similar.pop()
    1 => similar.push(caseless())
    else => {}
  }

  similar
}

type Outcome = given(List<Int>) | refused(Mismatch)

fn outcome_of(read_values: fn() -> List<Int> fails Mismatch) -> Outcome {
  :given(read_values() catch mismatch { return :refused(mismatch) })
}

test "prepared conditions give what the conditions do, on any map" (parts: FewParts, seed: Int) {
  var rng = random.new(seed)
  conditions = model.random_conditions(edit rng, parts)
  prepared = TupleMap<Int>.new(parts).prepare(conditions)
  for _ in 0..10 {
    other_parts = similar_parts(edit rng, parts)
    (map, _) = random_maps(edit rng, other_parts)
    after: List<Field>? = match rng.below(4) {
      0 => none
      1 => model.random_key(edit rng, parts)
      else => model.random_key(edit rng, other_parts)
    }

    for direction in Direction.all {
      expect outcome_of(() => values(map.select_prepared(prepared, direction, after)))
        == outcome_of(() => values(map.select(conditions, direction, after)))
    }
  }
}

// Finds the texts from `first` up to but not including `next`, by limits and by a range.
fn from_up_to(map: TupleMap<Int>, first: Str, next: Str) -> List<Int> {
  selected = values(map.select([:between(:including(:text(first)), :excluding(:text(next)))]))
  (low, high) = (Bound.including([:text(first)]), Bound.excluding([:text(next)]))
  scan = if map.parts[0].order is :ascending { map.range(low, high) } else { map.range(high, low) }
  expect values(scan) == selected
  selected
}

test "bounds for a first letter have to be made from small letters" {
  map = named(caseless(), ["@home", "[x]", "_id", "Yan", "zed", "Zoe"])
  expect from_up_to(map, "z", "\{") == [5, 6]
  expect from_up_to(map, "@", "[") == [1]
  expect from_up_to(map, "Y", "Z") == [4]
  expect from_up_to(map, "Z", "[") == []
  expect from_up_to(map, "@", "A") == [1, 2, 3]
}

test "the README's bounds find just the texts that start with some letters" {
  characters = List.filled_by(256, code => Char(u8(code)))
  stem = each("", "Mc")
  names = characters.flat_map(character => ["{stem}{character}", "{stem}{character}zZ"].list())
  map = named(caseless(each(Order.all)), names.map(name => name[..]))

  for character in characters[..255] {
    small = character.lower_ascii()
    next = if small == '@' { '[' } else { Char(u8(Int(small) + 1)) }
    first = "{stem.lower_ascii()}{small}"
    expected =
      values(map.entries()).filter(value => names[value - 1].lower_ascii().starts_with(first))
    expect from_up_to(map, first, "{stem.lower_ascii()}{next}") == expected
  }
}

// The least bytes that are after all those with this prefix, if there are any.
fn bytes_beyond(prefix: [u8]) -> List<u8>? {
  at = try prefix.find_last_where(byte => byte != 255)
  prefix[..at] + [prefix[at] + 1]
}

test "the README's bounds on bytes take in what a range does" (parts: FewParts, seed: Int) {
  var rng = random.new(seed)
  (map, plain) = random_maps(edit rng, parts)
  store = plain.rows.map(row => (keys.encode(parts, row.key), row.value)).sorted()
  for _ in 0..10 {
    fields = model.random_leading(edit rng, parts)
    bound = keys.encode_leading(parts, fields)
    beyond = bytes_beyond(bound)

    var before = List<Int>(), at = List<Int>(), after = List<Int>()
    for (bytes, value) in store {
      is_after = bytes > bound and not bytes.starts_with(bound)
      expect is_after == (beyond is some(limit) and bytes >= limit)
      if bytes < bound { before.push(value) }
      if bytes.starts_with(bound) { at.push(value) }
      if is_after { after.push(value) }
    }

    expect values(map.range(:including(fields), :unbounded)) == at + after
    expect values(map.range(:excluding(fields), :unbounded)) == after
    expect values(map.range(:unbounded, :including(fields))) == before + at
    expect values(map.range(:unbounded, :excluding(fields))) == before
  }
}
