// Prepared conditions: what they give on any map, and what a page costs.
import random { Rng }
import sim
import ./helpers {
  FewParts, caseless, joined_pages, named, numbered, random_maps, refusal_of, texts, values, visits,
}
import ./model { date }
import ./tuplemap { Direction, Field, Kind, TupleMap }

test "prepared conditions see the map as it is at each page" {
  var map = named(Part { kind: :text }, ["Ann", "Bo", "Cy", "Di"])
  prepared = map.prepare([texts(["Di", "Ann", "Cy", "Eve", "Ann"])])
  expect values(map.select_prepared(prepared))[..2] == [1, 3]

  map.remove([:text("Cy")])
  map.remove([:text("Di")])
  map.put([:text("Eve")], 5)
  expect values(map.select_prepared(prepared, after: [:text("Cy")])) == [5]
  expect values(map.select_prepared(prepared, :backwards, after: [:text("Cy")])) == [1]

  map.clear()
  expect values(map.select_prepared(prepared, each(Direction.all))) == []
  expect values(map.select_prepared(prepared, each(Direction.all), after: [:text("Cy")])) == []
}

fn anns_and_bos(part: Part) -> TupleMap<Int> { named(part, ["ANN", "Ann", "ann", "Bo", "bo"]) }

test "a prepared list matches only its own spellings" {
  map = anns_and_bos(caseless())
  prepared = map.prepare([texts(["Bo", "ann", "ANN"])])
  expect joined_pages(1, last => map.select_prepared(prepared, :forwards, after: last)) == [1, 3, 4]
  expect joined_pages(1, last => map.select_prepared(prepared, :backwards, after: last))
    == [4, 3, 1]
}

test "prepared conditions work on a map with other parts, or are refused there" {
  prepared = anns_and_bos(caseless()).prepare([texts(["Bo", "ann", "ANN"])])
  ascending = anns_and_bos(Part { kind: :text })
  descending = anns_and_bos(Part { kind: :text, order: :descending })
  expect joined_pages(1, last => ascending.select_prepared(prepared, :forwards, after: last))
    == [1, 4, 3]
  expect joined_pages(1, last => descending.select_prepared(prepared, :forwards, after: last))
    == [3, 4, 1]

  numbers = TupleMap<Text>.new([Part { kind: :int }])
  expect numbers.select_prepared(prepared) fails :wrong_kind(0, :int, :text)
  expect "{Mismatch.wrong_kind(0, :int, :text)}" == "part 0 of a key is int, but was given text"
  expect numbers.select_prepared(prepared, after: []) fails :wrong_kind(0, :int, :text)
  expect TupleMap<Int>.new([]).select_prepared(prepared) fails :wrong_count(0, 1)
}

fn anns_to_cys(part: Part) -> TupleMap<Int> { named(part, ["Ann", "ann", "bo", "Cy", "cy"]) }

test "prepared limits follow the map that they're used on" {
  map = anns_to_cys(caseless())
  prepared = map.prepare([:between(:including(:text("a")), :excluding(:text("c")))])
  expect values(map.select_prepared(prepared)) == [1, 2, 3]
  expect values(anns_to_cys(Part { kind: :text }).select_prepared(prepared)) == [2, 3]
  expect values(anns_to_cys(caseless(:descending)).select_prepared(prepared)) == [3, 2, 1]
}

test "conditions that were prepared for fewer parts leave the others free" {
  prepared = TupleMap<Int>.new([Part { kind: :int }]).prepare([:one_of([:int(3), :int(-1)])])
  map = numbered(
    [Part { kind: :int }, Part { kind: :bool }],
    [
      [:int(-1), :bool(false)],
      [:int(-1), :bool(true)],
      [:int(0), :bool(true)],
      [:int(3), :bool(false)],
    ],
  )

  expect values(map.select_prepared(prepared)) == [1, 2, 4]
  expect values(map.select_prepared(prepared, after: [:int(-1), :bool(false)])) == [2, 4]
  expect values(map.select_prepared(prepared, :backwards, after: [:int(3), :bool(false)])) == [2, 1]
  expect refusal_of(() => { _ = map.select_prepared(prepared, after: [:int(-1)]) })
    == "a key has 2 parts, but was given 1"
}

test "preparing checks the conditions, and each page checks its key" {
  map = visits()
  expect map.prepare([:any, :any, :any, :any]) fails :wrong_count(3, 4)
  expect map.prepare([:one_of([]), :one_of([:int(5)])]) fails :wrong_kind(1, :date, :int)

  nothing = map.prepare([:one_of([])])
  expect map.select_prepared(nothing, after: [:text("east")]) fails :wrong_count(3, 1)
}

// Keeps most of the parts' kinds, so that conditions for one list often suit the other.
fn similar_parts(edit rng: Rng, parts: [Part]) -> List<Part> {
  var similar = parts.map(part => match rng.below(10) {
    0 => Part { kind: Kind.all[rng.below(Kind.all.size)] }
    1 | 2 => Part { ..part, order: if part.order is :ascending { :descending } else { :ascending } }
    3 | 4 if part.kind is :text => Part { ..part, ignores_case: not part.ignores_case }
    else => part
  })

  match rng.below(6) {
    0 => similar.pop()
    1 => similar.push(caseless())
    else => {}
  }

  similar
}

type Outcome = given(List<Int>) | refused(Mismatch)

fn outcome_of(read_values: fn() -> List<Int> fails Mismatch) -> Outcome {
  :given(read_values() catch mismatch { return :refused(mismatch) })
}

test "prepared conditions give what the conditions do, on any map" (parts: FewParts, seed: Int) {
  var rng = random.new(seed)
  conditions = model.random_conditions(edit rng, parts)
  prepared = TupleMap<Int>.new(parts).prepare(conditions)
  for _ in 0..10 {
    other_parts = similar_parts(edit rng, parts)
    (map, _) = random_maps(edit rng, other_parts)
    after: List<Field>? = match rng.below(4) {
      0 => none
      1 => model.random_key(edit rng, parts)
      else => model.random_key(edit rng, other_parts)
    }

    for direction in Direction.all {
      expect outcome_of(() => values(map.select_prepared(prepared, direction, after)))
        == outcome_of(() => values(map.select(conditions, direction, after)))
    }
  }
}

// Adds values that no drawn key has to each list, so that the conditions select the same keys.
fn lengthened(parts: [Part], conditions: [Condition], count: Size) -> List<Condition> {
  var longer = copy conditions
  for position, part in parts[..conditions.size] {
    if edit longer[position] is :one_of(listed) and not listed.is_empty() {
      for number in 1000..1000 + count {
        listed.push(match part.kind {
          :int => :int(number)
          :float => :float(F64(number))
          :bool => listed[0]  // There are no others.
          :date => date("{number}-01-01")
          :text => :text("Name {number}")
          :bytes => :bytes(copy "{number}".bytes)
        })
      }
    }
  }

  longer
}

fn bytes_for_a_page(
  map: TupleMap<Int>,
  conditions: [Condition],
  direction: Direction,
  after: [Field]?,
) -> Int {
  prepared = TupleMap<Int>.new(map.parts).prepare(conditions)
  sim.bytes_allocated(() => { _ = map.select_prepared(prepared, direction, after).get(2) })
}

// A page that encoded, sorted, hashed or copied a list would need some memory for each value.
test "a page doesn't pay for prepared lists" (parts: FewParts, direction: Direction, seed: Int) {
  var rng = random.new(seed)
  (map, _) = random_maps(edit rng, parts)
  for _ in 0..4 {
    short = model.random_conditions(edit rng, parts)
    long = lengthened(parts, short, 500)
    after = if rng.below(2) == 0 { model.random_key(edit rng, parts) } else { none }
    expect bytes_for_a_page(map, long, direction, after)
      < bytes_for_a_page(map, short, direction, after) + 500
  }
}
