// Scans of the whole map, by leading fields and between bounds.
import ./helpers { january, numbered, refusal_of, sales, values, visits }
import ./model { date }
import ./tuplemap { Bound, Condition, Field, Part }

test "entries come by region, then newest first, then by name" {
  map = sales()
  expect values(map.entries()) == [1, 2, 3, 4, 5]
  expect map.entries().first()?.key == [:text("east"), date("2027-01-07"), :text("di")]
}

test "a scan by leading parts matches whole fields" {
  map = sales()
  expect values(map.starting_with([:text("east")])) == [1, 2, 3]
  expect values(map.starting_with([:text("east"), date("2027-01-05")])) == [2, 3]
  expect values(map.starting_with([:text("west"), date("2027-01-05"), :text("cy")])) == [5]
  expect values(map.starting_with([:text("eas")])) == []
  expect values(map.starting_with([])) == [1, 2, 3, 4, 5]
}

test "a range's bounds are in the map's order" {
  map = sales()
  newer: List<Field> = [:text("east"), date("2027-01-07")]
  older: List<Field> = [:text("east"), date("2027-01-05")]
  expect values(map.range(:including(newer), :including(older))) == [1, 2, 3]
  expect values(map.range(:including(newer), :excluding(older))) == [1]
  expect values(map.range(:excluding(newer), :unbounded)) == [2, 3, 4, 5]
  expect values(map.range(:unbounded, :excluding([:text("west")]))) == [1, 2, 3, 4]
  expect values(map.range(:including(older), :including(newer))) == []
}

test "a backwards scan takes the same fields and bounds" {
  map = visits()
  expect values(map.entries(:backwards)) == [7, 6, 5, 4, 3, 2, 1]
  expect values(map.starting_with([:text("east")], :backwards)) == [4, 3, 2, 1]

  start = Bound.including([:text("east"), january(2)])
  expect values(map.range(start, :excluding([:text("west")]), :backwards)) == [5, 4, 3, 2]
}

test "on descending bytes, bounds are in the map's order and limits aren't" {
  map = numbered(
    [Part { kind: :bytes, order: :descending }],
    [[:bytes([])], [:bytes([0])], [:bytes([0, 255])], [:bytes([255])], [:bytes([255, 255])]],
  )

  expect values(map.entries()) == [5, 4, 3, 2, 1]

  limits = Condition.between(:excluding(:bytes([0])), :including(:bytes([255])))
  expect values(map.select([limits])) == [4, 3]

  (start, end) = (Bound.excluding([:bytes([255])]), Bound.including([:bytes([])]))
  expect values(map.range(start, end)) == [3, 2, 1]
  expect values(map.range(start, end, :backwards)) == [1, 2, 3]
  expect refusal_of(() => { _ = map.prepare([:any, :any]) }) == "a key has 1 part, but was given 2"
}

test "a scan whose fields don't match the parts is refused" {
  map = sales()
  expect map.starting_with([:int(1)]) fails :wrong_kind(0, :text, :int)
  expect map.range(:including([:int(1)]), :unbounded) fails :wrong_kind(0, :text, :int)
  expect map.range(:unbounded, :excluding(List.filled(4, Field.text("a")))) fails :wrong_count(3, 4)
}
