// Selecting keys by conditions, reading them in pages, and removing them.
import random
import ./helpers {
  FewParts, expect_rows, january, joined_pages, numbered, random_maps, refusal_of, texts, values,
  visit, visits,
}
import ./model
import ./tuplemap { Direction, NodeCounts, TupleMap }

test "a selection matches a list's values whole, in any order and with repeats" {
  map = visits()
  expect values(map.select([:any, :one_of([january(2)])])) == [2, 3, 5]
  expect values(map.select([:any, :one_of([january(2)])], :backwards)) == [5, 3, 2]
  expect values(map.select([:any, :any, texts(["Cy", "Ann", "Cy"])])) == [1, 3, 4, 5, 7]
  expect values(map.select([])) == [1, 2, 3, 4, 5, 6, 7]
  expect values(map.select([:any, :one_of([])])) == []
}

test "the lower limit is the lesser value, even on a descending part" {
  map = visits()
  recent = Condition.between(:including(january(2)), :unbounded)
  expect values(map.select([texts(["west", "east"]), recent])) == [1, 2, 3, 6]

  inside = Condition.between(:excluding(january(1)), :excluding(january(3)))
  expect values(map.select([:any, inside])) == [2, 3, 5]

  crossed = Condition.between(:including(january(3)), :including(january(1)))
  expect values(map.select([:any, crossed])) == []
}

test "equal limits match only if both include their value" {
  map = visits()
  (included, excluded) = (Limit.including(january(2)), Limit.excluding(january(2)))
  expect values(map.select([:any, :between(included, included)])) == [2, 3, 5]
  expect values(map.select([:any, :between(included, excluded)])) == []
  expect values(map.select([:any, :between(excluded, each(included, excluded))])) == []
}

test "limits work with zero bytes and the extreme numbers" {
  greatest = Field.int(Int.max_value())
  map = numbered(
    [Part { kind: :text, order: :descending }, Part { kind: :int }],
    [
      [:text("ab"), :int(0)],
      [:text("a\0"), :int(-1)],
      [:text("a\0"), greatest],
      [:text("a"), :int(Int.min_value())],
      [:text("a"), :int(7)],
      [:text(""), :int(-1)],
    ],
  )

  expect values(map.select([:between(:excluding(:text("a")), :excluding(:text("ab")))])) == [2, 3]

  negative = Condition.between(:unbounded, :including(:int(-1)))
  expect values(map.select([:any, negative])) == [2, 4, 6]
  expect values(map.select([:any, negative], :backwards)) == [6, 4, 2]
  expect values(map.select([:any, :between(:including(greatest), :unbounded)])) == [3]
  expect values(map.select([:any, :between(:excluding(greatest), :unbounded)])) == []
}

test "conditions put -0.0 before 0.0, and NaN last" {
  map = numbered(
    [Part { kind: :bool }, Part { kind: :float, order: :descending }],
    [
      [:bool(false), :float(F64.nan())],
      [:bool(false), :float(0.0)],
      [:bool(false), :float(-0.0)],
      [:bool(true), :float(F64.infinity())],
      [:bool(true), :float(-1.5)],
    ],
  )

  zero = Limit.including(:float(0.0))
  expect values(map.select([:any, :between(zero, :unbounded)])) == [1, 2, 4]
  expect values(map.select([:any, :between(zero, :including(:float(F64.infinity())))])) == [2, 4]
  expect values(map.select([:any, :one_of([:float(-0.0), :float(F64.nan())])])) == [1, 3]
}

test "a map with no parts has one key to select, and takes no conditions" {
  var map = TupleMap<Int>.new([])
  map.put([], 7)
  direction = each(Direction.all)
  expect values(map.select([], direction)) == [7]
  expect values(map.select([], direction, after: [])) == []
  expect refusal_of(() => { _ = map.prepare([:any]) }) == "a key has 0 parts, but was given 1"
  expect map.remove_selected([]) == 1 and map.is_empty()
}

test "conditions that don't match the parts are refused, even if nothing could match" {
  var map = visits()
  if each(false, true) { map.clear() }
  expect map.select([:any, :any, :any, :any]) fails :wrong_count(3, 4)
  expect map.select([:one_of([:int(5)]), :any, :any, :any]) fails :wrong_count(3, 4)
  expect map.select([:one_of([]), :one_of([january(2), :int(5)])]) fails :wrong_kind(1, :date, :int)

  wrong = Condition.between(:excluding(:bool(true)), :including(:int(5)))
  expect map.select([:any, wrong, wrong]) fails :wrong_kind(1, :date, :bool)
  expect map.select([:between(:unbounded, :excluding(:int(5)))]) fails :wrong_kind(0, :text, :int)
}

test "a selection gives what filtering a sorted list does" (parts: FewParts, seed: Int) {
  var rng = random.new(seed)
  (map, plain) = random_maps(edit rng, parts)
  for _ in 0..20 {
    conditions = model.random_conditions(edit rng, parts)
    rows = plain.rows.filter(row => model.meets_all(parts, row.key, conditions))
    expect_rows(map.select(conditions), rows)
    expect_rows(map.select(conditions, :backwards), rows.reversed())
  }
}

test "a selection resumes after any key, in either direction" {
  var map = visits()
  conditions = [Condition.any, :any, texts(["Ann", "Cy"])]
  absent = visit("north", 1, "Zed")
  expect values(map.select(conditions, after: absent)) == [7]
  expect values(map.select(conditions, :backwards, after: absent)) == [5, 4, 3, 1]

  last = visit("east", 2, "Cy")
  if each(false, true) { map.remove(last) }
  expect values(map.select(conditions, after: last)) == [4, 5, 7]
  expect values(map.select(conditions, :backwards, after: last)) == [1]
}

test "a key to resume after is checked, after the conditions" {
  map = visits()
  expect map.select([], after: [:text("east")]) fails :wrong_count(3, 1)
  expect map.select([], after: []) fails :wrong_count(3, 0)
  expect map.select([:one_of([])], after: [:text("a"), :int(5), :text("b")]) fails :wrong_kind(
    1,
    :date,
    :int,
  )
  expect map.select([:one_of([:int(5)])], after: [:text("east")]) fails :wrong_kind(0, :text, :int)
}

test "pages join up, and can start anywhere" (parts: FewParts, seed: Int) {
  var rng = random.new(seed)
  (map, plain) = random_maps(edit rng, parts)
  for _ in 0..10 {
    conditions = model.random_conditions(edit rng, parts)
    rows = plain.rows.filter(row => model.meets_all(parts, row.key, conditions))
    size = 1 + rng.below(5)
    expect joined_pages(size, last => map.select(conditions, :forwards, after: last))
      == rows.map(row => row.value)
    expect joined_pages(size, last => map.select(conditions, :backwards, after: last))
      == rows.reversed().map(row => row.value)

    key = model.random_key(edit rng, parts)
    later = rows.filter(row => model.compare_keys(parts, row.key, key) > 0)
    earlier = rows.filter(row => model.compare_keys(parts, row.key, key) < 0)
    expect_rows(map.select(conditions, after: key), later)
    expect_rows(map.select(conditions, :backwards, after: key), earlier.reversed())
  }
}

test "removing by a selection counts its keys, and keeps the others" {
  var map = visits()
  old_days = [Condition.any, :between(:unbounded, :excluding(january(2)))]
  expect map.remove_selected(old_days) == 2 and values(map.entries()) == [1, 2, 3, 5, 6]
  expect map.remove_selected(old_days) == 0
  expect map.remove_selected([]) == 5 and map.is_empty() and map.node_counts() == NodeCounts {}
}

test "removing by a selection shrinks nodes" {
  var map = numbered([Part { kind: :int }], List.filled_by(256, i => [Field.int(i)].list()))
  expect map.remove_selected([:between(:including(:int(3)), :unbounded)]) == 253
  expect map.node_counts() == NodeCounts { node4: 1 } and values(map.entries()) == [1, 2, 3]
}

test "a refused removal removes nothing" {
  var map = visits()
  expect map.remove_selected([:one_of([:text("east"), :int(5)])]) fails :wrong_kind(0, :text, :int)
  expect map.remove_selected([:any, :any, :any, :any]) fails :wrong_count(3, 4)
  expect values(map.entries()) == [1, 2, 3, 4, 5, 6, 7]
}

test "removing by a selection is like removing each of its keys" (parts: FewParts, seed: Int) {
  var rng = random.new(seed)
  (full, plain) = random_maps(edit rng, parts)
  for _ in 0..5 {
    conditions = model.random_conditions(edit rng, parts)
    rows = plain.rows.filter(row => model.meets_all(parts, row.key, conditions))
    var map = copy full, singly = copy full
    for row in rows { singly.remove(row.key) }

    expect map.remove_selected(conditions) == rows.size
    expect_rows(
      map.entries(),
      plain.rows.filter(row => not model.meets_all(parts, row.key, conditions)),
    )
    expect map.size() == singly.size() and map.node_counts() == singly.node_counts()
  }
}
