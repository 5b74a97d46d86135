// Rules about several calls, which this file makes as a caller would. It's only here for its
// proofs.
import ./encoded_proofs { keys_stay_apart }
import ./keys { is_key, whole_keys_compare }
import ./selection { conditions_suit }
import ./tuplemap {
  Bound, Condition, Direction, Field, Part, Prepared, Scan, TupleMap, is_before_in_direction,
}

pub data Row<V: Owned> { key: List<Field>, value: V }

// A scan that's run to its end gives each key that it had left, with its value, and no other. They
// come in order, so none comes twice.
fn rows_of<V: Owned + Copy>(take scan: Scan<V>, map: ProofOnly<TupleMap<V>>) -> List<Row<V>> {
  spec direction = (old scan).direction()

  proved require scan.is_of(map)

  claim every key: List<Field> { has_row(result, key) == (old scan).will_give(key) }
  claim has_values_of(result, map) and is_in_order(result, map.parts, direction)

  var rows = List<Row<V>>()
  while scan.next() is some(entry) {
    invariant scan.direction() == direction and goes_on_from(scan, rows, map)
    invariant every key: List<Field> {
      (old scan).will_give(key) == (has_row(rows, key) or scan.will_give(key))
    }

    rows.push(Row { key: entry.key, value: entry.value })
  }

  rows
}

// Whether the rows so far are right, and all come before the keys that the scan has left.
spec fn goes_on_from<V: Owned>(scan: Scan<V>, rows: [Row<V>], map: TupleMap<V>) -> Bool {
  scan.is_of(map)
    and has_values_of(rows, map)
    and is_in_order(rows, map.parts, scan.direction())
    and every key: List<Field> {
      not scan.will_give(key) or every row in rows {
        is_before_in_direction(map.parts, row.key, key, scan.direction())
      }
    }
}

// A selection's pages, joined, have each of its keys once and in order, wherever they end.
fn join_pages<V: Owned + Copy>(
  map: TupleMap<V>,
  conditions: [Condition],
  direction: Direction,
  page_ends: [Int],
) -> List<Row<V>> {
  claim succeeds == conditions_suit(map.parts, conditions)
  claim if succeeds {
    every key: List<Field> { has_row(result, key) == map.selects(key, conditions) }
  }

  claim if succeeds {
    has_values_of(result, map) and is_in_order(result, map.parts, direction)
  }

  var rows = List<Row<V>>(), page = map.select(conditions, direction)
  while page.next() is some(entry) {
    invariant page.direction() == direction and goes_on_from(page, rows, map)
    invariant every key: List<Field> {
      map.selects(key, conditions) == (has_row(rows, key) or page.will_give(key))
    }

    rows.push(Row { key: copy entry.key, value: entry.value })
    if page_ends.has(rows.size) {
      spec rest = page
      proof order_is_strict(map.parts, entry.key)
      page = map.select(conditions, direction, after: entry.key)
      prove every key: List<Field> { page.will_give(key) == rest.will_give(key) }
    }
  }

  rows
}

// Each kind of scan.
pub type Query =
  | entries
  | starting_with(List<Field>)
  | range(Bound, Bound)
  | select(List<Condition>)
  | select_prepared(Prepared)

inline fn Query.rows<V: Owned + Copy>(
  self,
  map: TupleMap<V>,
  direction: Direction,
) -> List<Row<V>> {
  scan = match self {
    :entries => map.entries(direction)
    :starting_with(leading) => map.starting_with(leading, direction)
    :range(start, end) => map.range(start, end, direction)
    :select(conditions) => map.select(conditions, direction)
    :select_prepared(prepared) => map.select_prepared(prepared, direction)
  }

  rows_of(scan, proof_only(map))
}

// A backwards scan gives exactly the forwards scan's entries, in reverse.
fn scan_both_ways<V: Owned + Copy>(map: TupleMap<V>, query: Query) -> (List<Row<V>>, List<Row<V>>) {
  claim if succeeds { identical(result.1, result.0.reversed()) }

  forwards = query.rows(map, :forwards)
  backwards = query.rows(map, :backwards)
  proof opposite_orders_are_reverses(map, forwards, backwards)
  (forwards, backwards)
}

// A range that's given no direction runs forwards.
fn range_by_default<V: Owned>(map: TupleMap<V>, start: Bound, end: Bound) -> Scan<V> {
  from map

  claim if succeeds { result.direction() is :forwards }

  map.range(start, end)
}

proof fn opposite_orders_are_reverses<V: Owned>(
  map: TupleMap<V>,
  forwards: [Row<V>],
  backwards: [Row<V>],
) {
  require has_values_of(forwards, map), is_in_order(forwards, map.parts, :forwards)
  require has_values_of(backwards, map), is_in_order(backwards, map.parts, :backwards)
  require every row in forwards { has_row(backwards, row.key) }
  require every row in backwards { has_row(forwards, row.key) }
  decreases forwards.size

  claim forwards.size == backwards.size
    and every at, row in forwards { identical(row, backwards[backwards.size - 1 - at]) }

  if forwards.first() is some(first) and backwards.last() is some(last) {
    order_is_strict(map.parts, first.key)

    // Each is the least key of its list.
    prove identical(first.key, last.key)
    opposite_orders_are_reverses(map, forwards[1..], backwards[..backwards.size - 1])
  }
}

proof fn order_is_strict(parts: [Part], key: [Field]) {
  require is_key(parts, key)

  claim every other: List<Field> {
    if is_key(parts, other) {
      not (is_before_in_direction(parts, key, other, :forwards)
        and is_before_in_direction(parts, key, other, :backwards))
    }
  } by {
    // Keys are ordered as their bytes are.
    whole_keys_compare(parts, key, other)
    whole_keys_compare(parts, other, key)
  }
}

spec fn has_row<V: Owned>(rows: [Row<V>], key: [Field]) -> Bool {
  any row in rows { identical(row.key, key) }
}

spec fn has_values_of<V: Owned>(rows: [Row<V>], map: TupleMap<V>) -> Bool {
  every row in rows { identical(map.value_of(row.key), some(row.value)) }
}

spec fn is_in_order<V: Owned>(rows: [Row<V>], parts: [Part], direction: Direction) -> Bool {
  every j in 0..rows.size {
    every i in 0..j {
      is_before_in_direction(parts, rows[i].key, rows[j].key, direction)
    }
  }
}

fn look_up<V: Owned + Copy>(map: TupleMap<V>, key: [Field]) -> V? {
  claim succeeds == is_key(map.parts, key)
  claim if fails mismatch { mismatch.explains_key(map.parts, key) }
  claim if succeeds { identical(result, map.value_of(key)) }
  claim never panics
  claim terminates

  map.get(key)
}

// Writing to what `get` finds changes that key's value, and nothing else.
fn change_in_place<V: Owned>(edit map: TupleMap<V>, key: [Field], take value: V) {
  claim succeeds == is_key(map.parts, key)
  claim if (old map).value_of(key) is none {
    identical(map, old map)
  } else {
    identical(map.value_of(key), some(value))
      and map.keeps_others(old map, key)
      and map.size() == (old map).size()
  }

  proof if is_key(map.parts, key) { keys_stay_apart(map.parts, key) }
  if edit map.get(key) is some(stored) { stored = value }
}

// Generic code is proved for each type that it's used with, so this makes every call with a few.
fn use_all<V: Owned + Copy>(parts: List<Part>, key: [Field], value: V) -> Bool {
  var map = TupleMap<V>.new(parts)
  map.put(key, value)
  change_in_place(edit map, key, value)
  _ = (range_by_default(map, :unbounded, :unbounded), map.entries(), map.starting_with(key))
  _ = (look_up(map, key), map.has(key), map.node_counts())
  _ = (join_pages(map, [], :forwards, []), scan_both_ways(map, :entries))
  _ = map.select_prepared(map.prepare([]))
  map.remove(key)
  map.remove_selected([])
  map.clear()
  map.is_empty()
}

// A value that owns memory, has parts that `==` can't tell apart, and may be missing.
pub data Awkward { name: Text, weights: List<F64>, tags: Map<Text, Int> }

pub fn use_with_int(parts: List<Part>, key: [Field], value: Int) -> Bool {
  use_all(parts, key, value)
}

pub fn use_with_text(parts: List<Part>, key: [Field], value: Text) -> Bool {
  use_all(parts, key, value)
}

pub fn use_with_awkward(parts: List<Part>, key: [Field], value: Awkward?) -> Bool {
  use_all(parts, key, value)
}
