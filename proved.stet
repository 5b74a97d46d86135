// Rules about several calls, which this file makes as a caller would. It's only here for its
// proofs.
import ./encoded { keys_stay_apart }
import ./keys { comes_before, is_key }
import ./tuplemap { Bound, Field, Part, TupleMap, is_within }

pub data Row<V: Owned> { key: List<Field>, value: V }

// A scan that's run to its end gives each key within its bounds, with its value, and no other. They
// come in order, so none comes twice.
fn scan_to_the_end<V: Owned + Copy>(map: TupleMap<V>, start: Bound, end: Bound) -> List<Row<V>> {
  claim succeeds == (start.suits(map.parts) and end.suits(map.parts))
  claim if succeeds {
    every key: List<Field> {
      has_row(result, key)
        == (map.value_of(key) is not none and is_within(map.parts, key, start, end))
    }
  }

  claim if succeeds {
    has_values_of(result, map) and is_in_order(result, map.parts)
  }

  var rows = List<Row<V>>(), scan = map.range(start, end)
  spec whole = scan
  while scan.next() is some(entry) {
    // The rows so far are right, and all come before the keys that are left.
    invariant scan.is_of(map) and has_values_of(rows, map) and is_in_order(rows, map.parts)
    invariant every key: List<Field> {
      whole.will_give(key) == (has_row(rows, key) or scan.will_give(key))
    }

    invariant every key: List<Field> {
      not scan.will_give(key) or every row in rows { comes_before(map.parts, row.key, key) }
    }

    rows.push(Row { key: entry.key, value: entry.value })
  }

  rows
}

spec fn has_row<V: Owned>(rows: [Row<V>], key: [Field]) -> Bool {
  any row in rows { identical(row.key, key) }
}

spec fn has_values_of<V: Owned>(rows: [Row<V>], map: TupleMap<V>) -> Bool {
  every row in rows { identical(map.value_of(row.key), some(row.value)) }
}

spec fn is_in_order<V: Owned>(rows: [Row<V>], parts: [Part]) -> Bool {
  every j in 0..rows.size {
    every i in 0..j { comes_before(parts, rows[i].key, rows[j].key) }
  }
}

fn look_up<V: Owned + Copy>(map: TupleMap<V>, key: [Field]) -> V? {
  claim succeeds == is_key(map.parts, key)
  claim if fails mismatch { mismatch.explains_key(map.parts, key) }
  claim if succeeds { identical(result, map.value_of(key)) }
  claim never panics
  claim terminates

  map.get(key)
}

// Writing to what `get` finds changes that key's value, and nothing else.
fn change_in_place<V: Owned>(edit map: TupleMap<V>, key: [Field], take value: V) {
  claim succeeds == is_key(map.parts, key)
  claim if (old map).value_of(key) is none {
    identical(map, old map)
  } else {
    identical(map.value_of(key), some(value))
      and map.keeps_others(old map, key)
      and map.size() == (old map).size()
  }

  proof if is_key(map.parts, key) { keys_stay_apart(map.parts, key) }
  if edit map.get(key) is some(stored) { stored = value }
}

// Generic code is proved for each type that it's used with, so this makes every call with a few.
fn use_all<V: Owned + Copy>(parts: List<Part>, key: [Field], value: V) -> Bool {
  var map = TupleMap<V>.new(parts)
  map.put(key, value)
  change_in_place(edit map, key, value)
  _ = (scan_to_the_end(map, :unbounded, :unbounded), map.entries(), map.starting_with(key))
  _ = (look_up(map, key), map.has(key), map.node_counts())
  _ = map.select([])
  map.remove(key)
  map.remove_selected([])
  map.clear()
  map.is_empty()
}

// A value that owns memory, has parts that `==` can't tell apart, and may be missing.
pub data Awkward { name: Text, weights: List<F64>, tags: Map<Text, Int> }

pub fn use_with_int(parts: List<Part>, key: [Field], value: Int) -> Bool {
  use_all(parts, key, value)
}

pub fn use_with_text(parts: List<Part>, key: [Field], value: Text) -> Bool {
  use_all(parts, key, value)
}

pub fn use_with_awkward(parts: List<Part>, key: [Field], value: Awkward?) -> Bool {
  use_all(parts, key, value)
}
