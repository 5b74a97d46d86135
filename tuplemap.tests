// Lookups, changes and memory, and the whole map against the model.
import random
import sim
import ./helpers { FewParts, expect_rows, sales }
import ./model { PlainMap, Row, date }

fn rows_of(map: TupleMap<Int>) -> List<Row> {
  map.entries().map(entry => Row { key: entry.key, value: entry.value })
}

test "a value can be found, changed in place, replaced and removed" {
  var map = sales()
  key: List<Field> = [:text("east"), date("2027-01-05"), :text("bo")]
  expect map.get(key) == 3 and map.size() == 5

  if edit map.get(key) is some(value) { value += 10 }
  expect map.put(key, 20) == 13 and map.size() == 5
  expect map.remove(key) == 20 and map.size() == 4
  expect not map.has(key) and map.remove(key) is none

  map.clear()
  expect map.is_empty() and map.node_counts() == NodeCounts {}
  expect map.put(key, 1) is none and map.get(key) == 1
}

test "a map has the keys that were put, and is empty only without any" {
  var map = TupleMap<Int>.new([Part { kind: :int }])
  expect map.is_empty() and not map.has([:int(1)])

  map.put([:int(1)], 0)
  expect not map.is_empty() and map.has([:int(1)]) and not map.has([:int(2)])

  map.remove([:int(1)])
  expect map.is_empty() and not map.has([:int(1)])
}

test "a key that doesn't match the parts is refused, and changes nothing" {
  var map = sales()
  short: List<Field> = [:text("east"), date("2027-01-05")]
  swapped: List<Field> = [:text("east"), :text("bo"), date("2027-01-05")]
  expect map.put(short, 0) fails :wrong_count(3, 2)
  expect map.put(swapped, 0) fails :wrong_kind(1, :date, :text)
  expect map.remove(short) fails :wrong_count(3, 2)
  expect map.remove(swapped) fails :wrong_kind(1, :date, :text)
  expect map.get(short) fails :wrong_count(3, 2)
  expect map.has(swapped) fails :wrong_kind(1, :date, :text)

  before = sales()
  expect rows_of(map) == rows_of(before) and map.node_counts() == before.node_counts()
  expect map.size() == before.size()
}

test "a map with no parts has room for one key" {
  var map = TupleMap<Text>.new([])
  expect map.put([], "a") is none and map.put([], "b") == "a" and map.size() == 1
  expect map.remove([]) == "b" and map.is_empty()
}

test "every NaN is the same key" {
  var map = TupleMap<Int>.new([Part { kind: :float }])
  map.put([:float(F64.from_bits(0x7ff8_0000_0000_0000))], 1)
  expect map.put([:float(F64.from_bits(0xffff_ffff_ffff_ffff))], 2) == 1 and map.size() == 1
  expect rows_of(map) is [row]
    and row.key is [:float(number)]
    and number.is_nan()
    and row.value == 2
}

// Puts 2,000 keys, which take every size of node, and removes them. Each round has keys of its own.
fn bytes_to_fill_and_empty(edit map: TupleMap<Int>, round: Int) -> Int {
  first = round * 65_536
  sim.bytes_allocated(() => {
    for number in first..first + 2000 { map.put([:int(number)], 0) }
    for number in first..first + 2000 { map.remove([:int(number)]) }
  })
}

test "removed keys' memory is used again, until the map is cleared" {
  var map = TupleMap<Int>.new([Part { kind: :int }])
  when_new = bytes_to_fill_and_empty(edit map, 0)

  // From now on, the calls only allocate what they need while they run.
  when_used = bytes_to_fill_and_empty(edit map, 1)
  expect when_used < when_new
  for round in 2..6 { expect bytes_to_fill_and_empty(edit map, round) == when_used }

  map.clear()
  expect bytes_to_fill_and_empty(edit map, 6) == when_new
}

test "the memory of a selection's removed keys is used again" {
  var map = TupleMap<Int>.new([Part { kind: :int }])
  _ = bytes_to_fill_and_empty(edit map, 0)
  when_used = bytes_to_fill_and_empty(edit map, 1)

  for number in 0..2000 { map.put([:int(number)], 0) }
  expect map.remove_selected([]) == 2000
  expect bytes_to_fill_and_empty(edit map, 2) == when_used
}

test "it behaves like a list that's sorted part by part" (parts: FewParts, seed: Int) {
  var rng = random.new(seed), map = TupleMap<Int>.new(parts), plain = PlainMap { parts }
  for step in 0..120 {
    key = model.random_key(edit rng, parts)
    expect map.get(key) == plain.get(key) and map.has(key) == (plain.get(key) is not none)

    match rng.below(9) {
      0 => {
        rows = plain.rows.filter(row => model.compare(parts, row.key, key.first_items(1)) == 0)
        for row in rows {
          expect map.remove(row.key) == row.value
          plain.remove(row.key)
        }

        expect map.remove(key) is none
      }
      1 => {
        leading = model.random_leading(edit rng, parts)
        rows = plain.rows.filter(row => model.is_same_key(row.key[..leading.size], leading))
        expect_rows(map.starting_with(leading), rows)
        expect_rows(map.starting_with(leading, :backwards), rows.reversed())
      }
      2 => {
        start = model.random_bound(edit rng, parts)
        end = model.random_bound(edit rng, parts)
        rows = plain.rows.filter(row => model.is_between(parts, row.key, start, end))
        expect_rows(map.range(start, end), rows)
        expect_rows(map.range(start, end, :backwards), rows.reversed())
      }
      3 => if edit map.get(key) is some(value) {
        value = -step
        plain.put(key, -step)
      }
      else => {
        expect map.put(key, step) == plain.get(key)
        plain.put(key, step)
      }
    }

    expect map.size() == plain.rows.size and map.is_empty() == plain.rows.is_empty()
  }

  expect_rows(map.entries(), plain.rows)
  expect_rows(map.entries(:backwards), plain.rows.reversed())
}
