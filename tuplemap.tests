import ./model { date }

fn sales() -> TupleMap<Int> {
  var map = TupleMap<Int>.new([
    Part { kind: :text },
    Part { kind: :date, order: :descending },
    Part { kind: :text },
  ])

  map.put([:text("west"), date("2027-01-05"), :text("cy")], 5)
  map.put([:text("east"), date("2027-01-05"), :text("bo")], 3)
  map.put([:text("east"), date("2027-01-07"), :text("di")], 1)
  map.put([:text("eastern"), date("2027-01-09"), :text("ed")], 4)
  map.put([:text("east"), date("2027-01-05"), :text("al")], 2)
  map
}

test "a value can be found, changed in place, replaced and removed" {
  var map = sales()
  key: List<Field> = [:text("east"), date("2027-01-05"), :text("bo")]
  expect map.get(key) == 3 and map.size() == 5

  if edit map.get(key) is some(value) { value += 10 }
  expect map.put(key, 20) == 13 and map.size() == 5
  expect map.remove(key) == 20 and map.size() == 4
  expect not map.has(key) and map.remove(key) is none

  map.clear()
  expect map.is_empty() and map.node_counts() == NodeCounts {}
  expect map.put(key, 1) is none and map.get(key) == 1
}

test "a key that doesn't match the parts is refused, and changes nothing" {
  var map = sales()
  before = copy map
  short: List<Field> = [:text("east"), date("2027-01-05")]
  swapped: List<Field> = [:text("east"), :text("bo"), date("2027-01-05")]
  expect map.put(short, 0) fails :wrong_count(3, 2)
  expect map.put(swapped, 0) fails :wrong_kind(1, :date, :text)
  expect map.remove(short) fails :wrong_count(3, 2)
  expect map.has(swapped) fails :wrong_kind(1, :date, :text)
  expect map == before
}

test "a map with no parts has room for one key" {
  var map = TupleMap<Text>.new([])
  expect map.put([], "a") is none and map.put([], "b") == "a" and map.size() == 1
  expect map.remove([]) == "b" and map.is_empty()
}
