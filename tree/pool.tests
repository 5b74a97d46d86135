test "a released place is used again" {
  var pool = Pool<Text>.new()
  first = pool.add("a")
  second = pool.add("b")
  pool.release(first)
  expect pool.size() == 1
  expect pool.add("c") == first
  expect pool.at(first) == "c" and pool.at(second) == "b" and pool.items.size == 2
}
