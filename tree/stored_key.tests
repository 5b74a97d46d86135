test "a key reads back, on both sides of the longest short one" {
  key = List.filled_by(each(0, 1, short_size, short_size + 1, 300), i => u8.wrap(i + 1))
  expect StoredKey(key).bytes() == key
}
