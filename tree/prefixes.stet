// The words that claims use for how byte strings start. Nothing here is compiled.

// Whether both have at least `size` bytes, and the same ones up to there.
pub spec fn agree(a: [u8], b: [u8], size: Int) -> Bool {
  size <= a.size and size <= b.size and every i in 0..size { a[i] == b[i] }
}

pub spec fn begins(bytes: [u8], prefix: [u8]) -> Bool { agree(bytes, prefix, prefix.size) }

// Where two strings first differ decides their order, whatever comes after that.
pub proof fn first_difference_decides(a: [u8], b: [u8], size: Int) {
  require size >= 0, agree(a, b, size), not agree(a, b, size + 1)

  claim a.less(b) == (size < b.size and (size == a.size or a[size] < b[size]))
}

// Two strings that start alike are on the same side of any that doesn't start that way.
pub proof fn alike_sort_together(a: [u8], b: [u8], size: Int, other: [u8]) {
  require agree(a, b, size), not agree(a, other, size)

  claim a.less(other) == b.less(other) and other.less(a) == other.less(b)

  if size > 0 and other.size > 0 and a[0] == other[0] {
    alike_sort_together(a[1..], b[1..], size - 1, other[1..])
  }
}
