// The words that claims use for how byte strings start. Nothing here is compiled.

// Whether both have at least `size` bytes, and the same ones up to there.
pub spec fn agree(a: [u8], b: [u8], size: Int) -> Bool {
  size <= a.size and size <= b.size and every i in 0..size { a[i] == b[i] }
}

pub spec fn begins(bytes: [u8], prefix: [u8]) -> Bool { agree(bytes, prefix, prefix.size) }
