// A leaf's copy of its key. A short one is kept in the leaf itself, which saves an allocation, and
// a cache miss whenever it's read.

const short_size = 46

type ShortSize = u8 where it <= short_size

pub type StoredKey = short(ShortSize, [u8; short_size]) | long(List<u8>)

pub fn StoredKey.new(key: [u8]) -> StoredKey {
  claim result.bytes() == key

  if key.size > short_size { return :long(copy key) }

  var bytes = [u8(0); short_size]
  bytes[..key.size].copy_from(key)
  :short(u8(key.size), bytes)
}

pub fn StoredKey.bytes(self) -> [u8] {
  match self {
    :short(size, bytes) => bytes[..size]
    :long(bytes) => bytes
  }
}
