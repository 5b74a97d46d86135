// The words that the map's claims use, and the lemmas that join the keys' proofs to the tree's.
// Nothing here is compiled.
part of tuplemap

// The value that the map has under a key, if any. It's what `get` finds.
pub spec fn TupleMap.value_of(self, key: [Field]) -> V? {
  if is_key(@parts, key) { @tree.value_of(key_bytes(@parts, key)) } else { none }
}

// `get` lends a place, so it can't have claims of its own.
pub proof fn TupleMap.get_finds_the_value(self, key: [Field]) {
  claim (@get(key) succeeds) == is_key(@parts, key)
  claim if is_key(@parts, key) { identical(@get(key), @value_of(key)) }

  if keys.encode(@parts, key) returns bytes { @tree.get_finds_the_value(bytes) }
}

// Whether every key but this one has the value that it had before, or still has none.
pub spec fn TupleMap.keeps_others(self, before: TupleMap<V>, key: [Field]) -> Bool {
  @parts == before.parts and every other: List<Field> {
    identical(other, key) or identical(@value_of(other), before.value_of(other))
  }
}

spec fn is_encoded(parts: [Part], bytes: [u8]) -> Bool {
  any key: List<Field> { is_key(parts, key) and key_bytes(parts, key) == bytes }
}

proof fn keys_stay_apart(parts: [Part], key: [Field]) {
  require is_key(parts, key)

  claim every other: List<Field> {
    if is_key(parts, other) and not identical(other, key) {
      not key_bytes(parts, key).starts_with(key_bytes(parts, other))
        and not key_bytes(parts, other).starts_with(key_bytes(parts, key))
    }
  } by {
    bytes_compare_as_fields_do(parts, key, other)
    bytes_compare_as_fields_do(parts, other, key)
  }
}
