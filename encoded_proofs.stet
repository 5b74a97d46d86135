// The words for a tree whose keys were all encoded from fields. Nothing here is compiled.
import ./keys { Field, Part, is_key, key_bytes, whole_keys_compare }
import ./tree/tree { Tree }

pub spec fn has_encoded_keys<V: Owned>(tree: Tree<V>, parts: [Part]) -> Bool {
  every bytes: List<u8> { not tree.has_key(bytes) or is_encoded(parts, bytes) }
}

pub spec fn is_encoded(parts: [Part], bytes: [u8]) -> Bool {
  any key: List<Field> { is_key(parts, key) and key_bytes(parts, key) == bytes }
}

internal proof fn keys_stay_apart(parts: [Part], key: [Field]) {
  require is_key(parts, key)

  claim every other: List<Field> {
    if is_key(parts, other) and not identical(other, key) {
      not key_bytes(parts, key).starts_with(key_bytes(parts, other))
        and not key_bytes(parts, other).starts_with(key_bytes(parts, key))
    }
  } by {
    whole_keys_compare(parts, key, other)
    whole_keys_compare(parts, other, key)
  }
}

pub proof fn encodings_stay_apart(parts: [Part], bytes: [u8]) {
  require is_encoded(parts, bytes)

  claim every other: List<u8> {
    if is_encoded(parts, other) and other.starts_with(bytes) { other == bytes }
  } by {
    prove every key: List<Field> {
      if is_key(parts, key) and key_bytes(parts, key) == bytes { other == bytes }
    } by {
      keys_stay_apart(parts, key)
    }
  }
}
