// Taking a walk to the next key that a selection matches.
//
// Keys are tested as bytes, so only those that match are decoded. A key that doesn't match says how
// far the walk can skip: its first wrong field is also wrong for the keys next to it.
part of selection

// Takes a walk on to its next key that matches.
internal fn Selection.next_match<V: Owned>(self, parts: [Part], edit walk: Walk<V>) -> Item<V>? {
  from walk

  proved require @suits(parts) and has_encoded_keys(walk.tree, parts)

  claim identical(walk.tree, old walk.tree) and walk.direction == old walk.direction
  claim if result is some(item) {
    (old walk).will_give(item.key)
      and @matches(parts, item.key)
      and identical(walk.tree.value_of(item.key), some(item.value))
      and every key: List<u8> {
        if @matches(parts, key) {
          walk.will_give(key) == ((old walk).will_give(key) and key != item.key)
            and (not walk.will_give(key) or is_sooner(item.key, key, walk.direction))
        }
      }
  } else {
    every key: List<u8> {
      if @matches(parts, key) { not (old walk).will_give(key) and not walk.will_give(key) }
    }
  }

  claim never panics
  claim terminates

  var misses = 0
  loop {
    // No match has been passed.
    invariant identical(walk.tree, old walk.tree) and walk.direction == old walk.direction
    invariant every key: List<u8> {
      if @matches(parts, key) { walk.will_give(key) == (old walk).will_give(key) }
    }

    decreases walk.keys_left()

    spec before = walk
    item = try walk.next()
    miss = @first_miss(parts, item.key) else {
      if @spellings.allow(parts, item.key) { return item }
      proof walk.has_fewer_left(before, item.key)
      continue
    }

    // There may be little to skip, so searching a long list has to wait until misses have cost as
    // much as it will.
    misses += 1
    if misses >= @allowed[miss.position].target_cost() {
      walk.skip_toward(
        @target_for(proof_only(parts), miss, walk.direction, proof_only(item.key)),
        item.key,
        miss.offset,
      )
      misses = 0
    }

    proof walk.has_fewer_left(before, item.key)
  }
}

// A field that isn't allowed, with its part's position, and where it starts in its key's bytes.
data Miss { field: [u8], position: Size, offset: Size }

fn Selection.first_miss(self, parts: [Part], bytes: [u8]) -> Miss? {
  from bytes

  proved require @suits(parts) and is_encoded(parts, bytes)

  claim every key: List<Field> {
    if is_key(parts, key) and key_bytes(parts, key) == bytes {
      (result is none) == is_allowed(key, parts, @allowed)
    }
  }

  claim if result is some(miss) { @is_miss(parts, miss, bytes) and not @matches(parts, bytes) }
  claim never panics
  claim terminates

  var offset = 0
  for position, allowed in @allowed {
    invariant starts_part(parts, position, bytes, offset)

    rest = bytes[offset..]
    size = keys.field_size(parts[position], rest) else panic("the tree's keys were all encoded")
    field = rest[..size]
    proof next_part_starts(parts, position, bytes, offset, field)
    if not allowed.has(field) { return Miss { field, position, offset } }
    offset += size
  }

  none
}

fn Selection.target_for(
  self,
  parts: ProofOnly<[Part]>,
  miss: Miss,
  direction: Direction,
  bytes: ProofOnly<[u8]>,
) -> [u8] {
  from self

  proved require @suits(parts) and @is_miss(parts, miss, bytes)

  claim @is_safe_skip(parts, result, bytes, miss.offset, direction) by {
    @skip_passes_no_match(parts, miss, bytes, result, direction)
  }

  @allowed[miss.position].target_from(miss.field, direction, proof_only(parts[miss.position]))
}
