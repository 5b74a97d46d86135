// The words that the map's claims use, and the lemmas that join the keys' proofs to the tree's.
// Nothing here is compiled.
part of tuplemap

// The value that the map has under a key, if any. It's what `get` finds.
pub spec fn TupleMap.value_of(self, key: [Field]) -> V? {
  if is_key(@parts, key) { @tree.value_of(key_bytes(@parts, key)) } else { none }
}

// `get` lends a place, so it can't have claims of its own.
pub proof fn TupleMap.get_finds_the_value(self, key: [Field]) {
  claim (@get(key) succeeds) == is_key(@parts, key)
  claim if is_key(@parts, key) { identical(@get(key), @value_of(key)) }

  if keys.encode(@parts, key) returns bytes { @tree.get_finds_the_value(bytes) }
}

// Whether every key but this one has the value that it had before, or still has none.
pub spec fn TupleMap.keeps_others(self, before: TupleMap<V>, key: [Field]) -> Bool {
  @parts == before.parts and every other: List<Field> {
    identical(other, key) or identical(@value_of(other), before.value_of(other))
  }
}

// Whether the map has this key, and it meets the conditions.
pub spec fn TupleMap.selects(self, key: [Field], conditions: [Condition]) -> Bool {
  @value_of(key) is not none and meets_all(@parts, key, conditions)
}

// Whether this key is one of those that the scan has still to give.
pub spec fn Scan.will_give(self, key: [Field]) -> Bool {
  is_key(@parts, key)
    and @walk.will_give(key_bytes(@parts, key))
    and @selection.get().matches(@parts, key_bytes(@parts, key))
}

pub spec fn Scan.direction(self) -> Direction { @walk.direction }

// Whether a scan in this direction comes to the whole key `a` before `b`.
pub spec fn is_before_in_direction(
  parts: [Part],
  a: [Field],
  b: [Field],
  direction: Direction,
) -> Bool {
  if direction is :forwards {
    is_before_by_parts_then_case(parts, a, b)
  } else {
    is_before_by_parts_then_case(parts, b, a)
  }
}

// The value that the scan's map has under a key, if any.
pub spec fn Scan.value_of(self, key: [Field]) -> V? {
  if is_key(@parts, key) { @walk.tree.value_of(key_bytes(@parts, key)) } else { none }
}

pub spec fn Scan.is_of(self, map: TupleMap<V>) -> Bool {
  @parts == map.parts and identical(@walk.tree, map.tree)
}

pub spec fn Scan.is_of_same_map(self, other: Scan<V>) -> Bool {
  @parts == other.parts and identical(@walk.tree, other.walk.tree)
}

pub spec fn Bound.suits(self, parts: [Part]) -> Bool {
  match self {
    :unbounded => true
    :including(fields) | :excluding(fields) => is_leading(parts, fields)
  }
}

pub spec fn Bound.is_refused_for(self, mismatch: Mismatch, parts: [Part]) -> Bool {
  match self {
    :unbounded => false
    :including(fields) | :excluding(fields) => mismatch.explains_leading(parts, fields)
  }
}

// A key that ties with a bound's fields comes neither before nor after them.
pub spec fn is_within(parts: [Part], key: [Field], start: Bound, end: Bound) -> Bool {
  has_started = match start {
    :unbounded => true
    :including(fields) => not is_before_by_parts(parts, key, fields)
    :excluding(fields) => is_before_by_parts(parts, fields, key)
  }

  has_started and match end {
    :unbounded => true
    :including(fields) => not is_before_by_parts(parts, fields, key)
    :excluding(fields) => is_before_by_parts(parts, key, fields)
  }
}

// `select` and `select_prepared` make the same three promises. The first is that they succeed just
// when this holds.
pub spec fn selection_suits(parts: [Part], conditions: [Condition], after: [Field]?) -> Bool {
  conditions_suit(parts, conditions) and is_key_or_none(parts, after)
}

// The second is that a refusal truly says why, and blames the conditions before the key.
pub spec fn explains_selection(
  mismatch: Mismatch,
  parts: [Part],
  conditions: [Condition],
  after: [Field]?,
) -> Bool {
  if conditions_suit(parts, conditions) {
    after is some(last) and mismatch.explains_key(parts, last)
  } else {
    explains_conditions(mismatch, parts, conditions)
  }
}

// The third is that the scan has just the selected keys that are still to come.
pub spec fn Scan.gives_selection(
  self,
  map: TupleMap<V>,
  conditions: [Condition],
  direction: Direction,
  after: [Field]?,
) -> Bool {
  @is_of(map) and @direction() == direction and every key: List<Field> {
    @will_give(key)
      == (map.selects(key, conditions) and is_still_to_come(map.parts, key, after, direction))
  }
}

pub spec fn is_key_or_none(parts: [Part], after: [Field]?) -> Bool {
  if after is some(last) { is_key(parts, last) } else { true }
}

// Whether a scan that resumes after a key, or else starts afresh, has yet to come to this one.
pub spec fn is_still_to_come(
  parts: [Part],
  key: [Field],
  after: [Field]?,
  direction: Direction,
) -> Bool {
  if after is some(last) { is_before_in_direction(parts, last, key, direction) } else { true }
}

// The cuts on each side of some fields' bytes split the keys as comparing with those fields does.
proof fn cuts_fall_between_keys(parts: [Part], leading: [Field]) {
  spec prefix = leading_bytes(parts, leading)

  require is_leading(parts, leading)

  claim every key: List<Field> {
    if is_key(parts, key) {
      bytes = key_bytes(parts, key)
      is_past(bytes, prefix, :before) == not is_before_by_parts(parts, key, leading)
        and is_past(bytes, prefix, :after) == is_before_by_parts(parts, leading, key)
        and ties(parts, key, leading)
          == not (is_before_by_parts(parts, key, leading)
            or is_before_by_parts(parts, leading, key))
    }
  } by {
    bytes_compare_as_fields_do(parts, key, leading)
  }
}

// The cuts on each side of a whole key's bytes have just that key between them.
proof fn cuts_fall_beside_a_key(parts: [Part], middle: [Field]) {
  spec prefix = key_bytes(parts, middle)

  require is_key(parts, middle)

  claim every key: List<Field> {
    if is_key(parts, key) {
      bytes = key_bytes(parts, key)
      is_past(bytes, prefix, :before) == not is_before_by_parts_then_case(parts, key, middle)
        and is_past(bytes, prefix, :after) == is_before_by_parts_then_case(parts, middle, key)
        and prefix.less(bytes) == is_before_by_parts_then_case(parts, middle, key)
        and bytes.less(prefix) == is_before_by_parts_then_case(parts, key, middle)
    }
  } by {
    whole_keys_compare(parts, key, middle)
    whole_keys_compare(parts, middle, key)
  }
}
