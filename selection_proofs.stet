// What a selection matches as bytes, and why its skips pass no match. Nothing here is compiled.
part of selection

// Whether these are the bytes of a key whose fields are all allowed, as they're spelled.
pub spec fn Selection.matches(self, parts: [Part], bytes: [u8]) -> Bool {
  opaque

  any key: List<Field> {
    key_bytes(parts, key) == bytes and is_allowed(key, parts, @allowed) and @spellings.holds(key)
  }
}

// Whether, of the keys with these parts, it matches just those that meet the conditions.
pub spec fn Selection.is_for(self, parts: [Part], conditions: [Condition]) -> Bool {
  @suits(parts) and every key: List<Field> {
    if is_key(parts, key) {
      @matches(parts, key_bytes(parts, key)) == meets_all(parts, key, conditions)
    }
  }
}

// Whether it can be used on keys with these parts.
pub spec fn Selection.suits(self, parts: [Part]) -> Bool { are_of(@allowed, parts) }

spec fn are_of(allowed: [Allowed], parts: [Part]) -> Bool {
  allowed.size <= parts.size and every i in 0..allowed.size { allowed[i].is_of(parts[i]) }
}

spec fn is_allowed(key: [Field], parts: [Part], allowed: [Allowed]) -> Bool {
  is_key(parts, key)
    and allowed.size <= parts.size
    and every i in 0..allowed.size { allowed[i].holds(part_bytes(parts[i], key[i])) }
}

proof fn Selection.matches_what_it_allows(self, parts: [Part]) {
  claim every key: List<Field> {
    if is_key(parts, key) {
      @matches(parts, key_bytes(parts, key))
        == (is_allowed(key, parts, @allowed) and @spellings.holds(key))
    }
  } by {
    prove every other: List<Field> {
      if is_key(parts, other) and key_bytes(parts, other) == key_bytes(parts, key) {
        identical(other, key)
      }
    } by {
      whole_keys_compare(parts, other, key)
    }
  }
}

// Whether the bytes that are allowed are just those of the fields that meet the condition in
// some spelling.
spec fn stands_for(allowed: Allowed, condition: Condition, part: Part) -> Bool {
  allowed.is_of(part) and every field: Field {
    if field.kind() == part.kind {
      allowed.holds(part_bytes(part, field)) == condition.is_nearly_met_by(part, field)
    }
  }
}

spec fn Condition.is_nearly_met_by(self, part: Part, field: Field) -> Bool {
  if part.ignores_case and self is :one_of(values) {
    any value in values { identical(folded(part, value), folded(part, field)) }
  } else {
    @is_met_by(part, field)
  }
}

// Whether each of a key's fields that ignores case and has a list is in that list.
spec fn is_spelled_as_listed(parts: [Part], key: [Field], conditions: [Condition]) -> Bool {
  conditions.size <= parts.size and conditions.size <= key.size and every i in 0..conditions.size {
    if parts[i].ignores_case and conditions[i] is :one_of(_) {
      conditions[i].is_met_by(parts[i], key[i])
    }
  }
}

spec fn blames(mismatch: Mismatch, position: Int, part: Part, kind: Kind?) -> Bool {
  mismatch is :wrong_kind(blamed, expected, given)
    and blamed == position
    and expected == part.kind
    and kind == given
}

// Whether the part at this position starts at the offset, in every key that has these bytes up to
// there.
spec fn starts_part(parts: [Part], position: Int, bytes: [u8], offset: Int) -> Bool {
  0 <= position <= parts.size and 0 <= offset <= bytes.size and every key: List<Field> {
    if is_key(parts, key) and agree(key_bytes(parts, key), bytes, offset) {
      key_bytes(parts, key)[offset..]
        == leading_bytes(parts[position..], key[position..]) + spelling_bytes(parts, key)
    }
  }
}

proof fn next_part_starts(parts: [Part], position: Int, bytes: [u8], offset: Int, field: [u8]) {
  require starts_part(parts, position, bytes, offset), position < parts.size
  require is_field(parts[position], field), bytes[offset..].starts_with(field)

  claim every key: List<Field> {
    if is_key(parts, key) and agree(key_bytes(parts, key), bytes, offset + field.size) {
      part_bytes(parts[position], key[position]) == field
    }
  } by {
    own = part_bytes(parts[position], key[position])
    fields_stay_apart(parts[position], own, field)
    fields_stay_apart(parts[position], field, own)
  }

  claim starts_part(parts, position + 1, bytes, offset + field.size)
}

spec fn Selection.is_miss(self, parts: [Part], miss: Miss, bytes: [u8]) -> Bool {
  miss.position < @allowed.size
    and starts_part(parts, miss.position, bytes, miss.offset)
    and is_field(parts[miss.position], miss.field)
    and begins(bytes[miss.offset..], miss.field)
    and not @allowed[miss.position].holds(miss.field)
}

spec fn Selection.is_safe_skip(
  self,
  parts: [Part],
  target: [u8],
  bytes: [u8],
  offset: Size,
  direction: Direction,
) -> Bool {
  may_skip(bytes, target, bytes, offset, direction) and every other: List<u8> {
    if @matches(parts, other) and is_sooner(bytes, other, direction) {
      not may_skip(other, target, bytes, offset, direction)
    }
  }
}

// A match that starts as the missed key does has an allowed field at the same offset, so it isn't
// short of the target.
proof fn Selection.skip_passes_no_match(
  self,
  parts: [Part],
  miss: Miss,
  bytes: [u8],
  target: [u8],
  direction: Direction,
) {
  require @suits(parts),
    @is_miss(parts, miss, bytes),
    target.size == 0 or is_field(parts[miss.position], target)
  require @allowed[miss.position].is_safe_target(target, miss.field, direction)

  claim @is_safe_skip(parts, target, bytes, miss.offset, direction)

  part = parts[miss.position]
  rest = bytes[miss.offset..]
  first_field_decides(part, rest, miss.field, target)
  prove every other: List<u8> {
    every key: List<Field> {
      if key_bytes(parts, key) == other
          and is_allowed(key, parts, @allowed)
          and is_sooner(bytes, other, direction)
          and agree(other, bytes, miss.offset) {
        not is_short_of(other[miss.offset..], target, rest, direction)
      }
    }
  } by {
    field = part_bytes(part, key[miss.position])
    less_past(bytes, other, miss.offset)
    first_fields_decide(part, rest, miss.field, other[miss.offset..], field)
    prove not is_short_of(field, target, miss.field, direction)
    first_field_decides(part, other[miss.offset..], field, target)
  }
}

// What follows a field makes no difference to which side of a target it's on.
proof fn first_field_decides(part: Part, bytes: [u8], field: [u8], target: [u8]) {
  require begins(bytes, field), is_field(part, field), target.size == 0 or is_field(part, target)

  claim begins(bytes, target) == begins(field, target)
  claim begins(field, target) or target.less(bytes) == target.less(field)

  fields_stay_apart(part, target, field)
  if not begins(target, field) { alike_sort_together(field, bytes, field.size, target) }
}

proof fn first_fields_decide(part: Part, a: [u8], first_a: [u8], b: [u8], first_b: [u8]) {
  require begins(a, first_a), begins(b, first_b)
  require is_field(part, first_a), is_field(part, first_b), first_a != first_b

  claim a.less(b) == first_a.less(first_b) and b.less(a) == first_b.less(first_a)

  fields_stay_apart(part, first_a, first_b)
  fields_stay_apart(part, first_b, first_a)
  alike_sort_together(first_a, a, first_a.size, first_b)
}

// Whether the only change to a tree is that some keys which match have gone.
pub spec fn Selection.only_loses_matches<V: Owned>(
  self,
  parts: [Part],
  before: Tree<V>,
  after: Tree<V>,
) -> Bool {
  after.size() <= before.size() and every key: List<u8> {
    identical(after.value_of(key), before.value_of(key))
      or (@matches(parts, key) and not after.has_key(key))
  }
}

// Whether the only change to a tree is that these keys have gone.
spec fn lacks_just<V: Owned>(after: Tree<V>, before: Tree<V>, gone: [List<u8>]) -> Bool {
  after.size() + Int(gone.first() is some(first) and before.has_key(first)) <= before.size()
    and every key: List<u8> {
      if gone.has(key) {
        not after.has_key(key)
      } else {
        identical(after.value_of(key), before.value_of(key))
      }
    }
}
