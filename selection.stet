// Conditions on a key's parts, and how they become the bytes that each part allows.
part selection_proofs, selection_removal, selection_rules, selection_walk

import ./allowed { Allowed, Listed }
import ./encoded_proofs { encodings_stay_apart, has_encoded_keys, is_encoded }
import ./keys {
  Field, Kind, Mismatch, Part, bytes_compare_as_values_do, encode_field, fields_stay_apart, folded,
  is_field, is_key, is_less, key_bytes, leading_bytes, part_bytes, spelling_bytes,
  starts_with_field, ties, whole_keys_compare,
}
import ./spellings { Spellings }
import ./tree/prefixes { agree, alike_sort_together, begins }
import ./tree/tree {
  Cut, Direction, Item, Side, Tree, Walk, is_past, is_short_of, is_sooner, may_skip,
}

// What a selection asks of one part. A list's values are matched whole and with their case,
// and can be in any order. The lower limit is the lesser value, even on a descending part.
pub type Condition = any | one_of(List<Field>) | between(lower: Limit, upper: Limit)

pub type Limit = unbounded | including(Field) | excluding(Field)

// The conditions on some leading parts, as the bytes that each allows.
//
// It doesn't hold the parts, so its methods are given those that it was made for. Borrowing them
// would stop it from being kept while a map changes, and copying them would slow short scans.
pub type Selection { allowed: List<Allowed>, spellings: Spellings }

// A scan has a selection of its own, or borrows a prepared one.
pub type HeldSelection = own(Selection) | borrowed(read Selection)

pub fn HeldSelection.get(self) -> read Selection {
  match self {
    :own(selection) => selection
    :borrowed(selection) => selection
  }
}

pub fn Selection.everything() -> Selection {
  claim every parts: List<Part> {
    result.suits(parts) and every key: List<Field> {
      if is_key(parts, key) { result.matches(parts, key_bytes(parts, key)) }
    }
  }

  Selection { allowed: [], spellings: Spellings() }
}

// Of the keys that sort with these leading fields, selects those that are spelled the same.
pub fn Selection.spelled_as(parts: [Part], leading: [Field]) -> Selection {
  require leading.size <= parts.size

  claim result.suits(parts)
  claim every key: List<Field> {
    if is_key(parts, key) and ties(parts, key, leading) {
      result.matches(parts, key_bytes(parts, key)) == identical(key[..leading.size], leading)
    }
  } by {
    result.matches_what_it_allows(parts)
  }

  claim never panics
  claim terminates

  var spellings = Spellings()
  for position in 0..leading.size {
    invariant every key: List<Field> {
      if is_key(parts, key) and ties(parts, key, leading) {
        spellings.holds(key) == every i in 0..position { identical(key[i], leading[i]) }
      }
    }

    if parts[position].ignores_case {
      spellings.restrict(position, leading[position..position + 1])
    }
  }

  Selection { allowed: [], spellings }
}

pub fn Selection.new(parts: [Part], conditions: [Condition]) -> Selection fails Mismatch {
  claim succeeds == conditions_suit(parts, conditions)
  claim if fails mismatch { explains_conditions(mismatch, parts, conditions) }
  claim if succeeds { result.is_for(parts, conditions) }
  claim never panics
  claim terminates

  if conditions.size > parts.size { fail :wrong_count(parts.size, conditions.size) }

  var allowed = List<Allowed>(), spellings = Spellings()
  for position, condition in conditions {
    invariant allowed.size == position and conditions_suit(parts, conditions[..position])
    invariant every i in 0..position { stands_for(allowed[i], conditions[i], parts[i]) }
    invariant every key: List<Field> {
      if is_key(parts, key) {
        spellings.holds(key) == is_spelled_as_listed(parts, key, conditions[..position])
      }
    }

    allowed.push(condition.allowed(parts[position], position))
    if parts[position].ignores_case and condition is :one_of(values) {
      spellings.restrict(position, values)
    }
  }

  Selection.allowing(parts, allowed, spellings)
}

fn Selection.allowing(
  parts: [Part],
  take allowed: List<Allowed>,
  take spellings: Spellings,
) -> Selection {
  proved require are_of(allowed, parts)

  claim result.suits(parts)
  claim every key: List<Field> {
    if is_key(parts, key) {
      result.matches(parts, key_bytes(parts, key))
        == (is_allowed(key, parts, old allowed) and (old spellings).holds(key))
    }
  } by {
    result.matches_what_it_allows(parts)
  }

  // If any part allows nothing, saying so of the first lets a walk skip the whole map at once.
  for position, fields in allowed {
    if fields.is_nothing() {
      prove every key: List<Field> {
        if is_key(parts, key) { not is_allowed(key, parts, allowed) }
      } by {
        fields.empty_holds_nothing(part_bytes(parts[position], key[position]))
      }

      return Selection { allowed: [:listed(Listed([]))], spellings }
    }
  }

  Selection { allowed, spellings }
}

fn Condition.allowed(self, part: Part, position: Int) -> Allowed fails Mismatch {
  claim succeeds == (@wrong_kind(part) is none)
  claim if fails mismatch { blames(mismatch, position, part, @wrong_kind(part)) }
  claim if succeeds { stands_for(result, self, part) }

  match self {
    :any => :any
    :one_of(values) => allowed_among(part, position, values)
    :between(lower, upper) => allowed_between(part, position, lower, upper)
  }
}

fn allowed_among(part: Part, position: Int, values: List<Field>) -> Allowed fails Mismatch {
  spec condition = Condition.one_of(values)

  claim succeeds == (condition.wrong_kind(part) is none)
  claim if fails mismatch { blames(mismatch, position, part, condition.wrong_kind(part)) }
  claim if succeeds { stands_for(result, condition, part) }

  fields = values.map(value => encode_field(part, position, value))
  prove every field: Field {
    every value in values {
      if field.kind() == part.kind {
        (part_bytes(part, value) == part_bytes(part, field))
          == identical(folded(part, value), folded(part, field))
      }
    }
  } by {
    bytes_compare_as_values_do(part, value, field)
  }

  :listed(Listed(fields))
}

fn allowed_between(part: Part, position: Int, lower: Limit, upper: Limit) -> Allowed
    fails Mismatch {
  spec condition = Condition.between(lower, upper)

  claim succeeds == (condition.wrong_kind(part) is none)
  claim if fails mismatch { blames(mismatch, position, part, condition.wrong_kind(part)) }
  claim if succeeds { stands_for(result, condition, part) }

  (below, above) = match part.order {
    :ascending => (Side.before, Side.after)
    :descending => (Side.after, Side.before)
  }

  low = lower.cut(part, position, below, above)
  high = upper.cut(part, position, above, below)
  if part.order is :ascending { :between(low, high) } else { :between(high, low) }
}

// The values that the limit allows are on the `inner` side of its own.
fn Limit.cut(self, part: Part, position: Int, outer: Side, inner: Side) -> Cut fails Mismatch {
  claim succeeds == (@wrong_kind(part) is none)
  claim if fails mismatch { blames(mismatch, position, part, @wrong_kind(part)) }
  claim if succeeds { result.prefix.size == 0 or is_field(part, result.prefix) }
  claim every field: Field {
    if succeeds and outer != inner and field.kind() == part.kind {
      is_lower_limit = (outer is :before) == (part.order is :ascending)
      (is_past(part_bytes(part, field), result.prefix, result.side) == (outer is :before))
        == if is_lower_limit { @is_below(part, field) } else { @is_above(part, field) }
    }
  } by {
    if self is (:including(value) | :excluding(value)) {
      bytes_compare_as_values_do(part, field, value)
    }
  }

  match self {
    :unbounded => if outer is :before { Cut.very_start() } else { Cut.very_end() }
    :including(value) => Cut { prefix: encode_field(part, position, value), side: outer }
    :excluding(value) => Cut { prefix: encode_field(part, position, value), side: inner }
  }
}
