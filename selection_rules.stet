// What conditions mean, in terms of fields and not of bytes. Nothing here is compiled.
part of selection

// Whether each of a key's fields meets the condition at its position, if there is one.
pub spec fn meets_all(parts: [Part], key: [Field], conditions: [Condition]) -> Bool {
  conditions.size <= key.size
    and conditions.size <= parts.size
    and every i in 0..conditions.size { conditions[i].is_met_by(parts[i], key[i]) }
}

pub spec fn Condition.is_met_by(self, part: Part, field: Field) -> Bool {
  opaque

  match self {
    :any => true
    :one_of(values) => any value in values { identical(value, field) }
    :between(lower, upper) => lower.is_below(part, field) and upper.is_above(part, field)
  }
}

spec fn Limit.is_below(self, part: Part, field: Field) -> Bool {
  small = folded(part, field)
  match self {
    :unbounded => true
    :including(value) =>
      identical(folded(part, value), small) or is_less(folded(part, value), small)
    :excluding(value) => is_less(folded(part, value), small)
  }
}

spec fn Limit.is_above(self, part: Part, field: Field) -> Bool {
  small = folded(part, field)
  match self {
    :unbounded => true
    :including(value) =>
      identical(folded(part, value), small) or is_less(small, folded(part, value))
    :excluding(value) => is_less(small, folded(part, value))
  }
}

pub spec fn conditions_suit(parts: [Part], conditions: [Condition]) -> Bool {
  conditions.size <= parts.size
    and every i in 0..conditions.size { conditions[i].wrong_kind(parts[i]) is none }
}

// Whether this truly says why the conditions don't suit the parts. It has to name the first part
// that's given a wrong kind, unless there are too many conditions.
pub spec fn explains_conditions(
  mismatch: Mismatch,
  parts: [Part],
  conditions: [Condition],
) -> Bool {
  if conditions.size > parts.size {
    return mismatch is :wrong_count(expected, given)
      and expected == parts.size
      and given == conditions.size
  }

  mismatch is :wrong_kind(position, expected, given)
    and 0 <= position < conditions.size
    and conditions_suit(parts, conditions[..position])
    and expected == parts[position].kind
    and conditions[position].wrong_kind(parts[position]) == given
}

// The kind of the first value or limit that isn't of the part's kind, if any.
spec fn Condition.wrong_kind(self, part: Part) -> Kind? {
  opaque

  match self {
    :any => none
    :one_of(values) =>
      values.first_where(value => value.kind() != part.kind).map(value => value.kind())
    :between(lower, upper) => lower.wrong_kind(part) else upper.wrong_kind(part)
  }
}

spec fn Limit.wrong_kind(self, part: Part) -> Kind? {
  match self {
    :including(value) | :excluding(value) if value.kind() != part.kind => some(value.kind())
    else => none
  }
}
