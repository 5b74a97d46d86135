// The fields that a selection allows for one part, as bytes.
part allowed_rules

import ./field_set { FieldSet }
import ./keys { Part, fields_stay_apart, is_field }
import ./tree/tree {
  Cut, Direction, is_past, is_past_cut, is_short_of, is_sooner, later_keys_are_past_too,
}

pub type Allowed = any | between(start: Cut, end: Cut) | listed(Listed)

// The set tests a field several times faster than a search of the list would.
pub type Listed { ascending: List<List<u8>>, set: FieldSet }
  claim every j in 0..@ascending.size {
    every i in 0..j { not @ascending[j].less(@ascending[i]) }
  }
  claim every field: List<u8> { @set.has(field) == @ascending.has(field) }

pub fn Listed.new(take fields: List<List<u8>>) -> Listed {
  claim every field: List<u8> { result.fields().has(field) == (old fields).has(field) }
  claim never panics
  claim terminates

  fields.sort()
  Listed { set: FieldSet.of(fields), ascending: fields }
}

pub fn Allowed.has(self, field: [u8]) -> Bool {
  claim result == @holds(field)
  claim never panics
  claim terminates

  match self {
    :any => true
    :between(start, end) => is_past_cut(field, start) and not is_past_cut(field, end)
    :listed(listed) => listed.set.has(field)
  }
}

// Whether it's plain that no field is allowed.
pub fn Allowed.is_nothing(self) -> Bool {
  claim if result { @is_plainly_empty() }

  match self {
    :any => false
    :between(start, end) =>
      is_past_cut(start.prefix, end) or (start.prefix == end.prefix and start.side is :after)
    :listed(listed) => listed.ascending.is_empty()
  }
}

// Returns the limit or the listed field that a walk should skip toward, from a field that isn't
// allowed. It's empty if nothing is allowed from there on.
internal fn Allowed.target_from(
  self,
  field: [u8],
  direction: Direction,
  part: ProofOnly<Part>,
) -> [u8] {
  from self

  proved require @is_of(part) and is_field(part, field) and not @holds(field)

  claim result.size == 0 or is_field(part, result)
  claim @is_safe_target(result, field, direction)
  claim never panics
  claim terminates

  // A walk that has passed a limit never comes back to it.
  proof if self is :between(start, end) {
    cut_splits_the_order(start, field)
    cut_splits_the_order(end, field)
  }

  match (self, direction) {
    (:any, _) => []
    (:between(start, _), :forwards) => if is_past_cut(field, start) { [] } else { start.prefix }
    (:between(_, end), :backwards) => if is_past_cut(field, end) { end.prefix } else { [] }
    (:listed(listed), _) => {
      prove every other in listed.ascending { not field.starts_with(other) } by {
        fields_stay_apart(part, field, other)
      }

      later = listed.ascending.partition_point(other => other.less(field))
      listed.ascending.get(if direction is :forwards { later } else { later - 1 }) else []
    }
  }
}

// About how many keys a walk could test in the time that it takes to find a target.
pub fn Allowed.target_cost(self) -> Int {
  match self {
    :any | :between(_, _) => 1
    :listed(listed) => listed.ascending.size.bit_width()
  }
}
