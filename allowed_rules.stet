// The words that claims use for what's allowed. Nothing here is compiled.
part of allowed

pub spec fn Listed.fields(self) -> [List<u8>] { @ascending }

pub spec fn Allowed.holds(self, field: [u8]) -> Bool {
  match self {
    :any => true
    :between(start, end) =>
      is_past(field, start.prefix, start.side) and not is_past(field, end.prefix, end.side)
    :listed(listed) => any other in listed.fields() { other == field }
  }
}

// Whether each limit, or each listed field, is one of this part's.
pub spec fn Allowed.is_of(self, part: Part) -> Bool {
  match self {
    :any => true
    :between(start, end) => (start.prefix.size == 0 or is_field(part, start.prefix))
      and (end.prefix.size == 0 or is_field(part, end.prefix))
    :listed(listed) => every field in listed.fields() { is_field(part, field) }
  }
}

// Whether skipping from this field toward the target passes no field that's allowed.
pub spec fn Allowed.is_safe_target(self, target: [u8], field: [u8], direction: Direction) -> Bool {
  is_short_of(field, target, field, direction) and every other: List<u8> {
    if @holds(other) and is_sooner(field, other, direction) {
      not is_short_of(other, target, field, direction)
    }
  }
}

pub spec fn Allowed.is_plainly_empty(self) -> Bool {
  match self {
    :any => false
    :between(start, end) => is_past(start.prefix, end.prefix, end.side)
      or (start.prefix == end.prefix and start.side is :after)
    :listed(listed) => listed.fields().size == 0
  }
}

pub proof fn Allowed.empty_holds_nothing(self, field: [u8]) {
  require @is_plainly_empty()

  claim not @holds(field)

  if self is :between(start, end) {
    later_keys_are_past_too(start.prefix, field, end.prefix, end.side)
    if field.starts_with(start.prefix) { less_past(field, start.prefix, start.prefix.size) }
  }
}

proof fn cut_splits_the_order(cut: Cut, field: [u8]) {
  claim every other: List<u8> {
    if is_past(field, cut.prefix, cut.side) != is_past(other, cut.prefix, cut.side) {
      is_past(other, cut.prefix, cut.side) == field.less(other)
    }
  } by {
    later_keys_are_past_too(field, other, cut.prefix, cut.side)
  }
}
