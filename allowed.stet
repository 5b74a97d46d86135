// The fields that a selection allows for one part, as bytes.
import ./tree/tree { Cut, Direction }

pub type Allowed = any | between(start: Cut, end: Cut) | listed(Listed)

// A set tests a field several times faster than a search of the list would. Fields of 8 bytes have
// a set of their own, which needs no pointers, and so has fewer cache misses when it's large.
pub type Listed { ascending: List<List<u8>>, words: Set<u64>, others: Set<List<u8>> }

pub fn Listed.new(take fields: List<List<u8>>) -> Listed {
  var words = Set<u64>(), others = Set<List<u8>>()
  for field in fields {
    if as_word(field) is some(word) { words.add(word) } else { others.add(field) }
  }

  fields.sort()
  Listed { ascending: fields, words, others }
}

fn Listed.has(self, field: [u8]) -> Bool {
  if as_word(field) is some(word) { @words.has(word) } else { @others.has(field) }
}

fn as_word(field: [u8]) -> u64? {
  if field.size == 8 { field.be64(0) } else { none }
}

pub fn Allowed.has(self, field: [u8]) -> Bool {
  match self {
    :any => true
    :between(start, end) => start.is_before(field) and not end.is_before(field)
    :listed(listed) => listed.has(field)
  }
}

// Whether it's plain that no field is allowed.
pub fn Allowed.is_nothing(self) -> Bool {
  match self {
    :any => false
    :between(start, end) => {
      if start.prefix.is_empty() or end.prefix.is_empty() { return false }
      end.prefix.less(start.prefix) or (end.prefix == start.prefix and not @has(start.prefix))
    }
    :listed(listed) => listed.ascending.is_empty()
  }
}

// Returns the limit or the listed field that a walk should skip toward, from a field that isn't
// allowed. It's empty if nothing is allowed from there on.
pub fn Allowed.target_from(self, field: [u8], direction: Direction) -> [u8] {
  from self

  match (self, direction) {
    (:any, _) => []
    (:between(start, _), :forwards) => if start.is_before(field) { [] } else { start.prefix }
    (:between(_, end), :backwards) => if end.is_before(field) { end.prefix } else { [] }
    (:listed(listed), _) => {
      later = listed.ascending.partition_point(other => other.less(field))
      listed.ascending.get(if direction is :forwards { later } else { later - 1 }) else []
    }
  }
}

// About how many keys a walk could test in the time that it takes to find a target.
pub fn Allowed.target_cost(self) -> Int {
  match self {
    :any | :between(_, _) => 1
    :listed(listed) => listed.ascending.size.bit_width()
  }
}
