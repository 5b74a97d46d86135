// Conditions on a key's parts, and how a walk finds the keys that meet them.
//
// Keys are tested as bytes, so only those that match are decoded. A key that doesn't match says how
// far the walk can skip: its first wrong field is also wrong for the keys next to it.
import ./keys { Field, Mismatch, Part, encode_field }
import ./spans { Spans }
import ./tree/tree { Cut, Direction, Item, Side, Tree, Walk }

// What a selection asks of one part. A list's values are matched whole, and can be in any order.
// The lower limit is the lesser value, even on a descending part.
pub type Condition = any | one_of(List<Field>) | between(lower: Limit, upper: Limit)

pub type Limit = unbounded | including(Field) | excluding(Field)

// The conditions on some leading parts, as the bytes that each allows.
pub type Selection { allowed: List<Spans> }

pub fn Selection.everything() -> Selection { Selection { allowed: [] } }

pub fn Selection.new(parts: [Part], conditions: [Condition]) -> Selection fails Mismatch {
  if conditions.size > parts.size { fail :wrong_count(parts.size, conditions.size) }

  var allowed = List<Spans>()
  for position, condition in conditions {
    allowed.push(spans_for(parts[position], position, condition))
  }

  Selection { allowed }
}

fn spans_for(part: Part, position: Int, condition: Condition) -> Spans fails Mismatch {
  match condition {
    :any => spans_between(part, position, :unbounded, :unbounded)
    :one_of(values) => Spans.around(values.map(value => encode_field(part, position, value)))
    :between(lower, upper) => spans_between(part, position, lower, upper)
  }
}

fn spans_between(part: Part, position: Int, lower: Limit, upper: Limit) -> Spans fails Mismatch {
  (below, above) = match part.order {
    :ascending => (Side.before, Side.after)
    :descending => (Side.after, Side.before)
  }

  low = lower.cut(part, position, below, above)
  high = upper.cut(part, position, above, below)
  if part.order is :ascending { Spans.between(low, high) } else { Spans.between(high, low) }
}

// The values that the limit allows are on the `inner` side of its own.
fn Limit.cut(self, part: Part, position: Int, outer: Side, inner: Side) -> Cut fails Mismatch {
  match self {
    :unbounded => Cut { prefix: [], side: outer }
    :including(value) => Cut { prefix: encode_field(part, position, value), side: outer }
    :excluding(value) => Cut { prefix: encode_field(part, position, value), side: inner }
  }
}

// Takes a walk on to its next key that matches.
pub fn Selection.next_match<V: Owned>(self, parts: [Part], edit walk: Walk<V>) -> Item<V>? {
  from walk

  loop {
    item = try walk.next()
    miss = @first_miss(parts, item.key, walk.direction) else return item
    walk.skip_toward(miss.cut, item.key, miss.offset)
  }
}

// A tree can't change during a walk, so keys are copied out before they're removed. Copying just a
// few at a time needs little memory, and their nodes are still in the cache.
const batch_size = 64

pub fn Selection.remove_from<V: Owned>(self, parts: [Part], edit tree: Tree<V>) {
  var start = Cut { prefix: [], side: :before }
  loop {
    batch = @batch_after(parts, tree, start)
    last = batch.last() else return
    for bytes in batch { _ = tree.remove(bytes) }
    start = Cut { prefix: last, side: :after }
  }
}

fn Selection.batch_after<V: Owned>(
  self,
  parts: [Part],
  tree: Tree<V>,
  start: Cut,
) -> List<List<u8>> {
  var batch = List<List<u8>>(), walk = tree.walk(start, Cut { prefix: [], side: :after })
  while batch.size < batch_size {
    item = @next_match(parts, edit walk) else break
    batch.push(item.key)
  }

  batch
}

// Where a field that isn't allowed starts in its key's bytes, and the cut that it's short of.
data Miss { offset: Size, cut: read Cut }

fn Selection.first_miss(self, parts: [Part], bytes: [u8], direction: Direction) -> Miss? {
  from self

  var offset = 0
  for position, spans in @allowed {
    rest = bytes[offset..]
    if spans.cut_to_reach(rest, direction) is some(cut) { return Miss { offset, cut } }
    offset += keys.field_size(parts[position], rest)
  }

  none
}
