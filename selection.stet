// Conditions on a key's parts, and how a walk finds the keys that meet them.
//
// Keys are tested as bytes, so only those that match are decoded. A key that doesn't match says how
// far the walk can skip: its first wrong field is also wrong for the keys next to it.
import ./allowed { Allowed, Listed }
import ./keys { Field, Mismatch, Part, encode_field }
import ./tree/tree { Cut, Item, Side, Tree, Walk }

// What a selection asks of one part. A list's values are matched whole, and can be in any order.
// The lower limit is the lesser value, even on a descending part.
pub type Condition = any | one_of(List<Field>) | between(lower: Limit, upper: Limit)

pub type Limit = unbounded | including(Field) | excluding(Field)

// The conditions on some leading parts, as the bytes that each allows.
pub type Selection { parts: [Part], allowed: List<Allowed> }

pub fn Selection.everything(parts: [Part]) -> Selection { Selection { parts, allowed: [] } }

pub fn Selection.new(parts: [Part], conditions: [Condition]) -> Selection fails Mismatch {
  from parts

  if conditions.size > parts.size { fail :wrong_count(parts.size, conditions.size) }

  var allowed = List<Allowed>()
  for position, condition in conditions {
    allowed.push(condition.allowed(parts[position], position))
  }

  // If any part allows nothing, saying so of the first lets a walk skip the whole map at once.
  if allowed.any(fields => fields.is_nothing()) { allowed = [:listed(Listed([]))] }
  Selection { parts, allowed }
}

fn Condition.allowed(self, part: Part, position: Int) -> Allowed fails Mismatch {
  match self {
    :any => :any
    :one_of(values) => :listed(Listed(values.map(value => encode_field(part, position, value))))
    :between(lower, upper) => allowed_between(part, position, lower, upper)
  }
}

fn allowed_between(part: Part, position: Int, lower: Limit, upper: Limit) -> Allowed
    fails Mismatch {
  (below, above) = match part.order {
    :ascending => (Side.before, Side.after)
    :descending => (Side.after, Side.before)
  }

  low = lower.cut(part, position, below, above)
  high = upper.cut(part, position, above, below)
  if part.order is :ascending { :between(low, high) } else { :between(high, low) }
}

// The values that the limit allows are on the `inner` side of its own.
fn Limit.cut(self, part: Part, position: Int, outer: Side, inner: Side) -> Cut fails Mismatch {
  match self {
    :unbounded => Cut { prefix: [], side: outer }
    :including(value) => Cut { prefix: encode_field(part, position, value), side: outer }
    :excluding(value) => Cut { prefix: encode_field(part, position, value), side: inner }
  }
}

// Takes a walk on to its next key that matches.
pub fn Selection.next_match<V: Owned>(self, edit walk: Walk<V>) -> Item<V>? {
  from walk

  var misses = 0
  loop {
    item = try walk.next()
    miss = @first_miss(item.key) else return item

    // There may be little to skip, so searching a long list has to wait until misses have cost as
    // much as it will.
    if misses + 1 < miss.allowed.target_cost() {
      misses += 1
    } else {
      walk.skip_toward(miss.allowed.target_from(miss.field, walk.direction), item.key, miss.offset)
      misses = 0
    }
  }
}

// A tree can't change during a walk, so keys are copied out before they're removed. Copying just a
// few at a time needs little memory, and their nodes are still in the cache.
const batch_size = 64

pub fn Selection.remove_from<V: Owned>(self, edit tree: Tree<V>) {
  var start = Cut { prefix: [], side: :before }
  loop {
    batch = @batch_after(tree, start)
    last = batch.last() else return
    for bytes in batch { _ = tree.remove(bytes) }
    start = Cut { prefix: last, side: :after }
  }
}

fn Selection.batch_after<V: Owned>(self, tree: Tree<V>, start: Cut) -> List<List<u8>> {
  var batch = List<List<u8>>(), walk = tree.walk(start, Cut { prefix: [], side: :after })
  while batch.size < batch_size {
    item = @next_match(edit walk) else break
    batch.push(item.key)
  }

  batch
}

// A field that isn't among those allowed, and where it starts in its key's bytes.
data Miss { field: [u8], offset: Size, allowed: read Allowed }

fn Selection.first_miss(self, bytes: [u8]) -> Miss? {
  var offset = 0
  for position, allowed in @allowed {
    rest = bytes[offset..]
    field = rest[..keys.field_size(@parts[position], rest)]
    if not allowed.has(field) { return Miss { field, offset, allowed } }
    offset += field.size
  }

  none
}
