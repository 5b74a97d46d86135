// Conditions on a key's parts, and how a walk finds the keys that meet them.
//
// Keys are tested as bytes, so only those that match are decoded. A key that doesn't match says how
// far the walk can skip: its first wrong field is also wrong for the keys next to it.
part selection_proofs, selection_rules

import ./allowed { Allowed, Listed }
import ./encoded_proofs { encodings_stay_apart, has_encoded_keys, is_encoded }
import ./keys {
  Field, Kind, Mismatch, Part, bytes_compare_as_values_do, encode_field, fields_stay_apart, folded,
  is_field, is_key, is_less, key_bytes, leading_bytes, part_bytes, spelling_bytes,
  starts_with_field, ties, whole_keys_compare,
}
import ./spellings { Spellings }
import ./tree/prefixes { agree, alike_sort_together, begins }
import ./tree/tree {
  Cut, Direction, Item, Side, Tree, Walk, is_past, is_short_of, is_sooner, may_skip,
}

// What a selection asks of one part. A list's values are matched whole and with their case,
// and can be in any order. The lower limit is the lesser value, even on a descending part.
pub type Condition = any | one_of(List<Field>) | between(lower: Limit, upper: Limit)

pub type Limit = unbounded | including(Field) | excluding(Field)

// The conditions on some leading parts, as the bytes that each allows. It borrows nothing, so it
// can be kept while a map changes.
pub type Selection {
  pub readonly parts: ProofOnly<List<Part>>,
  allowed: List<Allowed>,
  spellings: Spellings,
}
  claim are_of(@allowed, @parts)

// A scan has a selection of its own, or borrows a prepared one.
pub type HeldSelection = own(Selection) | borrowed(read Selection)

pub fn HeldSelection.get(self) -> read Selection {
  match self {
    :own(selection) => selection
    :borrowed(selection) => selection
  }
}

pub fn Selection.everything(parts: [Part]) -> Selection {
  claim result.parts == parts
  claim every key: List<Field> {
    if is_key(parts, key) { result.matches(key_bytes(parts, key)) }
  }

  Selection { parts: proof_only(parts), allowed: [], spellings: Spellings() }
}

// Of the keys that sort with these leading fields, selects those that are spelled the same.
pub fn Selection.spelled_as(parts: [Part], leading: [Field]) -> Selection {
  require leading.size <= parts.size

  claim result.parts == parts
  claim every key: List<Field> {
    if is_key(parts, key) and ties(parts, key, leading) {
      result.matches(key_bytes(parts, key)) == identical(key[..leading.size], leading)
    }
  } by {
    result.matches_what_it_allows()
  }

  claim never panics
  claim terminates

  var spellings = Spellings()
  for position in 0..leading.size {
    invariant every key: List<Field> {
      if is_key(parts, key) and ties(parts, key, leading) {
        spellings.holds(key) == every i in 0..position { identical(key[i], leading[i]) }
      }
    }

    if parts[position].ignores_case {
      spellings.restrict(position, leading[position..position + 1])
    }
  }

  Selection { parts: proof_only(parts), allowed: [], spellings }
}

pub fn Selection.new(parts: [Part], conditions: [Condition]) -> Selection fails Mismatch {
  claim succeeds == conditions_suit(parts, conditions)
  claim if fails mismatch { explains_conditions(mismatch, parts, conditions) }
  claim if succeeds { result.is_for(parts, conditions) }
  claim never panics
  claim terminates

  if conditions.size > parts.size { fail :wrong_count(parts.size, conditions.size) }

  var allowed = List<Allowed>(), spellings = Spellings()
  for position, condition in conditions {
    invariant allowed.size == position and conditions_suit(parts, conditions[..position])
    invariant every i in 0..position { stands_for(allowed[i], conditions[i], parts[i]) }
    invariant every key: List<Field> {
      if is_key(parts, key) {
        spellings.holds(key) == is_spelled_as_listed(parts, key, conditions[..position])
      }
    }

    allowed.push(condition.allowed(parts[position], position))
    if parts[position].ignores_case and condition is :one_of(values) {
      spellings.restrict(position, values)
    }
  }

  Selection.allowing(parts, allowed, spellings)
}

fn Selection.allowing(
  parts: [Part],
  take allowed: List<Allowed>,
  take spellings: Spellings,
) -> Selection {
  proved require are_of(allowed, parts)

  claim result.parts == parts
  claim every key: List<Field> {
    if is_key(parts, key) {
      result.matches(key_bytes(parts, key))
        == (is_allowed(key, parts, old allowed) and (old spellings).holds(key))
    }
  } by {
    result.matches_what_it_allows()
  }

  // If any part allows nothing, saying so of the first lets a walk skip the whole map at once.
  for position, fields in allowed {
    if fields.is_nothing() {
      prove every key: List<Field> {
        if is_key(parts, key) { not is_allowed(key, parts, allowed) }
      } by {
        fields.empty_holds_nothing(part_bytes(parts[position], key[position]))
      }

      return Selection { parts: proof_only(parts), allowed: [:listed(Listed([]))], spellings }
    }
  }

  Selection { parts: proof_only(parts), allowed, spellings }
}

fn Condition.allowed(self, part: Part, position: Int) -> Allowed fails Mismatch {
  claim succeeds == (@wrong_kind(part) is none)
  claim if fails mismatch { blames(mismatch, position, part, @wrong_kind(part)) }
  claim if succeeds { stands_for(result, self, part) }

  match self {
    :any => :any
    :one_of(values) => allowed_among(part, position, values)
    :between(lower, upper) => allowed_between(part, position, lower, upper)
  }
}

fn allowed_among(part: Part, position: Int, values: List<Field>) -> Allowed fails Mismatch {
  spec condition = Condition.one_of(values)

  claim succeeds == (condition.wrong_kind(part) is none)
  claim if fails mismatch { blames(mismatch, position, part, condition.wrong_kind(part)) }
  claim if succeeds { stands_for(result, condition, part) }

  fields = values.map(value => encode_field(part, position, value))
  prove every field: Field {
    every value in values {
      if field.kind() == part.kind {
        (part_bytes(part, value) == part_bytes(part, field))
          == identical(folded(part, value), folded(part, field))
      }
    }
  } by {
    bytes_compare_as_values_do(part, value, field)
  }

  :listed(Listed(fields))
}

fn allowed_between(part: Part, position: Int, lower: Limit, upper: Limit) -> Allowed
    fails Mismatch {
  spec condition = Condition.between(lower, upper)

  claim succeeds == (condition.wrong_kind(part) is none)
  claim if fails mismatch { blames(mismatch, position, part, condition.wrong_kind(part)) }
  claim if succeeds { stands_for(result, condition, part) }

  (below, above) = match part.order {
    :ascending => (Side.before, Side.after)
    :descending => (Side.after, Side.before)
  }

  low = lower.cut(part, position, below, above)
  high = upper.cut(part, position, above, below)
  if part.order is :ascending { :between(low, high) } else { :between(high, low) }
}

// The values that the limit allows are on the `inner` side of its own.
fn Limit.cut(self, part: Part, position: Int, outer: Side, inner: Side) -> Cut fails Mismatch {
  claim succeeds == (@wrong_kind(part) is none)
  claim if fails mismatch { blames(mismatch, position, part, @wrong_kind(part)) }
  claim if succeeds { result.prefix.size == 0 or is_field(part, result.prefix) }
  claim every field: Field {
    if succeeds and outer != inner and field.kind() == part.kind {
      is_lower_limit = (outer is :before) == (part.order is :ascending)
      (is_past(part_bytes(part, field), result.prefix, result.side) == (outer is :before))
        == if is_lower_limit { @is_below(part, field) } else { @is_above(part, field) }
    }
  } by {
    if self is (:including(value) | :excluding(value)) {
      bytes_compare_as_values_do(part, field, value)
    }
  }

  match self {
    :unbounded => if outer is :before { Cut.very_start() } else { Cut.very_end() }
    :including(value) => Cut { prefix: encode_field(part, position, value), side: outer }
    :excluding(value) => Cut { prefix: encode_field(part, position, value), side: inner }
  }
}

// Takes a walk on to its next key that matches.
internal fn Selection.next_match<V: Owned>(self, parts: [Part], edit walk: Walk<V>) -> Item<V>? {
  from walk

  proved require parts == @parts and has_encoded_keys(walk.tree, parts)

  claim identical(walk.tree, old walk.tree) and walk.direction == old walk.direction
  claim if result is some(item) {
    (old walk).will_give(item.key)
      and @matches(item.key)
      and identical(walk.tree.value_of(item.key), some(item.value))
      and every key: List<u8> {
        if @matches(key) {
          walk.will_give(key) == ((old walk).will_give(key) and key != item.key)
            and (not walk.will_give(key) or is_sooner(item.key, key, walk.direction))
        }
      }
  } else {
    every key: List<u8> {
      if @matches(key) { not (old walk).will_give(key) and not walk.will_give(key) }
    }
  }

  claim never panics
  claim terminates

  var misses = 0
  loop {
    // No match has been passed.
    invariant identical(walk.tree, old walk.tree) and walk.direction == old walk.direction
    invariant every key: List<u8> {
      if @matches(key) { walk.will_give(key) == (old walk).will_give(key) }
    }

    decreases walk.keys_left()

    spec before = walk
    item = try walk.next()
    miss = @first_miss(parts, item.key) else {
      if @spellings.allow(parts, item.key) { return item }
      proof walk.has_fewer_left(before, item.key)
      continue
    }

    // There may be little to skip, so searching a long list has to wait until misses have cost as
    // much as it will.
    misses += 1
    if misses >= @allowed[miss.position].target_cost() {
      walk.skip_toward(
        @target_for(miss, walk.direction, proof_only(item.key)),
        item.key,
        miss.offset,
      )
      misses = 0
    }

    proof walk.has_fewer_left(before, item.key)
  }
}

// A field that isn't allowed, with its part's position, and where it starts in its key's bytes.
data Miss { field: [u8], position: Size, offset: Size }

fn Selection.first_miss(self, parts: [Part], bytes: [u8]) -> Miss? {
  from bytes

  proved require parts == @parts and is_encoded(parts, bytes)

  claim every key: List<Field> {
    if is_key(@parts, key) and key_bytes(@parts, key) == bytes {
      (result is none) == is_allowed(key, @parts, @allowed)
    }
  }

  claim if result is some(miss) { @is_miss(miss, bytes) and not @matches(bytes) }
  claim never panics
  claim terminates

  var offset = 0
  for position, allowed in @allowed {
    invariant starts_part(@parts, position, bytes, offset)

    rest = bytes[offset..]
    size = keys.field_size(parts[position], rest) else panic("the tree's keys were all encoded")
    field = rest[..size]
    proof next_part_starts(@parts, position, bytes, offset, field)
    if not allowed.has(field) { return Miss { field, position, offset } }
    offset += size
  }

  none
}

fn Selection.target_for(self, miss: Miss, direction: Direction, bytes: ProofOnly<[u8]>) -> [u8] {
  from self

  proved require @is_miss(miss, bytes)

  claim @is_safe_skip(result, bytes, miss.offset, direction) by {
    @skip_passes_no_match(miss, bytes, result, direction)
  }

  @allowed[miss.position].target_from(miss.field, direction, proof_only(@parts[miss.position]))
}

// A tree can't change during a walk, so keys are copied out before they're removed. Copying just a
// few at a time needs little memory, and their nodes are still in the cache.
const batch_size = 64

internal fn Selection.remove_from<V: Owned>(self, parts: [Part], edit tree: Tree<V>) {
  proved require parts == @parts and has_encoded_keys(tree, parts)

  claim @only_loses_matches(old tree, tree)
  claim every key: List<u8> { not (@matches(key) and tree.has_key(key)) }
  claim never panics
  claim terminates

  var start = Cut.very_start()
  loop {
    invariant @only_loses_matches(old tree, tree)
    invariant every key: List<u8> {
      if @matches(key) and tree.has_key(key) { is_past(key, start.prefix, start.side) }
    }

    decreases tree.size()

    batch = @batch_after(parts, tree, start)
    last = batch.last() else return
    proof encodings_stay_apart(@parts, last)
    remove_each(edit tree, batch)
    start = Cut { prefix: last, side: :after }
  }
}

// Returns the first few keys that match, after the cut.
fn Selection.batch_after<V: Owned>(
  self,
  parts: [Part],
  tree: Tree<V>,
  start: Cut,
) -> List<List<u8>> {
  proved require parts == @parts and has_encoded_keys(tree, parts)

  claim every key in result { @matches(key) and tree.has_key(key) }
  claim every key: List<u8> {
    if @matches(key) and tree.has_key(key) and is_past(key, start.prefix, start.side) {
      result.has(key) or (result.last() is some(last) and last.less(key))
    }
  }

  claim never panics
  claim terminates

  var batch = List<List<u8>>(), walk = tree.walk(start, Cut.very_end())
  spec whole = walk
  while batch.size < batch_size {
    invariant identical(walk.tree, tree) and walk.direction is :forwards
    invariant every key in batch { @matches(key) and tree.has_key(key) }
    invariant every key: List<u8> {
      if @matches(key) and whole.will_give(key) and not batch.has(key) {
        walk.will_give(key) and if batch.last() is some(last) { last.less(key) } else { true }
      }
    }

    item = @next_match(parts, edit walk) else break
    batch.push(item.key)
  }

  batch
}

fn remove_each<V: Owned>(edit tree: Tree<V>, batch: [List<u8>]) {
  claim lacks_just(tree, old tree, batch)
  claim never panics
  claim terminates

  for at, key in batch {
    invariant lacks_just(tree, old tree, batch[..at])

    _ = tree.remove(key)
  }
}
