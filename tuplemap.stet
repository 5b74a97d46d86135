// An ordered map whose keys have several parts, such as a region, a descending date and a name.
//
// Each key becomes bytes that sort as the key does (keys.stet), and those go into an adaptive radix
// tree (tree/). Any call that's given fields or conditions fails with a Mismatch if they don't
// match the map's parts, and then changes nothing.

pub module

part tuplemap_rules

import ./encoded_proofs { has_encoded_keys, keys_stay_apart }
import ./keys {
  bytes_compare_as_fields_do, is_before_by_parts, is_before_by_parts_then_case, is_key, is_leading,
  key_bytes, leading_bytes, ties, whole_keys_compare,
}
import ./prepared as preparing
import ./selection { HeldSelection, Selection, conditions_suit, explains_conditions, meets_all }
import ./tree/nodes
import ./tree/tree { Cut, Side, Tree, Walk, is_past }

pub type Part = keys.Part
pub type Kind = keys.Kind
pub type Order = keys.Order
pub type Field = keys.Field
pub type Mismatch = keys.Mismatch
pub type Condition = selection.Condition
pub type Limit = selection.Limit
pub type Prepared = preparing.Prepared
pub type NodeCounts = nodes.NodeCounts

// A scan runs `:forwards`, in the map's order, or gives the same entries `:backwards`.
pub type Direction = tree.Direction

pub type TupleMap<V: Owned> { pub readonly parts: List<Part>, tree: Tree<V> }
  claim has_encoded_keys(@tree, @parts)

// Makes an empty map, whose keys have one field for each of these parts.
pub fn TupleMap.new(take parts: List<Part>) -> TupleMap<V> {
  claim result.parts == parts and result.size() == 0
  claim every key: List<Field> { result.value_of(key) is none }
  claim never panics
  claim terminates

  TupleMap { parts, tree: Tree() }
}

// The number of keys.
pub fn TupleMap.size(self) -> Size {
  claim (result == 0) == every key: List<Field> { @value_of(key) is none }
  claim never panics
  claim terminates

  proof @tree.is_bare_without_keys()

  @tree.size()
}

pub fn TupleMap.is_empty(self) -> Bool {
  claim result == every key: List<Field> { @value_of(key) is none }
  claim never panics
  claim terminates

  @size() == 0
}

// Returns the value itself and not a copy, so `if edit map.get(key) is some(value)` can change it.
pub fn TupleMap.get(self, key: [Field]) -> edit V? fails Mismatch {
  bytes = keys.encode(@parts, key)
  @tree.get(bytes)
}

pub fn TupleMap.has(self, key: [Field]) -> Bool fails Mismatch {
  claim succeeds == is_key(@parts, key)
  claim if fails mismatch { mismatch.explains_key(@parts, key) }
  claim if succeeds { result == (@value_of(key) is not none) }
  claim never panics
  claim terminates

  @get(key) is not none
}

// Stores a value under a key, and returns the value that it replaces, if any.
pub fn TupleMap.put(edit self, key: [Field], take value: V) -> ignorable V? fails Mismatch {
  claim succeeds == is_key(@parts, key)
  claim if fails mismatch { mismatch.explains_key(@parts, key) }
  claim if fails { identical(self, old self) }
  claim if succeeds {
    identical(result, (old self).value_of(key))
      and identical(@value_of(key), some(value))
      and @keeps_others(old self, key)
      and @size() == (old self).size() + if result is none { 1 } else { 0 }
  }

  claim never panics
  claim terminates

  bytes = keys.encode(@parts, key)
  proof keys_stay_apart(@parts, key)
  @tree.put(bytes, value)
}

// Removes a key, and returns its value, if it had one. The memory is kept for later keys.
pub fn TupleMap.remove(edit self, key: [Field]) -> ignorable V? fails Mismatch {
  claim succeeds == is_key(@parts, key)
  claim if fails mismatch { mismatch.explains_key(@parts, key) }
  claim if fails { identical(self, old self) }
  claim if succeeds {
    identical(result, (old self).value_of(key))
      and @value_of(key) is none
      and @keeps_others(old self, key)
      and @size() == (old self).size() - if result is none { 0 } else { 1 }
  }

  claim never panics
  claim terminates

  bytes = keys.encode(@parts, key)
  proof keys_stay_apart(@parts, key)
  @tree.remove(bytes)
}

// Removes every key that `select` would give for these conditions, and returns how many. The memory
// is kept for later keys.
pub fn TupleMap.remove_selected(edit self, conditions: [Condition]) -> ignorable Size
    fails Mismatch {
  claim succeeds == conditions_suit(@parts, conditions)
  claim if fails mismatch { explains_conditions(mismatch, @parts, conditions) }
  claim if fails { identical(self, old self) }
  claim if succeeds {
    @parts == old @parts and result == (old self).size() - @size()
  }

  claim if succeeds {
    every key: List<Field> {
      if (old self).selects(key, conditions) {
        @value_of(key) is none
      } else {
        identical(@value_of(key), (old self).value_of(key))
      }
    }
  }

  claim never panics
  claim terminates

  selected = Selection(@parts, conditions)
  size_before = @tree.size()
  selected.remove_from(@parts, edit @tree)
  size_before - @tree.size()
}

// Removes every key, and frees their memory.
pub fn TupleMap.clear(edit self) {
  claim @parts == old @parts and @size() == 0
  claim every key: List<Field> { @value_of(key) is none }
  claim never panics
  claim terminates

  @tree = Tree()
}

// How many nodes of each size the tree has now.
pub fn TupleMap.node_counts(self) -> NodeCounts {
  claim @tree.has_nodes(result)
  claim if @size() == 0 { result == NodeCounts {} }
  claim never panics
  claim terminates

  proof @tree.counts_every_node()
  proof @tree.is_bare_without_keys()
  @tree.node_counts()
}

// One end of a range. Its fields can be a whole key, or just the leading ones, which then stand for
// all the keys that start with them. Where a part ignores case, a field stands for every spelling,
// and sorts as its small letters do. So the names under Z run from "z" to "{", and not to "[".
pub type Bound = unbounded | including(List<Field>) | excluding(List<Field>)

pub data Entry<V: Owned> { key: List<Field>, value: read V }

// Gives entries in the map's order or its reverse, and finds each one only when it's asked for. It
// borrows the map, so the map can't change while the scan is in use.
pub type Scan<V: Owned> { parts: [Part], walk: Walk<V>, selection: HeldSelection }
  claim has_encoded_keys(@walk.tree, @parts) and @selection.get().suits(@parts)

pub Scan<V> is Iterator {
  fn next(edit self) -> Entry<V>? {
    claim @is_of_same_map(old self) and @direction() == (old self).direction()

    // It gives the first key that's left, with its value, and ends only when no key is left.
    claim if result is some(entry) {
      (old self).will_give(entry.key)
        and identical(@value_of(entry.key), some(entry.value))
        and every key: List<Field> {
          @will_give(key) == ((old self).will_give(key) and not identical(key, entry.key))
            and (not @will_give(key)
              or is_before_in_direction(@parts, entry.key, key, @direction()))
        }
    } else {
      every key: List<Field> { not (old self).will_give(key) and not @will_give(key) }
    }

    claim never panics
    claim terminates

    item = try @selection.get().next_match(@parts, edit @walk)
    key = keys.decode(@parts, item.key) else panic("the tree only has keys that were encoded")
    proof keys_stay_apart(@parts, key)
    proof cuts_fall_beside_a_key(@parts, key)
    Entry { key, value: item.value }
  }
}

// Scans the whole map.
pub fn TupleMap.entries(self, direction: Direction = :forwards) -> Scan<V> {
  claim result.is_of(self) and result.direction() == direction
  claim every key: List<Field> { result.will_give(key) == (@value_of(key) is not none) }
  claim never panics
  claim terminates

  @scan(Cut.very_start(), Cut.very_end(), :own(Selection.everything()), direction)
}

// Scans the keys whose leading fields equal these. A field is matched whole, so "east" doesn't
// match "eastern". Nor does it match "East", even in a part that ignores case.
pub fn TupleMap.starting_with(self, leading: [Field], direction: Direction = :forwards) -> Scan<V>
    fails Mismatch {
  from self

  claim succeeds == is_leading(@parts, leading)
  claim if fails mismatch { mismatch.explains_leading(@parts, leading) }
  claim if succeeds {
    result.is_of(self) and result.direction() == direction and every key: List<Field> {
      result.will_give(key)
        == (@value_of(key) is not none and identical(key[..leading.size], leading))
    }
  }

  claim never panics
  claim terminates

  prefix = keys.encode_leading(@parts, leading)
  proof cuts_fall_between_keys(@parts, leading)
  spelled = Selection.spelled_as(@parts, leading)
  @scan(Cut { prefix, side: :before }, Cut { prefix, side: :after }, :own(spelled), direction)
}

// Scans from one bound to another, in the map's order. So on a descending part, `start` has the
// greater value. If `end` comes before `start`, there are no entries. A backwards scan takes the
// same bounds, and so begins at `end`.
pub fn TupleMap.range(self, start: Bound, end: Bound, direction: Direction = :forwards) -> Scan<V>
    fails Mismatch {
  from self

  claim succeeds == (start.suits(@parts) and end.suits(@parts))
  claim if fails mismatch {
    start.is_refused_for(mismatch, @parts) or end.is_refused_for(mismatch, @parts)
  }

  claim if succeeds {
    result.is_of(self) and result.direction() == direction and every key: List<Field> {
      result.will_give(key) == (@value_of(key) is not none and is_within(@parts, key, start, end))
    }
  }

  claim never panics
  claim terminates

  first = match start {
    :unbounded => Cut.very_start()
    :including(fields) => @cut(fields, :before)
    :excluding(fields) => @cut(fields, :after)
  }

  last = match end {
    :unbounded => Cut.very_end()
    :including(fields) => @cut(fields, :after)
    :excluding(fields) => @cut(fields, :before)
  }

  @scan(first, last, :own(Selection.everything()), direction)
}

// Scans the keys whose every field meets the condition at its position. If there are fewer
// conditions than parts, the other parts are free.
//
// To get the next page, pass the last key as `after`. The scan then only gives what's beyond that
// key in its direction. The key needn't be in the map, or meet the conditions.
pub fn TupleMap.select(
  self,
  conditions: [Condition],
  direction: Direction = :forwards,
  after: [Field]? = none,
) -> Scan<V> fails Mismatch {
  from self

  claim succeeds == selection_suits(@parts, conditions, after)
  claim if fails mismatch { explains_selection(mismatch, @parts, conditions, after) }
  claim if succeeds { result.gives_selection(self, conditions, direction, after) }
  claim never panics
  claim terminates

  selected = Selection(@parts, conditions)
  (first, last) = @cuts_to_resume(after, direction)
  @scan(first, last, :own(selected), direction)
}

// Does the work on these conditions' lists that `select` would repeat for every page. The result
// doesn't borrow the map, so it stays good however the map changes.
pub fn TupleMap.prepare(self, conditions: [Condition]) -> Prepared fails Mismatch {
  claim succeeds == conditions_suit(@parts, conditions)
  claim if fails mismatch { explains_conditions(mismatch, @parts, conditions) }
  claim if succeeds { identical(result.conditions, conditions) }
  claim never panics
  claim terminates

  Prepared(@parts, conditions)
}

// Gives just what `select` would for the conditions that were prepared, on any map. If the map has
// the parts that they were prepared for, it doesn't go through their lists again.
pub fn TupleMap.select_prepared(
  self,
  prepared: Prepared,
  direction: Direction = :forwards,
  after: [Field]? = none,
) -> Scan<V> fails Mismatch {
  from self, prepared

  spec conditions = prepared.conditions

  claim succeeds == selection_suits(@parts, conditions, after)
  claim if fails mismatch { explains_selection(mismatch, @parts, conditions, after) }
  claim if succeeds { result.gives_selection(self, conditions, direction, after) }
  claim never panics
  claim terminates

  selected = prepared.selection_for(@parts)
  (first, last) = @cuts_to_resume(after, direction)
  @scan(first, last, selected, direction)
}

// Returns the cuts around the keys that a scan in this direction comes to after the given one.
fn TupleMap.cuts_to_resume(self, after: [Field]?, direction: Direction) -> (Cut, Cut) {
  claim succeeds == is_key_or_none(@parts, after)
  claim if fails mismatch { after is some(last) and mismatch.explains_key(@parts, last) }
  claim if succeeds {
    every key: List<Field> {
      if is_key(@parts, key) {
        bytes = key_bytes(@parts, key)
        (is_past(bytes, result.0.prefix, result.0.side)
            and not is_past(bytes, result.1.prefix, result.1.side))
          == is_still_to_come(@parts, key, after, direction)
      }
    }
  }

  last = after else return (Cut.very_start(), Cut.very_end())
  prefix = keys.encode(@parts, last)
  proof cuts_fall_beside_a_key(@parts, last)
  match direction {
    :forwards => (Cut { prefix, side: :after }, Cut.very_end())
    :backwards => (Cut.very_start(), Cut { prefix, side: :before })
  }
}

fn TupleMap.cut(self, leading: [Field], side: Side) -> Cut {
  claim succeeds == is_leading(@parts, leading)
  claim if fails mismatch { mismatch.explains_leading(@parts, leading) }
  claim if succeeds {
    every key: List<Field> {
      if is_key(@parts, key) {
        is_past(key_bytes(@parts, key), result.prefix, result.side)
          == if side is :before {
            not is_before_by_parts(@parts, key, leading)
          } else {
            is_before_by_parts(@parts, leading, key)
          }
      }
    }
  }

  proof if is_leading(@parts, leading) { cuts_fall_between_keys(@parts, leading) }

  Cut { prefix: keys.encode_leading(@parts, leading), side }
}

// Every scan starts here. The cuts are in the map's order, whatever the direction.
fn TupleMap.scan(
  self,
  take first: Cut,
  take last: Cut,
  take selected: HeldSelection,
  direction: Direction,
) -> Scan<V> {
  from self, selected

  proved require selected.get().suits(@parts)

  (start, end) = if direction is :forwards { (first, last) } else { (last, first) }
  Scan { parts: @parts, walk: @tree.walk(start, end, direction), selection: selected }
}
