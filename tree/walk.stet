// Visiting a tree's keys in order or in reverse, between two cuts.
part of tree

// A place in the order of keys: just before all that start with the prefix, or just after them.
pub data Cut { prefix: List<u8>, side: Side }
pub type Side = before | after

// Every key starts with the empty prefix, so these are before them all and after them all.
pub fn Cut.very_start() -> Cut { Cut { prefix: [], side: :before } }
pub fn Cut.very_end() -> Cut { Cut { prefix: [], side: :after } }

pub type Direction = forwards | backwards

// The gap that a walk is at when it enters a node.
fn first_gap(direction: Direction) -> Gap {
  if direction is :forwards { 0 } else { 256 }
}

// The gap that a walk is at when it has just passed this byte.
fn gap_beyond(byte: u8, direction: Direction) -> Gap {
  if direction is :forwards { Int(byte) + 1 } else { byte }
}

// Whether a walk in this direction comes to the cut before the key.
fn is_beyond_cut(key: [u8], cut: Cut, direction: Direction) -> Bool {
  claim result == is_beyond(key, cut.prefix, cut.side, direction)

  is_past_cut(key, cut) == (direction is :forwards)
}

// Whether the key comes after the cut, in the tree's own order.
pub fn is_past_cut(key: [u8], cut: Cut) -> Bool {
  claim result == is_past(key, cut.prefix, cut.side)

  if cut.prefix.is_empty() or key.starts_with(cut.prefix) {
    cut.side is :before
  } else {
    cut.prefix.less(key)
  }
}

pub data Item<V: Owned> { key: [u8], value: read V }

// What's left to visit is all that's below `pending`, and then the rest of each node on the path,
// from the deepest up.
pub type Walk<V: Owned> {
  pub readonly tree: read Tree<V>,
  pub readonly direction: Direction,
  pending: Link,
  path: List<Step>,
  end: Cut,
}
  claim is_trail(@tree.trunk.shape, @direction, @path, @pending)

// Whether this key is one of those that the walk has still to give.
pub spec fn Walk.will_give(self, key: [u8]) -> Bool {
  @tree.value_of(key) is not none
    and @has_ahead(key)
    and not is_beyond(key, @end.prefix, @end.side, @direction)
}

spec fn Walk.has_ahead(self, key: [u8]) -> Bool {
  is_ahead(@tree.trunk.shape, @direction, @path, @pending, key)
}

// A node whose branches beyond the gap haven't been visited.
data Step { node: Link, gap: Gap }

// Walks from one cut to the other, so going backwards, `start` is the later one.
pub fn Tree.walk(self, start: Cut, take end: Cut, direction: Direction = :forwards) -> Walk<V> {
  from self

  claim identical(result.tree, self) and result.direction == direction
  claim every key: List<u8> {
    result.will_give(key)
      == (@value_of(key) is not none
        and is_beyond(key, start.prefix, start.side, direction)
        and not is_beyond(key, end.prefix, end.side, direction))
  }

  claim never panics
  claim terminates

  var path = List<Step>()
  if @trunk.root == no_link {
    return Walk { tree: self, direction, pending: no_link, path, end }
  }

  nearest_leaf = @trunk.nearest_leaf(start.prefix)
  nearest = @leaf(nearest_leaf).key.bytes()
  shared = start.prefix.common_prefix(nearest).size

  // Follow the prefix for as long as some key does.
  var link = @trunk.root
  while link.is_node() and @trunk.nodes.depth(link) <= shared {
    invariant is_trail(@trunk.shape, direction, path, link)
      and is_search(@trunk.shape, direction, path, link, start.prefix, nearest_leaf)
    decreases @trunk.shape.steps_left(link)

    byte = start.prefix.get(@trunk.nodes.depth(link)) else break
    proof @trunk.shape.following_misses_nothing(link, start.prefix)
    path.push(Step { node: link, gap: gap_beyond(byte, direction) })
    link = @trunk.nodes.child(link, byte)
  }

  // Any keys below the link are all on the same side of the cut as the nearest one.
  pending = if is_beyond_cut(nearest, start, direction) { link } else { no_link }
  prove every leaf: Link {
    if @trunk.shape.has_leaf(leaf) {
      is_ahead(@trunk.shape, direction, path, pending, @trunk.shape.prefix(leaf))
        == is_beyond(@trunk.shape.prefix(leaf), start.prefix, start.side, direction)
    }
  } by {
    search_stops_at_the_cut(@trunk.shape, direction, path, link, start, nearest_leaf, shared, leaf)
  }

  Walk { tree: self, direction, pending, path, end }
}

pub Walk<V> is Iterator {
  fn next(edit self) -> Item<V>? {
    claim identical(@tree, old @tree) and @direction == old @direction
    claim if result is some(item) {
      (old self).will_give(item.key)
        and @has_just_given(item.key)
        and identical(@tree.value_of(item.key), some(item.value))
        and every key: List<u8> {
          @will_give(key) == ((old self).will_give(key) and key != item.key)
            and (not @will_give(key) or is_sooner(item.key, key, @direction))
        }
    } else {
      every key: List<u8> { not (old self).will_give(key) and not @will_give(key) }
    }

    claim never panics
    claim terminates

    proof @tree.trunk.shape.keys_have_one_leaf()
    link = try @next_leaf()
    leaf = @tree.leaf(link)
    if is_beyond_cut(leaf.key.bytes(), @end, @direction) {
      prove every key: List<u8> {
        if not is_sooner(key, leaf.key.bytes(), @direction) {
          is_beyond(key, @end.prefix, @end.side, @direction)
        }
      } by {
        later_keys_are_past_too(leaf.key.bytes(), key, @end.prefix, @end.side)
        later_keys_are_past_too(key, leaf.key.bytes(), @end.prefix, @end.side)
      }

      @path.clear()
      return none
    }

    Item { key: leaf.key.bytes(), value: leaf.value }
  }
}

fn Walk.next_leaf(edit self) -> Link? {
  spec shape = old @tree.trunk.shape

  claim identical(@tree, old @tree) and @direction == old @direction and @end == old @end
  claim @pending == no_link
  claim if result is some(link) {
    shape.has_leaf(link) and @has_just_given(shape.prefix(link))
  } else {
    @path.size == 0
  }

  claim every leaf: Link {
    if shape.has_leaf(leaf) {
      key = shape.prefix(leaf)
      if result is some(link) {
        (old self).has_ahead(key) == not is_sooner(key, shape.prefix(link), @direction)
          and @has_ahead(key) == is_sooner(shape.prefix(link), key, @direction)
      } else {
        not (old self).has_ahead(key)
      }
    }
  }

  claim never panics
  claim terminates

  var link = replace(edit @pending, no_link)
  while link.target() is not :leaf {
    invariant is_trail(shape, @direction, @path, link)
    invariant every leaf: Link {
      if shape.has_leaf(leaf) {
        is_ahead(shape, @direction, @path, link, shape.prefix(leaf))
          == (old self).has_ahead(shape.prefix(leaf))
      }
    }

    decreases (if link == no_link { @path.size + 1 } else { 0 }, shape.steps_left(link))

    if link.is_node() {
      proof every_node_fits_its_size(@tree.trunk.nodes, link)
      @path.push(Step { node: link, gap: first_gap(@direction) })
      @tree.prefetch_children(link)
    }

    // Entering a node passes no key, and nor does either move below.
    prove every leaf: Link {
      if shape.has_leaf(leaf) {
        is_ahead(shape, @direction, @path, no_link, shape.prefix(leaf))
          == (old self).has_ahead(shape.prefix(leaf))
      }
    }

    edit step = try @path.last()
    found = match @direction {
      :forwards => @tree.trunk.nodes.branch_after(step.node, step.gap)
      :backwards => @tree.trunk.nodes.branch_before(step.node, step.gap)
    }

    proof next_branch_skips_nothing(shape, @direction, step.node, step.gap, found)
    if found is some(branch) {
      prove branch.child == shape.child(step.node, branch.byte)
      prove shape.depth(step.node) < shape.depth(branch.child)
      step.gap = gap_beyond(branch.byte, @direction)
      link = branch.child
    } else {
      spec finished = step.node
      @path.pop()

      // The walk is now just past the node that it has left.
      prove is_trail(shape, @direction, @path, finished)
      proof trail_is_past_its_end(shape, @direction, @path, finished)
      link = no_link
    }
  }

  proof trail_is_past_its_end(shape, @direction, @path, link)
  proof leaf_is_its_own_cut(shape, link)
  proof trail_follows_its_keys(shape, @direction, @path, link, shape.prefix(link))
  link
}

// Asks for all of a node's children from memory at once, so that a walk doesn't wait for each in
// turn.
fn Tree.prefetch_children(self, node: Link) {
  proved require @trunk.nodes.view(node) is not none

  claim never panics
  claim terminates

  for child in @trunk.nodes.unordered_children(node) {
    if child.target() is :leaf {
      @leaves.prefetch(child.index())
    } else {
      @trunk.nodes.prefetch(child)
    }
  }
}
