// Visiting a tree's keys in order, between two cuts.
part of tree

// A place in the order of keys: just before all that start with the prefix, or just after them. So
// with no prefix, it's the very start or the very end.
pub data Cut { prefix: List<u8>, side: Side }
pub type Side = before | after

fn Cut.is_before(self, key: [u8]) -> Bool {
  claim result == is_past(key, @prefix, @side)

  if key.starts_with(@prefix) { @side is :before } else { @prefix.less(key) }
}

pub data Item<V: Owned> { key: [u8], value: read V }

// What's left to visit is all that's below `pending`, and then the rest of each node on the path,
// from the deepest up.
pub type Walk<V: Owned> {
  pub readonly tree: read Tree<V>,
  pending: Link,
  path: List<Step>,
  end: Cut,
}
  claim is_trail(@tree.trunk.shape, @path, @pending)

// Whether this key is one of those that the walk has still to give.
pub spec fn Walk.will_give(self, key: [u8]) -> Bool {
  @tree.value_of(key) is not none and @has_ahead(key) and not is_past(key, @end.prefix, @end.side)
}

spec fn Walk.has_ahead(self, key: [u8]) -> Bool {
  is_ahead(@tree.trunk.shape, @path, @pending, key)
}

// A node whose branches after the gap haven't been visited.
data Step { node: Link, gap: Gap }

pub fn Tree.walk(self, start: Cut, take end: Cut) -> Walk<V> {
  from self

  claim identical(result.tree, self)
  claim every key: List<u8> {
    result.will_give(key)
      == (@value_of(key) is not none
        and is_past(key, start.prefix, start.side)
        and not is_past(key, end.prefix, end.side))
  }

  claim never panics
  claim terminates

  var path = List<Step>()
  if @trunk.root == no_link { return Walk { tree: self, pending: no_link, path, end } }

  nearest_leaf = @trunk.nearest_leaf(start.prefix)
  nearest = @leaf(nearest_leaf).key.bytes()
  shared = start.prefix.common_prefix(nearest).size

  // Follow the prefix for as long as some key does.
  var link = @trunk.root
  while link.is_node() and @trunk.nodes.depth(link) <= shared {
    invariant is_trail(@trunk.shape, path, link)
      and is_search(@trunk.shape, path, link, start.prefix, nearest_leaf)
    decreases @trunk.shape.steps_left(link)

    byte = start.prefix.get(@trunk.nodes.depth(link)) else break
    proof @trunk.shape.following_misses_nothing(link, start.prefix)
    path.push(Step { node: link, gap: Int(byte) + 1 })
    link = @trunk.nodes.child(link, byte)
  }

  // Any keys below the link are all on the same side of the cut as the nearest one.
  pending = if start.is_before(nearest) { link } else { no_link }
  prove every leaf: Link {
    if @trunk.shape.has_leaf(leaf) {
      is_ahead(@trunk.shape, path, pending, @trunk.shape.prefix(leaf))
        == is_past(@trunk.shape.prefix(leaf), start.prefix, start.side)
    }
  } by {
    search_stops_at_the_cut(@trunk.shape, path, link, start, nearest_leaf, shared, leaf)
  }

  Walk { tree: self, pending, path, end }
}

pub Walk<V> is Iterator {
  fn next(edit self) -> Item<V>? {
    claim identical(@tree, old @tree)
    claim if result is some(item) {
      (old self).will_give(item.key)
        and identical(@tree.value_of(item.key), some(item.value))
        and every key: List<u8> {
          @will_give(key) == ((old self).will_give(key) and key != item.key)
            and (not @will_give(key) or item.key.less(key))
        }
    } else {
      every key: List<u8> { not (old self).will_give(key) and not @will_give(key) }
    }

    claim never panics
    claim terminates

    proof @tree.trunk.shape.keys_have_one_leaf()
    link = try @next_leaf()
    leaf = @tree.leaf(link)
    if @end.is_before(leaf.key.bytes()) {
      prove every key: List<u8> {
        if not key.less(leaf.key.bytes()) { is_past(key, @end.prefix, @end.side) }
      } by {
        later_keys_are_past_too(leaf.key.bytes(), key, @end.prefix, @end.side)
      }

      @path.clear()
      return none
    }

    Item { key: leaf.key.bytes(), value: leaf.value }
  }
}

fn Walk.next_leaf(edit self) -> Link? {
  spec shape = old @tree.trunk.shape

  claim identical(@tree, old @tree) and @end == old @end and @pending == no_link
  claim if result is some(link) { shape.has_leaf(link) } else { @path.size == 0 }
  claim every leaf: Link {
    if shape.has_leaf(leaf) {
      key = shape.prefix(leaf)
      if result is some(link) {
        (old self).has_ahead(key) == not key.less(shape.prefix(link))
          and @has_ahead(key) == shape.prefix(link).less(key)
      } else {
        not (old self).has_ahead(key)
      }
    }
  }

  claim never panics
  claim terminates

  var link = replace(edit @pending, no_link)
  while link.target() is not :leaf {
    invariant is_trail(shape, @path, link)
    invariant every leaf: Link {
      if shape.has_leaf(leaf) {
        is_ahead(shape, @path, link, shape.prefix(leaf)) == (old self).has_ahead(shape.prefix(leaf))
      }
    }

    decreases (if link == no_link { @path.size + 1 } else { 0 }, shape.steps_left(link))

    if link.is_node() {
      proof every_node_fits_its_size(@tree.trunk.nodes, link)
      @path.push(Step { node: link, gap: 0 })
      @tree.prefetch_children(link)
    }

    // Entering a node passes no key, and nor does either move below.
    prove every leaf: Link {
      if shape.has_leaf(leaf) {
        is_ahead(shape, @path, no_link, shape.prefix(leaf))
          == (old self).has_ahead(shape.prefix(leaf))
      }
    }

    edit step = try @path.last()
    found = @tree.trunk.nodes.branch_after(step.node, step.gap)
    proof next_branch_skips_nothing(shape, step.node, step.gap, found)
    if found is some(branch) {
      step.gap = Int(branch.byte) + 1
      link = branch.child
    } else {
      spec finished = step.node
      @path.pop()

      // The walk is now just past the node that it has left.
      prove is_trail(shape, @path, finished)
      proof trail_is_past_its_end(shape, @path, finished)
      link = no_link
    }
  }

  proof trail_is_past_its_end(shape, @path, link)
  proof leaf_is_its_own_cut(shape, link)
  link
}

// Asks for all of a node's children from memory at once, so that a walk doesn't wait for each in
// turn.
fn Tree.prefetch_children(self, node: Link) {
  proved require @trunk.nodes.view(node) is not none

  claim never panics
  claim terminates

  for child in @trunk.nodes.unordered_children(node) {
    if child.target() is :leaf {
      @leaves.prefetch(child.index())
    } else {
      @trunk.nodes.prefetch(child)
    }
  }
}
