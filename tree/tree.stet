// An adaptive radix tree, from byte strings to values. No key may be the start of another, which
// holds for the encoded keys of one map.
//
// A node only records the position that it branches on, and not the bytes that it skips. So a walk
// down the tree finds the one leaf that could match, and that leaf's whole key settles whether it
// does. Nothing here recurses, so a tree can be of any depth.
part contents, walk, walk_order

import ./children { child_count, is_first_after }
import ./link { Branch, Gap, Link, no_link }
import ./nodes { NodeCounts, Nodes, every_node_fits_its_size, is_replaced }
import ./pool { Pool }
import ./prefixes { agree, alike_sort_together, begins, first_difference_decides }
import ./shape { Shape }
import ./stored_key { StoredKey }

pub type Tree<V: Owned> {
  root: Link,
  nodes: Nodes,
  leaves: Pool<Leaf<V>?>,
  shape: ProofOnly<Shape>,
}

type Leaf<V: Owned> { key: StoredKey, value: V }

// A link, and the node that holds it. The root's parent is no_link.
data Position { parent: Link, link: Link }

pub fn Tree.new() -> Tree<V> {
  claim result.is_valid() and result.size() == 0
  claim every key: List<u8> { result.value_of(key) is none }

  Tree { root: no_link, nodes: Nodes(), leaves: Pool(), shape: proof_only(Shape.empty()) }
}

pub fn Tree.size(self) -> Size { @leaves.size() }

pub fn Tree.node_counts(self) -> NodeCounts { @nodes.counts() }

pub fn Tree.get(self, key: [u8]) -> edit V? {
  link = try @find(key)
  @leaf(link).value
}

// Returns the value that the key had before, if it had one.
pub fn Tree.put(edit self, key: [u8], take value: V) -> V? {
  proved require @is_valid() and @stays_apart(key)

  claim @is_valid()
  claim identical(result, (old self).value_of(key)) and identical(@value_of(key), some(value))
  claim @keeps_others(old self, key)
  claim @size() == (old self).size() + if result is none { 1 } else { 0 }
  claim never panics
  claim terminates

  spec before = self
  proof @shape.keys_have_one_leaf()

  if @root == no_link {
    @root = @add_leaf(key, value)
    proof @shape.adding_a_leaf(no_link, key, @root)
    @shape = proof_only(@shape.with_leaf(no_link, key, @root))
    proof @shape.keys_have_one_leaf()
    return none
  }

  nearest = @nearest_leaf(key)
  edit other = @leaf(nearest)
  other_key = other.key.bytes()
  if other_key == key { return replace(edit other.value, value) }

  // The new key leaves the tree at the first byte where it differs from the nearest one.
  depth = key.common_prefix(other_key).size
  if depth == min(key.size, other_key.size) { panic("one key is the start of another") }
  other_byte = other_key[depth]

  leaf = @add_leaf(key, value)
  position = @descend(key, depth, proof_only(nearest))
  if position.link.is_node() and @nodes.depth(position.link) == depth {
    @add_to_node(position, key, depth, leaf)
  } else {
    @add_beside(position, key, depth, leaf, other_byte)
  }

  proof @shape.keys_have_one_leaf()
  none
}

// Gives a new leaf to the node that branches where its key leaves the tree.
fn Tree.add_to_node(edit self, position: Position, key: [u8], depth: Size, leaf: Link) {
  proved require has_shape(@root, @nodes, @shape) and @shape.is_new_leaf(leaf)
  proved require @shape.leaves_at(position.parent, position.link, key, depth)
  proved require position.link.is_node() and @shape.depth(position.link) == depth

  claim has_shape(@root, @nodes, @shape) and identical(@leaves, old @leaves)
  claim @shape.has_one_more_leaf(old @shape, leaf, key)
  claim never panics
  claim terminates

  Position { parent, link } = position
  proof @shape.following_misses_nothing(parent, key)
  proof @shape.following_misses_nothing(link, key)
  proof @shape.adding_a_leaf(link, key, leaf)
  grown = @nodes.add(link, Branch { byte: key[depth], child: leaf })
  @shape = proof_only(@shape.with_leaf(link, key, leaf))
  prove @shape.has_one_more_leaf(old @shape, leaf, key)
  prove parent != link and @shape.is_on_path(parent, key) and @shape.follow(parent, key) == link
  prove @nodes.view(grown) == @shape.view(link)
  prove every other: Link {
    other == link or other == grown or @nodes.view(other) == @shape.view(other)
  }

  if grown != link {
    prove grown.is_node() and not @shape.has(grown)
    proof @shape.moving_a_node(parent, key, grown)
    @relink(parent, key, grown)
    @shape = proof_only(@shape.moved(parent, key, grown))
  }
}

// Makes a node for a new leaf whose key leaves the tree partway along a skipped stretch. What was
// there has `other_byte` at that depth.
fn Tree.add_beside(
  edit self,
  position: Position,
  key: [u8],
  depth: Size,
  leaf: Link,
  other_byte: u8,
) {
  proved require has_shape(@root, @nodes, @shape) and @shape.is_new_leaf(leaf)
  proved require @shape.leaves_at(position.parent, position.link, key, depth)
  proved require @shape.prefix(position.link).get(depth) == other_byte

  claim has_shape(@root, @nodes, @shape) and identical(@leaves, old @leaves)
  claim @shape.has_one_more_leaf(old @shape, leaf, key)
  claim never panics
  claim terminates

  Position { parent, link } = position
  branch = Branch { byte: key[depth], child: leaf }
  sibling = Branch { byte: other_byte, child: link }
  node = @nodes.build(
    depth,
    if branch.byte < sibling.byte { [branch, sibling] } else { [sibling, branch] },
  )

  spec split = @shape.split(parent, key, node, depth)
  proof @shape.adding_a_node(parent, key, node, depth)
  proof split.adding_a_leaf(node, key, leaf)
  prove @nodes.view(node) == split.with_leaf(node, key, leaf).view(node)
  @relink(parent, key, node)
  @shape = proof_only(split.with_leaf(node, key, leaf))
}

// Returns the key's value, if it had one.
pub fn Tree.remove(edit self, key: [u8]) -> V? {
  proved require @is_valid()

  claim @is_valid()
  claim identical(result, (old self).value_of(key)) and @value_of(key) is none
  claim @keeps_others(old self, key)
  claim @size() == (old self).size() - if result is none { 0 } else { 1 }
  claim never panics
  claim terminates

  proof @shape.keys_have_one_leaf()

  var grandparent = no_link, parent = no_link, link = @root
  while link.is_node() {
    invariant @shape.may_lead_to(link, key)
    invariant if @shape.leaf_for(key) is not none { @shape.is_path(grandparent, parent, link, key) }
    decreases @shape.steps_left(link)

    proof @shape.search_goes_on(link, key)
    (grandparent, parent, link) = (parent, link, @nodes.follow(link, key))
  }

  if not @is_leaf_for(link, key) { return none }

  @unlink(grandparent, parent, key)
  proof @shape.keys_have_one_leaf()
  @remove_leaf(link)
}

// Takes the key's leaf from its parent, which may then shrink, or give way to its last child.
fn Tree.unlink(edit self, grandparent: Link, parent: Link, key: [u8]) {
  spec leaf = (old @shape).follow(parent, key)

  proved require has_shape(@root, @nodes, @shape)
  proved require @shape.is_path(grandparent, parent, leaf, key)
    and @shape.has_leaf(leaf)
    and @shape.prefix(leaf) == key

  claim has_shape(@root, @nodes, @shape) and identical(@leaves, old @leaves)
  claim (old @shape).has_one_more_leaf(@shape, leaf, key)
  claim never panics
  claim terminates

  proof @shape.removing_a_leaf(parent, key)
  @shape = proof_only(@shape.bypassed(parent, key, no_link))
  prove (old @shape).has_one_more_leaf(@shape, leaf, key)
  if parent == no_link {
    @root = no_link
    return
  }

  // Nodes don't store what they skip, so one that's replaced by its last child leaves nothing to
  // merge.
  remaining = @nodes.remove(parent, key[@nodes.depth(parent)])
  prove grandparent != parent
    and @shape.is_on_path(grandparent, key)
    and @shape.follow(grandparent, key) == parent
  if remaining == parent { return }

  spec is_gone = child_count((old @shape).children(parent)) <= 2
  proof if is_gone {
    @shape.removing_a_node(grandparent, key, remaining)
  } else {
    @shape.moving_a_node(grandparent, key, remaining)
  }

  @relink(grandparent, key, remaining)
  @shape = proof_only(
    if is_gone {
      @shape.bypassed(grandparent, key, remaining)
    } else {
      @shape.moved(grandparent, key, remaining)
    }
  )
}

fn Tree.leaf(self, link: Link) -> edit Leaf<V> {
  @leaves.at(link.index()) else panic("a link leads to a leaf that was removed")
}

fn Tree.add_leaf(edit self, key: [u8], take value: V) -> Link {
  Link(:leaf, @leaves.add(Leaf { key: StoredKey(key), value }))
}

fn Tree.remove_leaf(edit self, link: Link) -> V {
  proved require @leaves.get(link.index()) is not none

  leaf = @leaves.at(link.index()).take() else panic("a leaf is only removed once")
  @leaves.release(link.index())
  leaf.value
}

fn Tree.is_leaf_for(self, link: Link, key: [u8]) -> Bool {
  link.target() is :leaf and @leaf(link).key.bytes() == key
}

// Returns the leaf that has this key.
fn Tree.find(self, key: [u8]) -> Link? {
  proved require @is_valid()

  claim result == @shape.leaf_for(key)
  claim never panics
  claim terminates

  var link = @root
  while link.is_node() {
    invariant @shape.may_lead_to(link, key)
    decreases @shape.steps_left(link)

    proof @shape.search_goes_on(link, key)
    link = @nodes.follow(link, key)
  }

  if @is_leaf_for(link, key) { link } else { none }
}

// Returns a leaf whose key starts with as much of this one as any does.
fn Tree.nearest_leaf(self, key: [u8]) -> Link {
  proved require @is_valid() and @root != no_link

  claim @shape.is_nearest(result, key)
  claim never panics
  claim terminates

  var link = @root
  while link.is_node() {
    invariant @shape.leads_to_nearest(link, key)
    decreases @shape.steps_left(link)

    child = @nodes.follow(link, key)
    link = if child != no_link { child } else { @nodes.any_child(link) }
  }

  link
}

// Follows a key past every node that branches before `depth`. The nearest leaf has to start with
// the same `depth` bytes.
fn Tree.descend(self, key: [u8], depth: Size, nearest: ProofOnly<Link>) -> Position {
  proved require has_shape(@root, @nodes, @shape)
  proved require @shape.has_leaf(nearest) and agree(key, @shape.prefix(nearest), depth)

  claim @shape.is_on_path(result.parent, key) and result.link == @shape.follow(result.parent, key)
  claim @shape.matched(result.parent) <= depth <= @shape.depth(result.link)
  claim @shape.is_under(nearest, result.link)
  claim never panics
  claim terminates

  var parent = no_link, link = @root
  while link.is_node() and @nodes.depth(link) < depth {
    invariant @shape.is_on_path(parent, key) and link == @shape.follow(parent, key)
    invariant @shape.matched(parent) <= depth and @shape.is_under(nearest, link)
    decreases @shape.steps_left(link)

    proof @shape.following_misses_nothing(link, key)
    (parent, link) = (link, @nodes.follow(link, key))
  }

  Position { parent, link }
}

// Replaces the link that the key follows from this parent.
fn Tree.relink(edit self, parent: Link, key: [u8], child: Link) {
  proved require parent == no_link
    or (@nodes.view(parent) is some(view)
      and key.get(view.depth) is some(byte)
      and view.children[byte] != no_link)
  proved require child != no_link

  claim identical(@leaves, old @leaves) and identical(@shape, old @shape)
  claim if (old @nodes).view(parent) is some(view) {
    @root == old @root
      and is_replaced(old @nodes, @nodes, parent, parent, view.with_child(key[view.depth], child))
  } else {
    @root == child and @nodes == old @nodes
  }

  claim never panics
  claim terminates

  if parent == no_link {
    @root = child
  } else {
    @nodes.replace(parent, Branch { byte: key[@nodes.depth(parent)], child })
  }
}
