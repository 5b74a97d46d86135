// An adaptive radix tree, from byte strings to values. No key may be the start of another, which
// holds for the encoded keys of one map.
//
// A node only records the position that it branches on, and not the bytes that it skips. So a walk
// down the tree finds the one leaf that could match, and that leaf's whole key settles whether it
// does. Nothing here recurses, so a tree can be of any depth.
part walk, contents

import ./link { Branch, Gap, Link, no_link }
import ./nodes { NodeCounts, Nodes }
import ./pool { Pool }
import ./shape { Shape }
import ./stored_key { StoredKey }

pub type Tree<V: Owned> {
  root: Link,
  nodes: Nodes,
  leaves: Pool<Leaf<V>?>,
  shape: ProofOnly<Shape>,
}

type Leaf<V: Owned> { key: StoredKey, value: V }

// A link, and the node that holds it. The root's parent is no_link.
data Position { parent: Link, link: Link }

pub fn Tree.new() -> Tree<V> {
  claim result.is_valid() and result.size() == 0
  claim every key: List<u8> { result.value_of(key) is none }

  Tree { root: no_link, nodes: Nodes(), leaves: Pool(), shape: proof_only(Shape.empty()) }
}

pub fn Tree.size(self) -> Size { @leaves.size() }

pub fn Tree.node_counts(self) -> NodeCounts { @nodes.counts() }

pub fn Tree.get(self, key: [u8]) -> edit V? {
  link = try @find(key)
  @leaf(link).value
}

// Returns the value that the key had before, if it had one.
pub fn Tree.put(edit self, key: [u8], take value: V) -> V? {
  if @root == no_link {
    @root = @add_leaf(key, value)
    return none
  }

  nearest = @nearest_leaf(key)
  edit other = @leaf(nearest)
  other_key = other.key.bytes()
  if other_key == key { return replace(edit other.value, value) }

  // The new key leaves the tree at the first byte where it differs from the nearest one.
  depth = key.common_prefix(other_key).size
  if depth == min(key.size, other_key.size) { panic("one key is the start of another") }
  other_byte = other_key[depth]

  branch = Branch { byte: key[depth], child: @add_leaf(key, value) }
  Position { parent, link } = @descend(key, depth)
  joined = if link.is_node() and @nodes.depth(link) == depth {
    @nodes.add(link, branch)
  } else {
    sibling = Branch { byte: other_byte, child: link }
    @nodes.build(
      depth,
      if branch.byte < sibling.byte { [branch, sibling] } else { [sibling, branch] },
    )
  }

  if joined != link { @relink(parent, key, joined) }
  none
}

// Returns the key's value, if it had one.
pub fn Tree.remove(edit self, key: [u8]) -> V? {
  var grandparent = no_link, parent = no_link, link = @root
  while link.is_node() {
    (grandparent, parent, link) = (parent, link, @nodes.follow(link, key))
  }

  if not @is_leaf_for(link, key) { return none }

  if parent == no_link {
    @root = no_link
  } else {
    // Nodes don't store what they skip, so one that's replaced by its last child leaves nothing
    // to merge.
    remaining = @nodes.remove(parent, key[@nodes.depth(parent)])
    if remaining != parent { @relink(grandparent, key, remaining) }
  }

  @remove_leaf(link)
}

fn Tree.leaf(self, link: Link) -> edit Leaf<V> {
  @leaves.at(link.index()) else panic("a link leads to a leaf that was removed")
}

fn Tree.add_leaf(edit self, key: [u8], take value: V) -> Link {
  Link(:leaf, @leaves.add(Leaf { key: StoredKey(key), value }))
}

fn Tree.remove_leaf(edit self, link: Link) -> V {
  leaf = @leaves.at(link.index()).take() else panic("a leaf is only removed once")
  @leaves.release(link.index())
  leaf.value
}

fn Tree.is_leaf_for(self, link: Link, key: [u8]) -> Bool {
  link.target() is :leaf and @leaf(link).key.bytes() == key
}

// Returns the leaf that has this key.
fn Tree.find(self, key: [u8]) -> Link? {
  proved require @is_valid()

  claim result == @shape.leaf_for(key)
  claim never panics
  claim terminates

  var link = @root
  while link.is_node() {
    invariant @shape.may_lead_to(link, key)
    decreases @shape.steps_left(link)

    proof @shape.search_goes_on(link, key)
    link = @nodes.follow(link, key)
  }

  if @is_leaf_for(link, key) { link } else { none }
}

// Returns a leaf whose key starts with as much of this one as any does.
fn Tree.nearest_leaf(self, key: [u8]) -> Link {
  proved require @is_valid() and @root != no_link

  claim @shape.is_nearest(result, key)
  claim never panics
  claim terminates

  var link = @root
  while link.is_node() {
    invariant @shape.leads_to_nearest(link, key)
    decreases @shape.steps_left(link)

    child = @nodes.follow(link, key)
    link = if child != no_link { child } else { @nodes.any_child(link) }
  }

  link
}

// Follows a key past every node that branches before `depth`. Some key in the tree has to start
// with the same `depth` bytes.
fn Tree.descend(self, key: [u8], depth: Int) -> Position {
  var parent = no_link, link = @root
  while link.is_node() and @nodes.depth(link) < depth {
    (parent, link) = (link, @nodes.follow(link, key))
  }

  Position { parent, link }
}

// Replaces the link that the key follows from this parent.
fn Tree.relink(edit self, parent: Link, key: [u8], child: Link) {
  if parent == no_link {
    @root = child
  } else {
    @nodes.replace(parent, Branch { byte: key[@nodes.depth(parent)], child })
  }
}
