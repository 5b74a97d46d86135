// A tree without its leaves: the nodes, and the links that lead from the root to each leaf. It
// holds no values, so its proofs are the same for every type of value.
//
// A node only records the position that it branches on, and not the bytes that it skips. So a
// search finds the one leaf that could match, and that leaf's whole key has to settle whether it
// does.
import ./children { child_count }
import ./link { Branch, Link, no_link }
import ./nodes { Nodes, every_node_fits_its_size, is_replaced }
import ./prefixes { agree }
import ./shape { Shape }

pub type Trunk {
  pub readonly root: Link,
  pub readonly nodes: Nodes,
  pub readonly shape: ProofOnly<Shape>,
}
  claim @shape.is_valid() and @root == @shape.root
  claim every link: Link { @nodes.view(link) == @shape.view(link) }

// A link, and the node that holds it. The root's parent is no_link.
data Position { parent: Link, link: Link }

// The last three links that a search reached.
pub data Ending { grandparent: Link, parent: Link, link: Link }

pub fn Trunk.new() -> Trunk {
  claim every link: Link { not result.shape.has(link) }

  Trunk { root: no_link, nodes: Nodes(), shape: proof_only(Shape.empty()) }
}

// Follows a key to the only leaf that could have it, or to no_link.
pub inline fn Trunk.search(self, key: [u8]) -> Ending {
  claim result.link == no_link or @shape.has_leaf(result.link)
  claim if @shape.leaf_for(key) is some(leaf) {
    result.link == leaf and @shape.is_path(result.grandparent, result.parent, leaf, key)
  }

  claim never panics
  claim terminates

  var grandparent = no_link, parent = no_link, link = @root
  while link.is_node() {
    invariant @shape.may_lead_to(link, key)
    invariant if @shape.leaf_for(key) is not none { @shape.is_path(grandparent, parent, link, key) }
    decreases @shape.steps_left(link)

    proof @shape.search_goes_on(link, key)
    (grandparent, parent, link) = (parent, link, @nodes.follow(link, key))
  }

  Ending { grandparent, parent, link }
}

// Returns a leaf whose key starts with as much of this one as any does.
internal fn Trunk.nearest_leaf(self, key: [u8]) -> Link {
  proved require @root != no_link

  claim @shape.is_nearest(result, key)
  claim never panics
  claim terminates

  var link = @root
  while link.is_node() {
    invariant @shape.leads_to_nearest(link, key)
    decreases @shape.steps_left(link)

    child = @nodes.follow(link, key)
    link = if child != no_link { child } else { @nodes.any_child(link) }
  }

  link
}

internal fn Trunk.add_first(edit self, key: [u8], leaf: Link) {
  proved require @root == no_link and leaf.target() is :leaf

  claim @shape.has_one_more_leaf(old @shape, leaf, key)

  @root = leaf
  @shape = proof_only(@shape.with_leaf(no_link, key, leaf))
}

// Adds the leaf of a key that first differs from the nearest leaf's at `depth`, where that one has
// `other_byte`.
internal fn Trunk.add(
  edit self,
  key: [u8],
  leaf: Link,
  depth: Size,
  other_byte: u8,
  nearest: ProofOnly<Link>,
) {
  spec other_key = (old @shape).prefix(nearest)

  proved require @shape.is_new_leaf(leaf) and @shape.is_nearest(nearest, key)
  proved require agree(key, other_key, depth) and other_key.get(depth) == other_byte
  proved require key.get(depth) is some(byte) and byte != other_byte

  claim @shape.has_one_more_leaf(old @shape, leaf, key)
  claim never panics
  claim terminates

  position = @descend(key, depth, nearest)
  if position.link.is_node() and @nodes.depth(position.link) == depth {
    @add_to_node(position, key, depth, leaf)
  } else {
    @add_beside(position, key, depth, leaf, other_byte)
  }
}

// Follows a key past every node that branches before `depth`. The nearest leaf has to start with
// the same `depth` bytes.
fn Trunk.descend(self, key: [u8], depth: Size, nearest: ProofOnly<Link>) -> Position {
  proved require @shape.has_leaf(nearest) and agree(key, @shape.prefix(nearest), depth)

  claim @shape.is_on_path(result.parent, key) and result.link == @shape.follow(result.parent, key)
  claim @shape.matched(result.parent) <= depth <= @shape.depth(result.link)
  claim @shape.is_under(nearest, result.link)
  claim never panics
  claim terminates

  var parent = no_link, link = @root
  while link.is_node() and @nodes.depth(link) < depth {
    invariant @shape.is_on_path(parent, key) and link == @shape.follow(parent, key)
    invariant @shape.matched(parent) <= depth and @shape.is_under(nearest, link)
    decreases @shape.steps_left(link)

    proof @shape.following_misses_nothing(link, key)
    (parent, link) = (link, @nodes.follow(link, key))
  }

  Position { parent, link }
}

// Gives a new leaf to the node that branches where its key leaves the tree.
fn Trunk.add_to_node(edit self, position: Position, key: [u8], depth: Size, leaf: Link) {
  proved require @shape.is_new_leaf(leaf)
  proved require @shape.leaves_at(position.parent, position.link, key, depth)
  proved require position.link.is_node() and @shape.depth(position.link) == depth

  claim @shape.has_one_more_leaf(old @shape, leaf, key)
  claim never panics
  claim terminates

  Position { parent, link } = position
  proof @shape.following_misses_nothing(parent, key)
  proof @shape.following_misses_nothing(link, key)
  proof @shape.adding_a_leaf(link, key, leaf)
  grown = @nodes.add(link, Branch { byte: key[depth], child: leaf })
  @shape = proof_only(@shape.with_leaf(link, key, leaf))
  prove @shape.has_one_more_leaf(old @shape, leaf, key)
  prove parent != link and @shape.is_on_path(parent, key) and @shape.follow(parent, key) == link
  prove @nodes.view(grown) == @shape.view(link)
  prove every other: Link {
    other == link or other == grown or @nodes.view(other) == @shape.view(other)
  }

  if grown != link {
    prove grown.is_node() and not @shape.has(grown)
    proof @shape.moving_a_node(parent, key, grown)
    relink(edit @root, edit @nodes, parent, key, grown)
    @shape = proof_only(@shape.moved(parent, key, grown))
  }
}

// Makes a node for a new leaf whose key leaves the tree partway along a skipped stretch. What was
// there has `other_byte` at that depth.
fn Trunk.add_beside(
  edit self,
  position: Position,
  key: [u8],
  depth: Size,
  leaf: Link,
  other_byte: u8,
) {
  proved require @shape.is_new_leaf(leaf)
  proved require @shape.leaves_at(position.parent, position.link, key, depth)
  proved require @shape.prefix(position.link).get(depth) == other_byte

  claim @shape.has_one_more_leaf(old @shape, leaf, key)
  claim never panics
  claim terminates

  Position { parent, link } = position
  branch = Branch { byte: key[depth], child: leaf }
  sibling = Branch { byte: other_byte, child: link }
  node = @nodes.build(
    depth,
    if branch.byte < sibling.byte { [branch, sibling] } else { [sibling, branch] },
  )

  spec split = @shape.split(parent, key, node, depth)
  proof @shape.adding_a_node(parent, key, node, depth)
  proof split.adding_a_leaf(node, key, leaf)
  prove @nodes.view(node) == split.with_leaf(node, key, leaf).view(node)
  relink(edit @root, edit @nodes, parent, key, node)
  @shape = proof_only(split.with_leaf(node, key, leaf))
}

// Takes the key's leaf from its parent, which may then shrink, or give way to its last child.
internal fn Trunk.remove(edit self, key: [u8], ending: Ending) {
  proved require @shape.is_path(ending.grandparent, ending.parent, ending.link, key)
  proved require @shape.has_leaf(ending.link) and @shape.prefix(ending.link) == key

  claim (old @shape).has_one_more_leaf(@shape, ending.link, key)
  claim never panics
  claim terminates

  Ending { grandparent, parent, .. } = ending
  proof @shape.removing_a_leaf(parent, key)
  @shape = proof_only(@shape.bypassed(parent, key, no_link))
  prove (old @shape).has_one_more_leaf(@shape, ending.link, key)
  if parent == no_link {
    @root = no_link
    return
  }

  // Nodes don't store what they skip, so one that's replaced by its last child leaves nothing to
  // merge.
  remaining = @nodes.remove(parent, key[@nodes.depth(parent)])
  prove grandparent != parent
    and @shape.is_on_path(grandparent, key)
    and @shape.follow(grandparent, key) == parent
  if remaining == parent { return }

  spec is_gone = child_count((old @shape).children(parent)) <= 2
  proof if is_gone {
    @shape.removing_a_node(grandparent, key, remaining)
  } else {
    @shape.moving_a_node(grandparent, key, remaining)
  }

  relink(edit @root, edit @nodes, grandparent, key, remaining)
  @shape = proof_only(
    if is_gone {
      @shape.bypassed(grandparent, key, remaining)
    } else {
      @shape.moved(grandparent, key, remaining)
    }
  )
}

// Replaces the link that the key follows from this parent.
fn relink(edit root: Link, edit nodes: Nodes, parent: Link, key: [u8], child: Link) {
  proved require child != no_link
  proved require parent == no_link
    or (nodes.view(parent) is some(view)
      and key.get(view.depth) is some(byte)
      and view.children[byte] != no_link)

  claim if (old nodes).view(parent) is some(view) {
    root == old root
      and is_replaced(old nodes, nodes, parent, parent, view.with_child(key[view.depth], child))
  } else {
    root == child and nodes == old nodes
  }

  claim never panics
  claim terminates

  if parent == no_link {
    root = child
  } else {
    nodes.replace(parent, Branch { byte: key[nodes.depth(parent)], child })
  }
}

// No node is left behind: each has some key below it.
pub proof fn Trunk.has_a_leaf_below(self, top: Link) {
  require @shape.has(top)
  decreases @shape.steps_left(top)

  claim any leaf: Link { @shape.has_leaf(leaf) and @shape.is_under(leaf, top) }

  every_node_fits_its_size(@nodes, top)
  if @shape.children(top).find_where(child => child != no_link) is some(byte) {
    @has_a_leaf_below(@shape.child(top, u8(byte)))
  }
}
