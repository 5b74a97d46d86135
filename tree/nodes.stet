// All of a tree's nodes. This is where a node changes size as it gains and loses children.
import ./link { Branch, Gap, Link, no_link }
import ./node { Node16, Node256, Node4, Node48 }
import ./pool { Pool }

pub type Nodes {
  node4: Pool<Node4> = Pool(),
  node16: Pool<Node16> = Pool(),
  node48: Pool<Node48> = Pool(),
  node256: Pool<Node256> = Pool(),
}

// How many nodes there are of each size.
pub data NodeCounts { node4: Int = 0, node16: Int = 0, node48: Int = 0, node256: Int = 0 }

pub fn Nodes.new() -> Nodes { Nodes {} }

pub fn Nodes.counts(self) -> NodeCounts {
  NodeCounts {
    node4: @node4.size(),
    node16: @node16.size(),
    node48: @node48.size(),
    node256: @node256.size(),
  }
}

pub inline fn Nodes.depth(self, node: Link) -> Size {
  match node.target() {
    :node4 => @node4.at(node.index()).depth
    :node16 => @node16.at(node.index()).depth
    :node48 => @node48.at(node.index()).depth
    :node256 => @node256.at(node.index()).depth
    :nothing | :leaf => not_a_node()
  }
}

// Returns no_link if the byte has no child.
pub inline fn Nodes.child(self, node: Link, byte: u8) -> Link {
  match node.target() {
    :node4 => @node4.at(node.index()).child(byte)
    :node16 => @node16.at(node.index()).child(byte)
    :node48 => @node48.at(node.index()).child(byte)
    :node256 => @node256.at(node.index()).child(byte)
    :nothing | :leaf => not_a_node()
  }
}

// Returns the child that a key leads to, or no_link if there's none or the key is too short.
pub inline fn Nodes.follow(self, node: Link, key: [u8]) -> Link {
  if key.get(@depth(node)) is some(byte) { @child(node, byte) } else { no_link }
}

pub fn Nodes.any_child(self, node: Link) -> Link {
  (@branch_after(node, 0) else panic("a node is never empty")).child
}

// Returns the branch with the lowest byte after the gap.
pub fn Nodes.branch_after(self, node: Link, gap: Gap) -> Branch? {
  match node.target() {
    :node4 => @node4.at(node.index()).branch_after(gap)
    :node16 => @node16.at(node.index()).branch_after(gap)
    :node48 => @node48.at(node.index()).branch_after(gap)
    :node256 => @node256.at(node.index()).branch_after(gap)
    :nothing | :leaf => not_a_node()
  }
}

// Returns a node's branches in ascending order.
pub fn Nodes.branches(self, node: Link) -> List<Branch> {
  var branches = List<Branch>(), gap = 0
  while @branch_after(node, gap) is some(branch) {
    branches.push(branch)
    gap = Int(branch.byte) + 1
  }

  branches
}

// Returns a node's children in no particular order, perhaps with no_link among them.
pub fn Nodes.unordered_children(self, node: Link) -> [Link] {
  match node.target() {
    :node4 => @node4.at(node.index()).unordered_children()
    :node16 => @node16.at(node.index()).unordered_children()
    :node48 => @node48.at(node.index()).unordered_children()
    :node256 => @node256.at(node.index()).unordered_children()
    :nothing | :leaf => not_a_node()
  }
}

pub fn Nodes.prefetch(self, link: Link) {
  match link.target() {
    :node4 => @node4.prefetch(link.index())
    :node16 => @node16.prefetch(link.index())
    :node48 => @node48.prefetch(link.index())
    :node256 => @node256.prefetch(link.index())
    :nothing | :leaf => {}
  }
}

// Returns a link to the smallest node that holds these branches, which are in ascending order. One
// branch needs no node, so it gives that branch's child.
pub fn Nodes.build(edit self, depth: Size, branches: [Branch]) -> Link {
  match branches.size {
    1 => branches[0].child
    2..=4 => Link(:node4, @node4.add(Node4.of(depth, branches)))
    5..=16 => Link(:node16, @node16.add(Node16.of(depth, branches)))
    17..=48 => Link(:node48, @node48.add(Node48.of(depth, branches)))
    49..=256 => Link(:node256, @node256.add(Node256.of(depth, branches)))
    else => panic("a node has from 1 to 256 branches")
  }
}

// Gives a byte that already has a child another one.
pub fn Nodes.replace(edit self, node: Link, branch: Branch) {
  match node.target() {
    :node4 => @node4.at(node.index()).replace(branch)
    :node16 => @node16.at(node.index()).replace(branch)
    :node48 => @node48.at(node.index()).replace(branch)
    :node256 => @node256.at(node.index()).replace(branch)
    :nothing | :leaf => not_a_node()
  }
}

// Adds a branch whose byte has no child yet. Returns the link that the node's parent should now
// hold, which is a new one if the node had to grow.
pub fn Nodes.add(edit self, node: Link, branch: Branch) -> Link {
  did_fit = match node.target() {
    :node4 => @node4.at(node.index()).add(branch)
    :node16 => @node16.at(node.index()).add(branch)
    :node48 => @node48.at(node.index()).add(branch)
    :node256 => @node256.at(node.index()).add(branch)
    :nothing | :leaf => not_a_node()
  }

  if did_fit { return node }

  var branches = @branches(node)
  branches.insert(branches.partition_point(other => other.byte < branch.byte), branch)
  @rebuild(node, branches)
}

// Removes a byte's child. Returns the link that the node's parent should now hold, which is a new
// one if the node had to shrink, or its last child if only one is left.
pub fn Nodes.remove(edit self, node: Link, byte: u8) -> Link {
  has_enough = match node.target() {
    :node4 => @node4.at(node.index()).remove(byte)
    :node16 => @node16.at(node.index()).remove(byte)
    :node48 => @node48.at(node.index()).remove(byte)
    :node256 => @node256.at(node.index()).remove(byte)
    :nothing | :leaf => not_a_node()
  }

  if has_enough { return node }

  var branches = @branches(node)
  branches.retain(branch => branch.byte != byte)
  @rebuild(node, branches)
}

fn Nodes.rebuild(edit self, node: Link, branches: [Branch]) -> Link {
  depth = @depth(node)
  match node.target() {
    :node4 => @node4.release(node.index())
    :node16 => @node16.release(node.index())
    :node48 => @node48.release(node.index())
    :node256 => @node256.release(node.index())
    :nothing | :leaf => not_a_node()
  }

  @build(depth, branches)
}

fn not_a_node() -> never { panic("the link doesn't lead to a node") }
