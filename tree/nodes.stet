// All of a tree's nodes. This is where a node changes size as it gains and loses children.
import ./children {
  View, are_branches_of, child_count, is_ascending, is_first_after, is_last_before, is_only_child,
  one_branch_for_each_child, branches_decide_children,
}
import ./link { Branch, Gap, Link, Target, no_link }
import ./node { Node16, Node256, Node4, Node48 }
import ./pool { Pool }

pub type Nodes {
  node4: Pool<Node4> = Pool(),
  node16: Pool<Node16> = Pool(),
  node48: Pool<Node48> = Pool(),
  node256: Pool<Node256> = Pool(),
}

// How many nodes there are of each size.
pub data NodeCounts { node4: Int = 0, node16: Int = 0, node48: Int = 0, node256: Int = 0 }

// Whether these are the numbers of links that lead to each size of node.
internal spec fn NodeCounts.are_of(self, links: [Link]) -> Bool {
  @node4 == links.count(link => link.target() == :node4)
    and @node16 == links.count(link => link.target() == :node16)
    and @node48 == links.count(link => link.target() == :node48)
    and @node256 == links.count(link => link.target() == :node256)
}

// The rule on sizes, from README.md's table of nodes and not from the code's constants.
pub spec fn fits(target: Target, count: Int) -> Bool {
  match target {
    :node4 => 2 <= count <= 4
    :node16 => 4 <= count <= 16
    :node48 => 13 <= count <= 48
    :node256 => 37 <= count <= 256
    :nothing | :leaf => false
  }
}

// The node that a link leads to, if there is one.
pub spec fn Nodes.view(self, link: Link) -> View? {
  opaque

  claim if result is some(view) { link.is_node() and view.children.size == 256 }

  match link.target() {
    :node4 =>
      @node4.get(link.index()).map(node => View { depth: node.depth, children: node.by_byte() })
    :node16 =>
      @node16.get(link.index()).map(node => View { depth: node.depth, children: node.by_byte() })
    :node48 =>
      @node48.get(link.index()).map(node => View { depth: node.depth, children: node.by_byte() })
    :node256 =>
      @node256.get(link.index()).map(node => View { depth: node.depth, children: node.by_byte() })
    :nothing | :leaf => none
  }
}

// Whether the only change is that one node, if any, has given way to another, or to itself.
pub spec fn is_replaced(before: Nodes, after: Nodes, gone: Link, node: Link, view: View) -> Bool {
  after.view(node) == some(view)
    and (node == gone or (before.view(node) is none and after.view(gone) is none))
    and every other: Link {
      other == gone or other == node or after.view(other) == before.view(other)
    }
}

// Whether the only change is that this node has gone.
pub spec fn is_released(before: Nodes, after: Nodes, gone: Link) -> Bool {
  after.view(gone) is none
    and every other: Link { other == gone or after.view(other) == before.view(other) }
}

pub proof fn every_node_fits_its_size(nodes: Nodes, link: Link) {
  claim if nodes.view(link) is some(view) { fits(link.target(), child_count(view.children)) }

  counts_are_children(nodes, link)
}

proof fn counts_are_children(nodes: Nodes, link: Link) {
  claim if nodes.node4.get(link.index()) is some(node) { child_count(node.by_byte()) == node.count }
  claim if nodes.node16.get(link.index()) is some(node) {
    child_count(node.by_byte()) == node.count
  }

  if nodes.node4.get(link.index()) is some(node) { node.counts_its_children() }
  if nodes.node16.get(link.index()) is some(node) { node.counts_its_children() }
}

pub fn Nodes.new() -> Nodes {
  claim every link: Link { result.view(link) is none }

  Nodes {}
}

pub fn Nodes.counts(self) -> NodeCounts {
  claim if every link: Link { @view(link) is none } {
    result.node4 == 0 and result.node16 == 0 and result.node48 == 0 and result.node256 == 0
  }

  prove every index: Size {
    (@view(Link(:node4, index)) is none) == (@node4.get(index) is none)
      and (@view(Link(:node16, index)) is none) == (@node16.get(index) is none)
      and (@view(Link(:node48, index)) is none) == (@node48.get(index) is none)
      and (@view(Link(:node256, index)) is none) == (@node256.get(index) is none)
  }

  NodeCounts {
    node4: @node4.size(),
    node16: @node16.size(),
    node48: @node48.size(),
    node256: @node256.size(),
  }
}

pub proof fn Nodes.counts_every_node(self, links: [Link]) {
  require links.all_distinct(link => link)
  require every link: Link {
    (links.has(link) and link.is_node()) == (@view(link) is not none)
  }

  claim @counts().are_of(links)

  one_link_for_each_use(links, :node4, @node4.is_used)
  one_link_for_each_use(links, :node16, @node16.is_used)
  one_link_for_each_use(links, :node48, @node48.is_used)
  one_link_for_each_use(links, :node256, @node256.is_used)
}

proof fn one_link_for_each_use(links: [Link], target: Target, is_used: [Bool]) {
  require links.all_distinct(link => link), is_used.size <= 1 << 56
  require every link: Link {
    if link.target() == target {
      links.has(link) == (link.index() < is_used.size and is_used[link.index()])
    }
  }

  decreases links.size

  claim links.count(link => link.target() == target) == is_used.count(each => each)

  if links.last() is some(last) {
    rest = if last.target() == target { is_used.with_item_at(last.index(), false) } else { is_used }
    one_link_for_each_use(links[..links.size - 1], target, rest)
  } else {
    prove every index in 0..is_used.size { links.has(Link(target, index)) == is_used[index] }
  }
}

internal inline fn Nodes.depth(self, node: Link) -> Size {
  proved require @view(node) is not none

  claim @view(node) is some(view) and result == view.depth

  match node.target() {
    :node4 => @node4.at(node.index()).depth
    :node16 => @node16.at(node.index()).depth
    :node48 => @node48.at(node.index()).depth
    :node256 => @node256.at(node.index()).depth
    :nothing | :leaf => not_a_node()
  }
}

// Returns no_link if the byte has no child.
internal inline fn Nodes.child(self, node: Link, byte: u8) -> Link {
  proved require @view(node) is not none

  claim @view(node) is some(view) and result == view.children[byte]

  match node.target() {
    :node4 => @node4.at(node.index()).child(byte)
    :node16 => @node16.at(node.index()).child(byte)
    :node48 => @node48.at(node.index()).child(byte)
    :node256 => @node256.at(node.index()).child(byte)
    :nothing | :leaf => not_a_node()
  }
}

// Returns the child that a key leads to, or no_link if there's none or the key is too short.
internal inline fn Nodes.follow(self, node: Link, key: [u8]) -> Link {
  proved require @view(node) is not none

  claim @view(node) is some(view)
    and result == if key.get(view.depth) is some(byte) { view.children[byte] } else { no_link }

  if key.get(@depth(node)) is some(byte) { @child(node, byte) } else { no_link }
}

internal fn Nodes.any_child(self, node: Link) -> Link {
  proved require @view(node) is not none

  claim @view(node) is some(view) and result != no_link and view.children.has(result)
  claim never panics
  claim terminates

  (@branch_after(node, 0) else panic("a node is never empty")).child
}

// Returns the branch with the lowest byte after the gap.
internal fn Nodes.branch_after(self, node: Link, gap: Gap) -> Branch? {
  proved require @view(node) is not none

  claim @view(node) is some(view) and is_first_after(result, view.children, gap)

  match node.target() {
    :node4 => @node4.at(node.index()).branch_after(gap)
    :node16 => @node16.at(node.index()).branch_after(gap)
    :node48 => @node48.at(node.index()).branch_after(gap)
    :node256 => @node256.at(node.index()).branch_after(gap)
    :nothing | :leaf => not_a_node()
  }
}

// Returns the branch with the highest byte before the gap.
internal fn Nodes.branch_before(self, node: Link, gap: Gap) -> Branch? {
  proved require @view(node) is not none

  claim @view(node) is some(view) and is_last_before(result, view.children, gap)

  match node.target() {
    :node4 => @node4.at(node.index()).branch_before(gap)
    :node16 => @node16.at(node.index()).branch_before(gap)
    :node48 => @node48.at(node.index()).branch_before(gap)
    :node256 => @node256.at(node.index()).branch_before(gap)
    :nothing | :leaf => not_a_node()
  }
}

// Returns a node's branches in ascending order.
internal fn Nodes.branches(self, node: Link) -> List<Branch> {
  proved require @view(node) is not none

  claim @view(node) is some(view) and are_branches_of(result, view.children)
  claim never panics
  claim terminates

  var branches = List<Branch>(), gap = 0
  while @branch_after(node, gap) is some(branch) {
    invariant every listed in branches { listed.byte < gap }
    invariant if @view(node) is some(view) {
      (every listed in branches { view.children[listed.byte] == listed.child })
        and every byte in 0..gap {
          view.children[byte] == no_link or any listed in branches { listed.byte == byte }
        }
    }

    branches.push(branch)
    gap = Int(branch.byte) + 1
  }

  branches
}

// Returns a node's children in no particular order, perhaps with no_link among them.
pub fn Nodes.unordered_children(self, node: Link) -> [Link] {
  match node.target() {
    :node4 => @node4.at(node.index()).unordered_children()
    :node16 => @node16.at(node.index()).unordered_children()
    :node48 => @node48.at(node.index()).unordered_children()
    :node256 => @node256.at(node.index()).unordered_children()
    :nothing | :leaf => not_a_node()
  }
}

pub fn Nodes.prefetch(self, link: Link) {
  match link.target() {
    :node4 => @node4.prefetch(link.index())
    :node16 => @node16.prefetch(link.index())
    :node48 => @node48.prefetch(link.index())
    :node256 => @node256.prefetch(link.index())
    :nothing | :leaf => {}
  }
}

// Returns a link to the smallest node that holds these branches, which are in ascending order. One
// branch needs no node, so it gives that branch's child.
internal fn Nodes.build(edit self, depth: Size, branches: [Branch]) -> Link {
  proved require 1 <= branches.size <= 256 and is_ascending(branches)

  claim if branches.size == 1 {
    result == branches[0].child and self == old self
  } else {
    (old self).view(result) is none
      and @view(result) is some(view)
      and view.depth == depth
      and are_branches_of(branches, view.children)
  }

  claim every other: Link { other == result or @view(other) == (old self).view(other) }
  claim never panics
  claim terminates

  match branches.size {
    1 => branches[0].child
    2..=4 => Link(:node4, @node4.add(Node4.of(depth, branches)))
    5..=16 => Link(:node16, @node16.add(Node16.of(depth, branches)))
    17..=48 => Link(:node48, @node48.add(Node48.of(depth, branches)))
    49..=256 => Link(:node256, @node256.add(Node256.of(depth, branches)))
    else => panic("a node has from 1 to 256 branches")
  }
}

// Gives a byte that already has a child another one.
internal fn Nodes.replace(edit self, node: Link, branch: Branch) {
  proved require @view(node) is some(view) and view.children[branch.byte] != no_link

  claim (old self).view(node) is some(view)
    and is_replaced(old self, self, node, node, view.with_child(branch.byte, branch.child))
  claim never panics
  claim terminates

  match node.target() {
    :node4 => @node4.at(node.index()).replace(branch)
    :node16 => @node16.at(node.index()).replace(branch)
    :node48 => @node48.at(node.index()).replace(branch)
    :node256 => @node256.at(node.index()).replace(branch)
    :nothing | :leaf => not_a_node()
  }
}

// Adds a branch whose byte has no child yet. Returns the link that the node's parent should now
// hold, which is a new one if the node had to grow.
internal fn Nodes.add(edit self, node: Link, branch: Branch) -> Link {
  proved require @view(node) is some(view) and view.children[branch.byte] == no_link

  claim (old self).view(node) is some(view)
    and is_replaced(old self, self, node, result, view.with_child(branch.byte, branch.child))
  claim (old self).view(node) is some(view)
    and (result == node) == fits(node.target(), child_count(view.children) + 1)
  claim never panics
  claim terminates

  spec wanted = (@view(node) else never).with_child(branch.byte, branch.child)
  proof counts_are_children(self, node)

  did_fit = match node.target() {
    :node4 => @node4.at(node.index()).add(branch)
    :node16 => @node16.at(node.index()).add(branch)
    :node48 => @node48.at(node.index()).add(branch)
    :node256 => @node256.at(node.index()).add(branch)
    :nothing | :leaf => not_a_node()
  }

  if did_fit { return node }

  var branches = @branches(node)
  branches.insert(branches.partition_point(other => other.byte < branch.byte), branch)
  @rebuild(node, branches, proof_only(wanted))
}

// Removes a byte's child. Returns the link that the node's parent should now hold, which is a new
// one if the node had to shrink, or its last child if only one is left.
internal fn Nodes.remove(edit self, node: Link, byte: u8) -> Link {
  proved require @view(node) is some(view) and view.children[byte] != no_link

  claim (old self).view(node) is some(view)
    and if child_count(view.children) > 2 {
      is_replaced(old self, self, node, result, view.with_child(byte, no_link))
    } else {
      is_released(old self, self, node)
        and is_only_child(result, view.with_child(byte, no_link).children)
    }

  claim (old self).view(node) is some(view)
    and if child_count(view.children) > 2 {
      (result == node) == fits(node.target(), child_count(view.children) - 1)
    }

  claim never panics
  claim terminates

  spec wanted = (@view(node) else never).with_child(byte, no_link)
  proof counts_are_children(self, node)

  has_enough = match node.target() {
    :node4 => @node4.at(node.index()).remove(byte)
    :node16 => @node16.at(node.index()).remove(byte)
    :node48 => @node48.at(node.index()).remove(byte)
    :node256 => @node256.at(node.index()).remove(byte)
    :nothing | :leaf => not_a_node()
  }

  if has_enough { return node }

  var branches = @branches(node)
  branches.retain(branch => branch.byte != byte)
  prove are_branches_of(branches, wanted.children)
  @rebuild(node, branches, proof_only(wanted))
}

fn Nodes.rebuild(edit self, node: Link, branches: [Branch], wanted: ProofOnly<View>) -> Link {
  proved require @view(node) is some(view) and view.depth == wanted.depth
  proved require are_branches_of(branches, wanted.children) and child_count(wanted.children) >= 1

  claim if child_count(wanted.children) == 1 {
    is_released(old self, self, node) and is_only_child(result, wanted.children)
  } else {
    is_replaced(old self, self, node, result, wanted)
      and fits(result.target(), child_count(wanted.children))
  }

  claim never panics
  claim terminates

  proof one_branch_for_each_child(branches, wanted.children)
  depth = @depth(node)
  match node.target() {
    :node4 => @node4.release(node.index())
    :node16 => @node16.release(node.index())
    :node48 => @node48.release(node.index())
    :node256 => @node256.release(node.index())
    :nothing | :leaf => not_a_node()
  }

  rebuilt = @build(depth, branches)
  proof every_node_fits_its_size(self, rebuilt)
  proof if branches.size > 1 and @view(rebuilt) is some(view) {
    branches_decide_children(branches, view.children, wanted.children)
  }

  rebuilt
}

fn not_a_node() -> never { panic("the link doesn't lead to a node") }
