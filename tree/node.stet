// The four sizes of node. Each maps a byte to a child, and they all have the same methods.
//
// A node's depth is the position of the byte that it branches on. All the keys below it are the
// same before that position, so the stretch between its parent's depth and its own is skipped.
//
// A node never leaves its range of children. `add` and `remove` return false instead, and the
// caller then builds a node of another size.
import ./children {
  are_branches_of, child_count, is_ascending, is_first_after, is_last_before,
  one_branch_for_each_child,
}
import ./link { Branch, Gap, Link, no_link }

// The fewest children for each size. The ranges overlap, so that a node that has just shrunk has
// room to spare.
pub const fewest_of_4 = 2
pub const fewest_of_16 = 4
pub const fewest_of_48 = 13
pub const fewest_of_256 = 37

// Whatever the thresholds are, no node may be empty, or have just one child.
claim [fewest_of_4, fewest_of_16, fewest_of_48, fewest_of_256].all(fewest => fewest >= 2)

pub type Node4 = SortedNode<fewest_of_4, 4>
pub type Node16 = SortedNode<fewest_of_16, 16>

// The first `count` bytes are in ascending order, and each has its child at the same position.
pub type SortedNode<fewest, most> {
  pub readonly depth: Size,
  pub readonly count: u8,
  bytes: [u8; most],
  children: [Link; most],
}
  claim fewest <= @count <= most
  claim every at in 0..Int(@count) { @children[at] != no_link }
  claim every j in 0..Int(@count) {
    every i in 0..j { @bytes[i] < @bytes[j] }
  }

pub spec fn SortedNode.by_byte(self) -> [Link] {
  opaque

  claim result.size == 256
  claim every at in 0..Int(@count) { result[@bytes[at]] == @children[at] }
  claim every byte in 0..256 {
    result[byte] == no_link or any at in 0..Int(@count) { @bytes[at] == byte }
  }

  range_list(0, 256).map(byte => {
    if @bytes[..@count].find_where(each => each == byte) is some(at) {
      @children[at]
    } else {
      no_link
    }
  })
}

pub proof fn SortedNode.counts_its_children(self) {
  claim child_count(@by_byte()) == @count

  branches = range_list(0, Int(@count)).map(at => Branch { byte: @bytes[at], child: @children[at] })
  prove every at in 0..Int(@count) { branches[at].byte == @bytes[at] }
  one_branch_for_each_child(branches, @by_byte())
}

internal fn SortedNode.of(depth: Size, branches: [Branch]) -> SortedNode<fewest, most> {
  require fewest <= branches.size <= most
  proved require is_ascending(branches)

  claim result.depth == depth and are_branches_of(branches, result.by_byte())

  var bytes = [u8(0); most], children = [no_link; most]
  for at, branch in branches {
    bytes[at] = branch.byte
    children[at] = branch.child
  }

  SortedNode { depth, count: u8(branches.size), bytes, children }
}

// Returns no_link if the byte has no child.
pub fn SortedNode.child(self, byte: u8) -> Link {
  claim result == @by_byte()[byte]

  if @find(byte) is some(at) { @children[at] } else { no_link }
}

// Returns the branch with the lowest byte after the gap.
pub fn SortedNode.branch_after(self, gap: Gap) -> Branch? {
  claim is_first_after(result, @by_byte(), gap)

  at = @count_before(gap)
  if at < @count { Branch { byte: @bytes[at], child: @children[at] } } else { none }
}

// Returns the branch with the highest byte before the gap.
pub fn SortedNode.branch_before(self, gap: Gap) -> Branch? {
  claim is_last_before(result, @by_byte(), gap)

  at = @count_before(gap) - 1
  if at >= 0 { Branch { byte: @bytes[at], child: @children[at] } } else { none }
}

pub fn SortedNode.unordered_children(self) -> [Link] { @children[..@count] }

internal fn SortedNode.replace(edit self, branch: Branch) {
  proved require @by_byte()[branch.byte] != no_link

  claim @depth == old @depth
  claim @by_byte() == (old self).by_byte().with_item_at(branch.byte, branch.child)

  at = @find(branch.byte) else panic("the byte has no child to replace")
  @children[at] = branch.child
}

// Adds a branch whose byte has no child yet, unless the node is full.
internal fn SortedNode.add(edit self, branch: Branch) -> Bool {
  proved require @by_byte()[branch.byte] == no_link

  claim result == (old @count < most)
  claim @depth == old @depth
  claim if result {
    @by_byte() == (old self).by_byte().with_item_at(branch.byte, branch.child)
  } else {
    self == old self
  }

  if @count == most { return false }

  at = @count_before(branch.byte)
  for i in reverse at..Int(@count) {
    @bytes[i + 1] = @bytes[i]
    @children[i + 1] = @children[i]
  }

  @bytes[at] = branch.byte
  @children[at] = branch.child
  @count += 1
  true
}

// Removes a byte's child, unless that would leave too few.
internal fn SortedNode.remove(edit self, byte: u8) -> Bool {
  proved require @by_byte()[byte] != no_link

  claim result == (old @count > fewest)
  claim @depth == old @depth
  claim if result {
    @by_byte() == (old self).by_byte().with_item_at(byte, no_link)
  } else {
    self == old self
  }

  if @count == fewest { return false }

  at = @find(byte) else panic("the byte has no child to remove")
  for i in at + 1..Int(@count) {
    @bytes[i - 1] = @bytes[i]
    @children[i - 1] = @children[i]
  }

  @count -= 1
  true
}

// This compares all the bytes at once, since a loop's exit would be hard to predict.
fn SortedNode.find(self, byte: u8) -> Int? {
  claim if result is some(at) {
    0 <= at < @count and @bytes[at] == byte
  } else {
    every at in 0..Int(@count) { @bytes[at] != byte }
  }

  var matches: u32 = 0
  for i in 0..most { matches |= u32(@bytes[i] == byte) << i }
  at = matches.trailing_zeros()
  if at < @count { at } else { none }
}

fn SortedNode.count_before(self, gap: Gap) -> Int {
  claim 0 <= result <= @count
  claim every at in 0..Int(@count) { (at < result) == (@bytes[at] < gap) }

  proof lesser_bytes_come_first(@bytes[..@count], gap)
  @bytes[..@count].count(byte => byte < gap)
}

proof fn lesser_bytes_come_first(bytes: [u8], gap: Int) {
  require every j in 0..bytes.size {
    every i in 0..j { bytes[i] < bytes[j] }
  }

  claim every at in 0..bytes.size { (at < bytes.count(byte => byte < gap)) == (bytes[at] < gap) }

  if bytes.size > 0 { lesser_bytes_come_first(bytes[..bytes.size - 1], gap) }
}

// A byte's slot is 0 if it has no child, and otherwise 1 more than its child's position. The first
// `count` positions are in use, in no particular order.
pub type Node48 {
  pub readonly depth: Size,
  pub readonly count: u8,
  slots: [u8; 256],
  children: [Link; 48],
}
  claim fewest_of_48 <= @count <= 48
  claim @count == @slots[..].count(slot => slot != 0)
  claim every slot in @slots { slot <= @count }
  claim every at in 0..Int(@count) {
    any byte in 0..256 { @slots[byte] == at + 1 }
  }
  claim every a in 0..256 {
    every b in 0..a { @slots[a] == 0 or @slots[a] != @slots[b] }
  }
  claim every at in 0..Int(@count) { @children[at] != no_link }

pub spec fn Node48.by_byte(self) -> [Link] {
  claim result.size == 256 and child_count(result) == @count

  @slots[..].map(slot => if slot == 0 { no_link } else { @children[slot - 1] })
}

internal fn Node48.of(depth: Size, branches: [Branch]) -> Node48 {
  require fewest_of_48 <= branches.size <= 48
  proved require is_ascending(branches)

  claim result.depth == depth and are_branches_of(branches, result.by_byte())

  var slots = [u8(0); 256], children = [no_link; 48]
  for at, branch in branches {
    invariant every byte in 0..256 { slots[byte] <= at }
    invariant every byte in 0..256 { slots[byte] == 0 or branches[slots[byte] - 1].byte == byte }
    invariant every done in 0..at { slots[branches[done].byte] == done + 1 }

    slots[branch.byte] = u8(at + 1)
    children[at] = branch.child
  }

  Node48 { depth, count: u8(branches.size), slots, children }
}

pub fn Node48.child(self, byte: u8) -> Link {
  claim result == @by_byte()[byte]

  slot = @slots[byte]
  if slot == 0 { no_link } else { @children[slot - 1] }
}

pub fn Node48.branch_after(self, gap: Gap) -> Branch? {
  claim is_first_after(result, @by_byte(), gap)

  byte = u8(gap + try @slots[gap..].find_where(slot => slot != 0))
  Branch { byte, child: @child(byte) }
}

pub fn Node48.branch_before(self, gap: Gap) -> Branch? {
  claim is_last_before(result, @by_byte(), gap)

  byte = u8(try @slots[..gap].find_last_where(slot => slot != 0))
  Branch { byte, child: @child(byte) }
}

pub fn Node48.unordered_children(self) -> [Link] { @children[..@count] }

internal fn Node48.replace(edit self, branch: Branch) {
  proved require @by_byte()[branch.byte] != no_link

  claim @depth == old @depth
  claim @by_byte() == (old self).by_byte().with_item_at(branch.byte, branch.child)

  @children[@slots[branch.byte] - 1] = branch.child
}

internal fn Node48.add(edit self, branch: Branch) -> Bool {
  proved require @by_byte()[branch.byte] == no_link

  claim result == (old @count < 48)
  claim @depth == old @depth
  claim if result {
    @by_byte() == (old self).by_byte().with_item_at(branch.byte, branch.child)
  } else {
    self == old self
  }

  if @count == 48 { return false }
  @children[@count] = branch.child
  @count += 1
  @slots[branch.byte] = @count
  true
}

internal fn Node48.remove(edit self, byte: u8) -> Bool {
  proved require @by_byte()[byte] != no_link

  claim never panics
  claim result == (old @count > fewest_of_48)
  claim @depth == old @depth
  claim if result {
    @by_byte() == (old self).by_byte().with_item_at(byte, no_link)
  } else {
    self == old self
  }

  if @count == fewest_of_48 { return false }

  // The last child moves into the gap.
  slot = @slots[byte]
  last_byte = @slots[..].find(@count) else panic("every position in use has a byte")
  @children[slot - 1] = @children[@count - 1]
  @slots[last_byte] = slot
  @slots[byte] = 0
  @count -= 1
  true
}

// Every byte has a place, which holds no_link if it has no child.
pub type Node256 { pub readonly depth: Size, pub readonly count: u16, children: [Link; 256] }
  claim fewest_of_256 <= @count <= 256
  claim @count == @children[..].count(child => child != no_link)

pub spec fn Node256.by_byte(self) -> [Link] { @children[..] }

internal fn Node256.of(depth: Size, branches: [Branch]) -> Node256 {
  require fewest_of_256 <= branches.size <= 256
  proved require is_ascending(branches)

  claim result.depth == depth and are_branches_of(branches, result.by_byte())

  var children = [no_link; 256]
  for at, branch in branches {
    invariant every byte in 0..256 {
      children[byte] == no_link or (at > 0 and byte <= branches[at - 1].byte)
    }

    children[branch.byte] = branch.child
  }

  Node256 { depth, count: u16(branches.size), children }
}

pub fn Node256.child(self, byte: u8) -> Link {
  claim result == @by_byte()[byte]

  @children[byte]
}

pub fn Node256.branch_after(self, gap: Gap) -> Branch? {
  claim is_first_after(result, @by_byte(), gap)

  byte = u8(gap + try @children[gap..].find_where(child => child != no_link))
  Branch { byte, child: @children[byte] }
}

pub fn Node256.branch_before(self, gap: Gap) -> Branch? {
  claim is_last_before(result, @by_byte(), gap)

  byte = u8(try @children[..gap].find_last_where(child => child != no_link))
  Branch { byte, child: @children[byte] }
}

pub fn Node256.unordered_children(self) -> [Link] { @children[..] }

internal fn Node256.replace(edit self, branch: Branch) {
  proved require @by_byte()[branch.byte] != no_link

  claim @depth == old @depth
  claim @by_byte() == (old self).by_byte().with_item_at(branch.byte, branch.child)

  @children[branch.byte] = branch.child
}

// There's always room, so this always returns true.
internal fn Node256.add(edit self, branch: Branch) -> Bool {
  proved require @by_byte()[branch.byte] == no_link

  claim result and @depth == old @depth
  claim @by_byte() == (old self).by_byte().with_item_at(branch.byte, branch.child)

  @children[branch.byte] = branch.child
  @count += 1
  true
}

internal fn Node256.remove(edit self, byte: u8) -> Bool {
  proved require @by_byte()[byte] != no_link

  claim result == (old @count > fewest_of_256)
  claim @depth == old @depth
  claim if result {
    @by_byte() == (old self).by_byte().with_item_at(byte, no_link)
  } else {
    self == old self
  }

  if @count == fewest_of_256 { return false }
  @children[byte] = no_link
  @count -= 1
  true
}
