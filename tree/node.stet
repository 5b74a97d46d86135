// The four sizes of node. Each maps a byte to a child, and they all have the same methods.
//
// A node's depth is the position of the byte that it branches on. All the keys below it are the
// same before that position, so the stretch between its parent's depth and its own is skipped.
//
// A node never leaves its range of children. `add` and `remove` return false instead, and the
// caller then builds a node of another size.
import ./link { Branch, Gap, Link, no_link }

// The fewest children for each size. The ranges overlap, so that a node that has just shrunk has
// room to spare.
pub const fewest_of_4 = 2
pub const fewest_of_16 = 4
pub const fewest_of_48 = 13
pub const fewest_of_256 = 37

// Whatever the thresholds are, no node may be empty, or have just one child.
claim [fewest_of_4, fewest_of_16, fewest_of_48, fewest_of_256].all(fewest => fewest >= 2)

fn is_ascending(branches: [Branch]) -> Bool {
  every at in 1..branches.size { branches[at - 1].byte < branches[at].byte }
}

pub type Node4 = SortedNode<fewest_of_4, 4>
pub type Node16 = SortedNode<fewest_of_16, 16>

// The first `count` bytes are in ascending order, and each has its child at the same position.
pub type SortedNode<fewest, most> {
  pub readonly depth: Size,
  pub readonly count: u8,
  bytes: [u8; most],
  children: [Link; most],
}
  claim fewest <= @count <= most
  claim every at in 0..Int(@count) { @children[at] != no_link }
  claim every at in 1..Int(@count) { @bytes[at - 1] < @bytes[at] }

pub fn SortedNode.of(depth: Size, branches: [Branch]) -> SortedNode<fewest, most> {
  require fewest <= branches.size <= most, is_ascending(branches)

  var bytes = [u8(0); most], children = [no_link; most]
  for at, branch in branches {
    bytes[at] = branch.byte
    children[at] = branch.child
  }

  SortedNode { depth, count: u8(branches.size), bytes, children }
}

// Returns no_link if the byte has no child.
pub fn SortedNode.child(self, byte: u8) -> Link {
  if @find(byte) is some(at) { @children[at] } else { no_link }
}

// Returns the branch with the lowest byte after the gap.
pub fn SortedNode.branch_after(self, gap: Gap) -> Branch? {
  at = @count_before(gap)
  if at < @count { Branch { byte: @bytes[at], child: @children[at] } } else { none }
}

pub fn SortedNode.unordered_children(self) -> [Link] { @children[..@count] }

pub fn SortedNode.replace(edit self, branch: Branch) {
  at = @find(branch.byte) else panic("the byte has no child to replace")
  @children[at] = branch.child
}

// Adds a branch whose byte has no child yet, unless the node is full.
pub fn SortedNode.add(edit self, branch: Branch) -> Bool {
  require not @bytes[..@count].has(branch.byte)

  claim result == (old @count < most)

  if @count == most { return false }

  at = @count_before(branch.byte)
  for i in reverse at..Int(@count) {
    @bytes[i + 1] = @bytes[i]
    @children[i + 1] = @children[i]
  }

  @bytes[at] = branch.byte
  @children[at] = branch.child
  @count += 1
  true
}

// Removes a byte's child, unless that would leave too few.
pub fn SortedNode.remove(edit self, byte: u8) -> Bool {
  claim result == (old @count > fewest)

  if @count == fewest { return false }

  at = @find(byte) else panic("the byte has no child to remove")
  for i in at + 1..Int(@count) {
    @bytes[i - 1] = @bytes[i]
    @children[i - 1] = @children[i]
  }

  @count -= 1
  true
}

// This compares all the bytes at once, since a loop's exit would be hard to predict.
fn SortedNode.find(self, byte: u8) -> Int? {
  var matches: u32 = 0
  for i in 0..most { matches |= u32(@bytes[i] == byte) << i }
  at = matches.trailing_zeros()
  if at < @count { at } else { none }
}

fn SortedNode.count_before(self, gap: Gap) -> Int { @bytes[..@count].count(byte => byte < gap) }

// A byte's slot is 0 if it has no child, and otherwise 1 more than its child's position. The first
// `count` positions are in use, in no particular order.
pub type Node48 {
  pub readonly depth: Size,
  pub readonly count: u8,
  slots: [u8; 256],
  children: [Link; 48],
}
  claim fewest_of_48 <= @count <= 48
  claim @count == @slots[..].count(slot => slot != 0)
  claim every slot in @slots { slot <= @count }
  claim every a in 0..256 {
    every b in 0..a { @slots[a] == 0 or @slots[a] != @slots[b] }
  }
  claim every at in 0..Int(@count) { @children[at] != no_link }

pub fn Node48.of(depth: Size, branches: [Branch]) -> Node48 {
  require fewest_of_48 <= branches.size <= 48, is_ascending(branches)

  var slots = [u8(0); 256], children = [no_link; 48]
  for at, branch in branches {
    invariant every byte in 0..256 { slots[byte] <= at }
    invariant every byte in 0..256 { slots[byte] == 0 or branches[slots[byte] - 1].byte == byte }

    slots[branch.byte] = u8(at + 1)
    children[at] = branch.child
  }

  Node48 { depth, count: u8(branches.size), slots, children }
}

pub fn Node48.child(self, byte: u8) -> Link {
  slot = @slots[byte]
  if slot == 0 { no_link } else { @children[slot - 1] }
}

pub fn Node48.branch_after(self, gap: Gap) -> Branch? {
  byte = u8(gap + try @slots[gap..].find_where(slot => slot != 0))
  Branch { byte, child: @child(byte) }
}

pub fn Node48.unordered_children(self) -> [Link] { @children[..@count] }

pub fn Node48.replace(edit self, branch: Branch) {
  require @slots[branch.byte] != 0

  @children[@slots[branch.byte] - 1] = branch.child
}

pub fn Node48.add(edit self, branch: Branch) -> Bool {
  require @slots[branch.byte] == 0

  claim result == (old @count < 48)

  if @count == 48 { return false }
  @children[@count] = branch.child
  @count += 1
  @slots[branch.byte] = @count
  true
}

pub fn Node48.remove(edit self, byte: u8) -> Bool {
  require @slots[byte] != 0

  claim result == (old @count > fewest_of_48)

  if @count == fewest_of_48 { return false }

  // The last child moves into the gap.
  slot = @slots[byte]
  last_byte = @slots[..].find(@count) else panic("every position in use has a byte")
  @children[slot - 1] = @children[@count - 1]
  @slots[last_byte] = slot
  @slots[byte] = 0
  @count -= 1
  true
}

// Every byte has a place, which holds no_link if it has no child.
pub type Node256 { pub readonly depth: Size, pub readonly count: u16, children: [Link; 256] }
  claim fewest_of_256 <= @count <= 256
  claim @count == @children[..].count(child => child != no_link)

pub fn Node256.of(depth: Size, branches: [Branch]) -> Node256 {
  require fewest_of_256 <= branches.size <= 256, is_ascending(branches)

  var children = [no_link; 256]
  for at, branch in branches {
    invariant every byte in 0..256 {
      children[byte] == no_link or (at > 0 and byte <= branches[at - 1].byte)
    }

    children[branch.byte] = branch.child
  }

  Node256 { depth, count: u16(branches.size), children }
}

pub fn Node256.child(self, byte: u8) -> Link { @children[byte] }

pub fn Node256.branch_after(self, gap: Gap) -> Branch? {
  byte = u8(gap + try @children[gap..].find_where(child => child != no_link))
  Branch { byte, child: @children[byte] }
}

pub fn Node256.unordered_children(self) -> [Link] { @children[..] }

pub fn Node256.replace(edit self, branch: Branch) {
  require @children[branch.byte] != no_link

  @children[branch.byte] = branch.child
}

// There's always room, so this always returns true.
pub fn Node256.add(edit self, branch: Branch) -> Bool {
  require @children[branch.byte] == no_link

  @children[branch.byte] = branch.child
  @count += 1
  true
}

pub fn Node256.remove(edit self, byte: u8) -> Bool {
  require @children[byte] != no_link

  claim result == (old @count > fewest_of_256)

  if @count == fewest_of_256 { return false }
  @children[byte] = no_link
  @count -= 1
  true
}
