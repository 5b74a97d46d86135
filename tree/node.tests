import ./link { branch }

// Branches for the bytes 1, 3, 5 and so on.
fn odd_branches(count: Size) -> List<Branch> { List.filled_by(count, i => branch(u8(2 * i + 1))) }

test "a sorted node keeps its bytes in order" {
  var node = Node4.of(0, [branch(7), branch(255)])
  expect node.add(branch(0)) and node.add(branch(9))
  expect node.branch_after(0) == branch(0) and node.branch_after(8) == branch(9)
  expect node.branch_after(255) == branch(255) and node.branch_after(256) is none

  expect node.remove(7)
  expect node.child(7) == no_link and node.branch_after(1) == branch(9)
}

test "a sorted node's unused places match no byte" {
  var node = Node16.of(0, odd_branches(5))
  expect node.remove(9)
  expect node.child(0) == no_link and node.child(9) == no_link and node.branch_after(8) is none
}

test "a Node48 reuses a removed child's place" {
  var node = Node48.of(0, odd_branches(48))
  expect node.remove(each(1, 47, 95))
  expect node.add(branch(255))
  expect node.child(255) == branch(255).child and node.child(93) == branch(93).child
  expect node.branch_after(96) == branch(255) and node.branch_after(256) is none
}

test "a Node256 has room for every byte" {
  var node = Node256.of(0, odd_branches(128))
  for byte in 0..256 by 2 { expect node.add(branch(u8(byte))) }
  expect node.count == 256
  for byte in 0..256 { expect node.branch_after(byte) == branch(u8(byte)) }
  for byte in 0..256 { expect node.branch_before(byte + 1) == branch(u8(byte)) }
}

test "a full node refuses another child" {
  var node4 = Node4.of(0, odd_branches(4))
  var node16 = Node16.of(0, odd_branches(16))
  var node48 = Node48.of(0, odd_branches(48))
  expect not node4.add(branch(0)) and node4.child(0) == no_link
  expect not node16.add(branch(0)) and node16.child(0) == no_link
  expect not node48.add(branch(0)) and node48.child(0) == no_link
}

test "a node at its threshold refuses to lose a child" {
  var node4 = Node4.of(0, odd_branches(2))
  var node16 = Node16.of(0, odd_branches(4))
  var node48 = Node48.of(0, odd_branches(13))
  var node256 = Node256.of(0, odd_branches(37))
  expect not node4.remove(1) and node4.child(1) == branch(1).child
  expect not node16.remove(1) and node16.child(1) == branch(1).child
  expect not node48.remove(1) and node48.child(1) == branch(1).child
  expect not node256.remove(1) and node256.child(1) == branch(1).child
}
