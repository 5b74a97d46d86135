import random
import ./link { Target, branch, no_link }

test "a node changes size at each threshold, and nowhere else" {
  var nodes = Nodes(), changes = List<(Int, Target)>()
  var node = nodes.build(5, [branch(0), branch(1)])
  expect nodes.counts() == NodeCounts { node4: 1 }

  for count in 3..=256 {
    grown = nodes.add(node, branch(u8(count - 1)))
    if grown != node { changes.push((count, grown.target())) }
    node = grown
  }

  expect changes == [(5, :node16), (17, :node48), (49, :node256)]
  expect nodes.counts() == NodeCounts { node256: 1 }

  changes.clear()
  for count in reverse 1..256 {
    shrunk = nodes.remove(node, u8(count))
    if shrunk != node { changes.push((count, shrunk.target())) }
    node = shrunk
  }

  expect changes == [(36, :node48), (12, :node16), (3, :node4), (1, :leaf)]
  expect node == branch(0).child and nodes.counts() == NodeCounts {}
}

fn expect_children(nodes: Nodes, node: Link, children: [Link]) {
  expect nodes.depth(node) == 5

  var next: Branch? = none
  expect nodes.branch_after(node, 256) is none
  for gap in reverse 0..256 {
    byte = u8(gap)
    if children[byte] != no_link { next = Branch { byte, child: children[byte] } }
    expect nodes.child(node, byte) == children[byte]
    expect nodes.branch_after(node, gap) == next
  }

  var previous: Branch? = none
  expect nodes.branch_before(node, 0) is none
  for byte, child in children {
    if child != no_link { previous = Branch { byte: u8(byte), child } }
    expect nodes.branch_before(node, byte + 1) == previous
  }
}

test "a node keeps its children through every size" (seed: Int) {
  var rng = random.new(seed), bytes = List.filled_by(256, i => u8(i))
  rng.shuffle(edit bytes)
  bytes.truncate(60)

  var nodes = Nodes(), children = [no_link; 256]
  var node = nodes.build(5, bytes[..2].sorted().map(branch))
  for byte in bytes[..2] { children[byte] = branch(byte).child }
  for count in 2..bytes.size {
    node = nodes.add(node, branch(bytes[count]))
    children[bytes[count]] = branch(bytes[count]).child

    other = Branch { byte: bytes[rng.below(count)], child: Link(:node4, count) }
    nodes.replace(node, other)
    children[other.byte] = other.child
    expect_children(nodes, node, children)
  }

  rng.shuffle(edit bytes)
  for byte in bytes[2..] {
    node = nodes.remove(node, byte)
    children[byte] = no_link
    expect_children(nodes, node, children)
  }
}
