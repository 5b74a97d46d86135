// A branch for the tests of nodes. Its child is a leaf whose index is its byte.
pub fn branch(byte: u8) -> Branch { Branch { byte, child: Link(:leaf, byte) } }

test "a link keeps its target and its index" (target: Target, index: Size) {
  link = Link(target, index)
  expect link.target() == target and link.index() == index
}

expect no_link.target() == :nothing
