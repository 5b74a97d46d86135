test "a link keeps its target and its index" (target: Target, index: Size) {
  link = Link(target, index)
  expect link.target() == target and link.index() == index
}

expect no_link.target() == :nothing
