// Visiting a tree's keys in order, between two cuts.
part of tree

// A place in the order of keys: just before all that start with the prefix, or just after them. So
// with no prefix, it's the very start or the very end.
pub data Cut { prefix: List<u8>, side: Side }
pub type Side = before | after

fn Cut.is_before(self, key: [u8]) -> Bool {
  if key.starts_with(@prefix) { @side is :before } else { @prefix.less(key) }
}

pub data Item<V: Owned> { key: [u8], value: read V }

// What's left to visit is all that's below `pending`, and then the rest of each node on the path,
// from the deepest up.
pub type Walk<V: Owned> { tree: read Tree<V>, pending: Link, path: List<Step>, end: Cut }

// A node whose branches after the gap haven't been visited.
data Step { node: Link, gap: Gap }

pub fn Tree.walk(self, start: Cut, take end: Cut) -> Walk<V> {
  from self

  var path = List<Step>()
  if @root == no_link { return Walk { tree: self, pending: no_link, path, end } }

  nearest = @leaf(@nearest_leaf(start.prefix)).key.bytes()
  shared = start.prefix.common_prefix(nearest).size

  // Follow the prefix for as long as some key does.
  var link = @root
  while link.is_node() and @nodes.depth(link) <= shared {
    byte = start.prefix.get(@nodes.depth(link)) else break
    path.push(Step { node: link, gap: Int(byte) + 1 })
    link = @nodes.child(link, byte)
  }

  // Any keys below the link are all on the same side of the cut as the nearest one.
  Walk { tree: self, pending: if start.is_before(nearest) { link } else { no_link }, path, end }
}

pub Walk<V> is Iterator {
  fn next(edit self) -> Item<V>? {
    link = try @next_leaf()
    leaf = @tree.leaf(link)
    if @end.is_before(leaf.key.bytes()) {
      @path.clear()
      return none
    }

    Item { key: leaf.key.bytes(), value: leaf.value }
  }
}

fn Walk.next_leaf(edit self) -> Link? {
  var link = replace(edit @pending, no_link)
  while link.target() is not :leaf {
    if link.is_node() {
      @path.push(Step { node: link, gap: 0 })
      @tree.prefetch_children(link)
    }

    edit step = try @path.last()
    if @tree.nodes.branch_after(step.node, step.gap) is some(branch) {
      step.gap = Int(branch.byte) + 1
      link = branch.child
    } else {
      @path.pop()
      link = no_link
    }
  }

  link
}

// Asks for all of a node's children from memory at once, so that a walk doesn't wait for each in
// turn.
fn Tree.prefetch_children(self, node: Link) {
  for child in @nodes.unordered_children(node) {
    if child.target() is :leaf { @leaves.prefetch(child.index()) } else { @nodes.prefetch(child) }
  }
}
