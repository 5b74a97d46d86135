// What a tree holds, and how its fields agree with its shape. Nothing here is compiled.
part of tree

pub spec fn Tree.is_valid(self) -> Bool {
  has_shape(@root, @nodes, @shape) and has_leaves(@leaves, @shape)
}

spec fn has_shape(root: Link, nodes: Nodes, shape: Shape) -> Bool {
  shape.is_valid()
    and root == shape.root
    and every link: Link { nodes.view(link) == shape.view(link) }
}

spec fn has_leaves<V: Owned>(leaves: Pool<Leaf<V>?>, shape: Shape) -> Bool {
  every link: Link {
    if link.target() is :leaf {
      if leaves.get(link.index()) is some(place) {
        shape.has(link) and place is some(leaf) and leaf.key.bytes() == shape.prefix(link)
      } else {
        not shape.has(link)
      }
    }
  }
}

// This reads no values, so a caller who changes one in place has nothing to prove about it.
pub spec fn Tree.has_key(self, key: [u8]) -> Bool { @shape.leaf_for(key) is not none }

// The value in the leaf that has this key, wherever that leaf is.
pub spec fn Tree.value_of(self, key: [u8]) -> V? {
  opaque

  claim if has_leaves(@leaves, @shape) { (result is not none) == @has_key(key) }

  link = try @shape.leaf_for(key)
  if @leaves.get(link.index()) is some(some(leaf)) { some(leaf.value) } else { none }
}

// Whether no key in the tree is the start of this one, or starts with it, unless it's the same.
pub spec fn Tree.stays_apart(self, key: [u8]) -> Bool {
  every other: List<u8> {
    if @value_of(other) is not none and other != key {
      not key.starts_with(other) and not other.starts_with(key)
    }
  }
}

// Whether every key but this one has the value that it had before, or still has none.
pub spec fn Tree.keeps_others(self, before: Tree<V>, key: [u8]) -> Bool {
  every other: List<u8> {
    other == key or identical(@value_of(other), before.value_of(other))
  }
}

pub proof fn Tree.get_finds_the_value(self, key: [u8]) {
  require @is_valid()

  claim identical(@get(key), @value_of(key))
}

// A tree with no keys has nothing left in it, since every node has some key below it.
pub proof fn Tree.is_bare_without_keys(self) {
  require @is_valid()

  claim (@size() == 0) == every key: List<u8> { @value_of(key) is none }
  claim if @size() == 0 { @node_counts() == NodeCounts {} }

  @shape.keys_have_one_leaf()
  prove every index: Size {
    (@leaves.get(index) is not none) == @shape.has_leaf(Link(:leaf, index))
  }

  prove every link: Link {
    if @shape.has_leaf(link) { @value_of(@leaf(link).key.bytes()) is not none }
  }

  if @root != no_link { has_a_leaf_below(@root, @nodes, @shape, @root) }
}

proof fn has_a_leaf_below(root: Link, nodes: Nodes, shape: Shape, top: Link) {
  require has_shape(root, nodes, shape), shape.has(top)
  decreases shape.steps_left(top)

  claim any leaf: Link { shape.has_leaf(leaf) and shape.is_under(leaf, top) }

  every_node_fits_its_size(nodes, top)
  if shape.children(top).find_where(child => child != no_link) is some(byte) {
    has_a_leaf_below(root, nodes, shape, shape.child(top, u8(byte)))
  }
}
