// What a tree holds, and how its fields agree with its shape. Nothing here is compiled.
part of tree

pub spec fn Tree.is_valid(self) -> Bool {
  has_shape(@root, @nodes, @shape) and has_leaves(@leaves, @shape)
}

spec fn has_shape(root: Link, nodes: Nodes, shape: Shape) -> Bool {
  shape.is_valid()
    and root == shape.root
    and every link: Link { nodes.view(link) == shape.view(link) }
}

spec fn has_leaves<V: Owned>(leaves: Pool<Leaf<V>?>, shape: Shape) -> Bool {
  every link: Link {
    if link.target() is :leaf {
      if leaves.get(link.index()) is some(place) {
        shape.has(link) and place is some(leaf) and leaf.key.bytes() == shape.prefix(link)
      } else {
        not shape.has(link)
      }
    }
  }
}

// The value in the leaf that has this key, wherever that leaf is.
pub spec fn Tree.value_of(self, key: [u8]) -> V? {
  link = try @shape.leaf_for(key)
  if @leaves.get(link.index()) is some(some(leaf)) { some(leaf.value) } else { none }
}

// Whether no key in the tree is the start of this one, or starts with it, unless it's the same.
pub spec fn Tree.stays_apart(self, key: [u8]) -> Bool {
  every link: Link {
    if @shape.has_leaf(link) and @shape.prefix(link) != key {
      not begins(key, @shape.prefix(link)) and not begins(@shape.prefix(link), key)
    }
  }
}

// Whether every key but this one has the value that it had before, or still has none.
pub spec fn Tree.keeps_others(self, before: Tree<V>, key: [u8]) -> Bool {
  every other: List<u8> {
    other == key or identical(@value_of(other), before.value_of(other))
  }
}

pub proof fn Tree.get_finds_the_value(self, key: [u8]) {
  require @is_valid()

  claim identical(@get(key), @value_of(key))
}
