// What a tree holds, and how its leaves agree with its shape. Nothing here is compiled.
part of tree

// Whether the places in use are just the shape's leaves, and each has the key that the shape gives
// it.
spec fn are_leaves_of<V: Owned>(leaves: Pool<Leaf<V>?>, shape: Shape) -> Bool {
  every link: Link {
    if link.target() is :leaf {
      if leaves.get(link.index()) is some(place) {
        shape.has(link) and place is some(leaf) and leaf.key.bytes() == shape.prefix(link)
      } else {
        not shape.has(link)
      }
    }
  }
}

// This reads no values, so a caller who changes one in place has nothing to prove about it.
pub spec fn Tree.has_key(self, key: [u8]) -> Bool { @trunk.shape.leaf_for(key) is not none }

// The value in the leaf that has this key, wherever that leaf is.
pub spec fn Tree.value_of(self, key: [u8]) -> V? {
  opaque

  claim (result is not none) == @has_key(key)

  link = try @trunk.shape.leaf_for(key)
  if @leaves.get(link.index()) is some(some(leaf)) { some(leaf.value) } else { none }
}

// Whether every key but this one has the value that it had before, or still has none.
pub spec fn Tree.keeps_others(self, before: Tree<V>, key: [u8]) -> Bool {
  every other: List<u8> {
    other == key or identical(@value_of(other), before.value_of(other))
  }
}

pub proof fn Tree.get_finds_the_value(self, key: [u8]) {
  claim identical(@get(key), @value_of(key))
}

// A tree with no keys has nothing left in it, since every node has some key below it.
pub proof fn Tree.is_bare_without_keys(self) {
  claim (@size() == 0) == every key: List<u8> { @value_of(key) is none }
  claim if @size() == 0 { @node_counts() == NodeCounts {} }

  @trunk.shape.keys_have_one_leaf()
  prove every index: Size {
    (@leaves.get(index) is not none) == @trunk.shape.has_leaf(Link(:leaf, index))
  }

  if @trunk.root != no_link { @trunk.has_a_leaf_below(@trunk.root) }
}

// Whether these are the numbers of nodes of each size that the root leads to.
pub spec fn Tree.has_nodes(self, counts: NodeCounts) -> Bool { counts.are_of(@trunk.shape.links()) }

pub proof fn Tree.counts_every_node(self) {
  claim @has_nodes(@node_counts())

  @trunk.nodes.counts_every_node(@trunk.shape.links())
}
