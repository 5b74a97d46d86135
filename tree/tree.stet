// An adaptive radix tree, from byte strings to values. No key may be the start of another, which
// holds for the encoded keys of one map.
//
// The leaves hold the keys and values, and the trunk leads to them. Nothing here recurses, so a
// tree can be of any depth.
//
// In this folder, a function that has a `proved require` is `internal` and not `pub`. Otherwise
// every program that imports the package would have to prove the tree again for each release.
// test/importer.sh checks that.
part contents, skip, walk, walk_order

import ./children { is_first_after, is_last_before }
import ./link { Branch, Gap, Link, no_link }
import ./nodes { NodeCounts, every_node_fits_its_size }
import ./pool { Pool }
import ./prefixes { agree, alike_sort_together, begins, first_difference_decides }
import ./shape { Shape }
import ./stored_key { StoredKey }
import ./trunk { Trunk }

pub type Tree<V: Owned> { trunk: Trunk, leaves: Pool<Leaf<V>?> }
  claim are_leaves_of(@leaves, @trunk.shape)

type Leaf<V: Owned> { key: StoredKey, value: V }

pub fn Tree.new() -> Tree<V> {
  claim result.size() == 0
  claim every key: List<u8> { result.value_of(key) is none }

  Tree { trunk: Trunk(), leaves: Pool() }
}

pub fn Tree.size(self) -> Size { @leaves.size() }

pub fn Tree.node_counts(self) -> NodeCounts { @trunk.nodes.counts() }

pub fn Tree.get(self, key: [u8]) -> edit V? {
  if @find(key) is some(link) { @leaf(link).value } else { none }
}

// This is apart from `get`, since a function that lends a place can't have claims.
fn Tree.find(self, key: [u8]) -> Link? {
  claim result == @trunk.shape.leaf_for(key)
  claim never panics
  claim terminates

  link = @trunk.search(key).link
  if @is_leaf_for(link, key) { link } else { none }
}

// Returns the value that the key had before, if it had one. It panics if one key is the start of
// another, which TupleMap.put proves that it never asks for.
pub fn Tree.put(edit self, key: [u8], take value: V) -> V? {
  claim identical(result, (old self).value_of(key)) and identical(@value_of(key), some(value))
  claim @keeps_others(old self, key)
  claim @size() == (old self).size() + if result is none { 1 } else { 0 }
  claim terminates

  proof @trunk.shape.keys_have_one_leaf()
  if @trunk.root == no_link {
    @trunk.add_first(key, add_leaf(edit @leaves, key, value))
    proof @trunk.shape.keys_have_one_leaf()
    return none
  }

  nearest = @trunk.nearest_leaf(key)
  edit other = @leaf(nearest)
  other_key = other.key.bytes()
  if other_key == key { return replace(edit other.value, value) }

  // The new key leaves the tree at the first byte where it differs from the nearest one.
  depth = key.common_prefix(other_key).size
  if depth == min(key.size, other_key.size) { panic("one key is the start of another") }
  other_byte = other_key[depth]

  @trunk.add(key, add_leaf(edit @leaves, key, value), depth, other_byte, proof_only(nearest))
  proof @trunk.shape.keys_have_one_leaf()
  none
}

// Returns the key's value, if it had one.
pub fn Tree.remove(edit self, key: [u8]) -> V? {
  claim identical(result, (old self).value_of(key)) and @value_of(key) is none
  claim @keeps_others(old self, key)
  claim @size() == (old self).size() - if result is none { 0 } else { 1 }
  claim never panics
  claim terminates

  proof @trunk.shape.keys_have_one_leaf()
  ending = @trunk.search(key)
  if not @is_leaf_for(ending.link, key) { return none }

  @trunk.remove(key, ending)
  proof @trunk.shape.keys_have_one_leaf()
  leaf = @leaves.at(ending.link.index()).take() else panic("a leaf is only removed once")
  @leaves.release(ending.link.index())
  leaf.value
}

fn Tree.leaf(self, link: Link) -> edit Leaf<V> {
  @leaves.at(link.index()) else panic("a link leads to a leaf that was removed")
}

fn add_leaf<V: Owned>(edit leaves: Pool<Leaf<V>?>, key: [u8], take value: V) -> Link {
  Link(:leaf, leaves.add(Leaf { key: StoredKey(key), value }))
}

fn Tree.is_leaf_for(self, link: Link, key: [u8]) -> Bool {
  link.target() is :leaf and @leaf(link).key.bytes() == key
}
