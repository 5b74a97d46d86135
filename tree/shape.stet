// A tree as its proofs see it, without values or sizes of node. Nothing here is compiled.
//
// A real node skips the bytes that its keys share, but here each link has its whole prefix. So a
// valid shape can be described one or two links at a time, with no recursion.
import ./children { View, is_only_child }
import ./link { Link, no_link }
import ./prefixes { agree, begins }

pub spec data Shape { root: Link, spots: SpecMap<Link, Spot> }

// A node's prefix is what all the keys below it start with, and it has a child for each byte. A
// leaf's prefix is its key, and it has no children.
pub spec data Spot { prefix: [u8], children: [Link] }

pub spec fn Shape.empty() -> Shape { Shape { root: no_link, spots: SpecMap() } }

pub spec fn Shape.has(self, link: Link) -> Bool { @spots.get(link) is not none }

// Each node and leaf, once. In a valid shape, the root leads to them all.
pub spec fn Shape.links(self) -> [Link] { @spots.keys() }

pub spec fn Shape.prefix(self, link: Link) -> [u8] {
  if @spots.get(link) is some(spot) { spot.prefix } else { [] }
}

pub spec fn Shape.children(self, link: Link) -> [Link] {
  if @spots.get(link) is some(spot) { spot.children } else { [] }
}

pub spec fn Shape.depth(self, link: Link) -> Int { @prefix(link).size }

pub spec fn Shape.child(self, link: Link, byte: u8) -> Link {
  @children(link).get(byte) else no_link
}

pub spec fn Shape.view(self, link: Link) -> View? {
  if @has(link) and link.is_node() {
    some(View { depth: @depth(link), children: @children(link) })
  } else {
    none
  }
}

pub spec fn Shape.has_leaf(self, link: Link) -> Bool { @has(link) and link.target() is :leaf }

// The leaf that has this key, found by looking at every link.
pub spec fn Shape.leaf_for(self, key: [u8]) -> Link? {
  opaque

  claim if result is some(link) { @has_leaf(link) and @prefix(link) == key }
  claim every link: Link {
    if @has_leaf(link) and @prefix(link) == key { result is not none }
  }

  @spots.keys().first_where(link => @has_leaf(link) and @prefix(link) == key)
}

// Whether both links are in the tree, and one's prefix starts with the other's.
pub spec fn Shape.is_under(self, link: Link, top: Link) -> Bool {
  @has(link) and @has(top) and begins(@prefix(link), @prefix(top))
}

pub spec fn Shape.is_valid(self) -> Bool {
  opaque

  (@root == no_link or @has(@root))
    and (every link: Link {
      if @has(link) { @is_under(link, @root) and @has_its_form(link) }
    })
    and (every node: Link {
      every byte: u8 { @has_child_in_place(node, byte) }
    })
    and every top: Link {
      every link: Link { @leads_toward(top, link) }
    }
}

spec fn Shape.has_its_form(self, link: Link) -> Bool {
  link.target() is not :nothing and @children(link).size == if link.is_node() { 256 } else { 0 }
}

// A child's prefix starts with its parent's, and then the byte that leads to it.
spec fn Shape.has_child_in_place(self, node: Link, byte: u8) -> Bool {
  child = @child(node, byte)
  child == no_link or (@is_under(child, node) and @prefix(child).get(@depth(node)) == byte)
}

// Whatever starts with a link's prefix is that link, or is under the child for its next byte. So
// nothing is out of the root's reach, no two links have one prefix, and no key starts with another.
spec fn Shape.leads_toward(self, top: Link, link: Link) -> Bool {
  link == top
    or not @is_under(link, top)
    or (@depth(top) < @depth(link) and @is_under(link, @child(top, @prefix(link)[@depth(top)])))
}

// Whether a search for the key passes through this parent. Every search starts from no_link, which
// stands for the root's parent.
pub spec fn Shape.is_on_path(self, parent: Link, key: [u8]) -> Bool {
  parent == no_link
    or (@has(parent)
      and parent.is_node()
      and @depth(parent) < key.size
      and begins(key, @prefix(parent)))
}

// How many bytes of a key have been matched on leaving this parent.
pub spec fn Shape.matched(self, parent: Link) -> Int {
  if parent == no_link { 0 } else { @depth(parent) + 1 }
}

// The link that the key follows from this parent.
pub spec fn Shape.follow(self, parent: Link, key: [u8]) -> Link {
  if parent == no_link { return @root }
  if key.get(@depth(parent)) is some(byte) { @child(parent, byte) } else { no_link }
}

// Whether a search for the key passes through these links in turn. The root has no grandparent.
pub spec fn Shape.is_path(self, grandparent: Link, parent: Link, link: Link, key: [u8]) -> Bool {
  @is_on_path(parent, key)
    and link == @follow(parent, key)
    and (parent == no_link
      or (@is_on_path(grandparent, key) and parent == @follow(grandparent, key)))
}

// The link that a key follows leads to all that starts as the key has so far, and to nothing else.
pub proof fn Shape.following_misses_nothing(self, parent: Link, key: [u8]) {
  require @is_valid(), @is_on_path(parent, key)

  claim @follow(parent, key) == no_link or @has(@follow(parent, key))
  claim every link: Link {
    @is_under(link, @follow(parent, key))
      == (@has(link) and agree(key, @prefix(link), @matched(parent)))
  }
}

// A limit on the steps down from a link, since each leads to a longer prefix.
pub spec fn Shape.steps_left(self, link: Link) -> Int {
  if link.is_node() { max((1 << 57) - @depth(link), 0) } else { 0 }
}

// Whether the key's leaf, if there is one, is under this link.
pub spec fn Shape.may_lead_to(self, link: Link, key: [u8]) -> Bool {
  (link == no_link or @has(link))
    and if @leaf_for(key) is some(leaf) { @is_under(leaf, link) } else { true }
}

pub proof fn Shape.search_goes_on(self, node: Link, key: [u8]) {
  require @is_valid(), node.is_node(), @may_lead_to(node, key)

  claim @may_lead_to(@follow(node, key), key)
}

// Whether no link starts with more of the key than this leaf does.
pub spec fn Shape.is_nearest(self, leaf: Link, key: [u8]) -> Bool {
  @has_leaf(leaf) and every link: Link {
    every size: Int {
      if @has(link) and agree(key, @prefix(link), size) { agree(key, @prefix(leaf), size) }
    }
  }
}

// Whether only what's under this link can start with more of the key than it does.
pub spec fn Shape.leads_to_nearest(self, top: Link, key: [u8]) -> Bool {
  @has(top) and every link: Link {
    every size: Int {
      if @has(link) and agree(key, @prefix(link), size) {
        agree(key, @prefix(top), size) or @is_under(link, top)
      }
    }
  }
}

// Whether a key leaves the tree after `depth` bytes, on its way from the parent to the link, or at
// that link.
pub spec fn Shape.leaves_at(self, parent: Link, link: Link, key: [u8], depth: Int) -> Bool {
  @is_on_path(parent, key)
    and link == @follow(parent, key)
    and @has(link)
    and @matched(parent) <= depth < key.size
    and agree(key, @prefix(link), depth)
    and every other: Link { not (@has(other) and agree(key, @prefix(other), depth + 1)) }
}

pub spec fn Shape.is_new_leaf(self, link: Link) -> Bool {
  link.target() is :leaf and not @has(link)
}

// Whether this has the leaves that the smaller shape has, and one more with this key.
pub spec fn Shape.has_one_more_leaf(self, smaller: Shape, leaf: Link, key: [u8]) -> Bool {
  @has_leaf(leaf) and @prefix(leaf) == key and not smaller.has(leaf) and every other: Link {
    if other != leaf and other.target() is :leaf {
      @has(other) == smaller.has(other) and @prefix(other) == smaller.prefix(other)
    }
  }
}

pub proof fn Shape.keys_have_one_leaf(self) {
  require @is_valid()

  claim every link: Link {
    if @has_leaf(link) { @leaf_for(@prefix(link)) == some(link) }
  }
}

// Every change to a tree is one or two of the five below, and each of those keeps it valid.

pub spec fn Shape.relinked(self, parent: Link, key: [u8], child: Link) -> Shape {
  if parent == no_link { return Shape { root: child, spots: @spots } }
  if key.get(@depth(parent)) is some(byte) and byte < @children(parent).size {
    @with_spot(parent, @prefix(parent), @children(parent).with_item_at(byte, child))
  } else {
    self
  }
}

pub spec fn Shape.with_spot(self, link: Link, prefix: [u8], children: [Link]) -> Shape {
  Shape { root: @root, spots: @spots.with_entry(link, Spot { prefix, children }) }
}

pub spec fn Shape.without(self, link: Link) -> Shape {
  Shape { root: @root, spots: @spots.without(link) }
}

pub spec fn Shape.with_leaf(self, parent: Link, key: [u8], leaf: Link) -> Shape {
  @relinked(parent, key, leaf).with_spot(leaf, key, [])
}

pub proof fn Shape.adding_a_leaf(self, parent: Link, key: [u8], leaf: Link) {
  require @is_valid(), @is_on_path(parent, key), @follow(parent, key) == no_link
  require leaf.target() is :leaf, not @has(leaf)

  claim @with_leaf(parent, key, leaf).is_valid()
}

// Takes out the link that the key follows, and puts another in its place.
pub spec fn Shape.bypassed(self, parent: Link, key: [u8], child: Link) -> Shape {
  @relinked(parent, key, child).without(@follow(parent, key))
}

pub proof fn Shape.removing_a_leaf(self, parent: Link, key: [u8]) {
  require @is_valid(), @is_on_path(parent, key), @follow(parent, key).target() is :leaf

  claim @bypassed(parent, key, no_link).is_valid()
}

pub proof fn Shape.removing_a_node(self, parent: Link, key: [u8], child: Link) {
  require @is_valid(),
    @is_on_path(parent, key),
    is_only_child(child, @children(@follow(parent, key)))

  claim @bypassed(parent, key, child).is_valid()
}

// Gives the node that the key follows another link.
pub spec fn Shape.moved(self, parent: Link, key: [u8], node: Link) -> Shape {
  link = @follow(parent, key)
  @bypassed(parent, key, node).with_spot(node, @prefix(link), @children(link))
}

pub proof fn Shape.moving_a_node(self, parent: Link, key: [u8], node: Link) {
  require @is_valid(), @is_on_path(parent, key), @follow(parent, key).is_node()
  require node.is_node(), not @has(node)

  claim @moved(parent, key, node).is_valid()
}

// Puts a node above the link that the key follows, partway along the stretch that's skipped there.
pub spec fn Shape.split(self, parent: Link, key: [u8], node: Link, depth: Int) -> Shape {
  require 0 <= depth < @depth(@follow(parent, key))

  link = @follow(parent, key)
  children =
    range_list(0, 256).map(byte => if byte == @prefix(link)[depth] { link } else { no_link })
  @relinked(parent, key, node).with_spot(node, @prefix(link)[..depth], children)
}

pub proof fn Shape.adding_a_node(self, parent: Link, key: [u8], node: Link, depth: Int) {
  require @is_valid(),
    @is_on_path(parent, key),
    @matched(parent) <= depth < @depth(@follow(parent, key))
  require node.is_node(), not @has(node)

  claim @split(parent, key, node, depth).is_valid()
}
