// Where a walk stands in the order of keys, and why each of its moves skips none. Nothing here is
// compiled.
part of tree

// Whether a key comes after the cut that has this prefix and side.
pub spec fn is_past(key: [u8], prefix: [u8], side: Side) -> Bool {
  if begins(key, prefix) { side is :before } else { prefix.less(key) }
}

// Whether a walk in this direction comes to the cut before the key.
pub spec fn is_beyond(key: [u8], prefix: [u8], side: Side, direction: Direction) -> Bool {
  is_past(key, prefix, side) == (direction is :forwards)
}

// Whether a walk in this direction comes to `a` before `b`.
pub spec fn is_sooner(a: [u8], b: [u8], direction: Direction) -> Bool {
  if direction is :forwards { a.less(b) } else { b.less(a) }
}

// A walk comes to a prefix's keys from their near side, and leaves them by the far one.
spec fn near_side(direction: Direction) -> Side {
  if direction is :forwards { :before } else { :after }
}

spec fn far_side(direction: Direction) -> Side {
  if direction is :forwards { :after } else { :before }
}

// Whether a key comes after a gap in the node that has this prefix.
spec fn is_past_gap(key: [u8], prefix: [u8], gap: Int) -> Bool {
  if begins(key, prefix) {
    key.size > prefix.size and key[prefix.size] >= gap
  } else {
    prefix.less(key)
  }
}

// Whether a key is under the pending link, or comes later than all that's been visited.
spec fn is_ahead(
  shape: Shape,
  direction: Direction,
  path: [Step],
  pending: Link,
  key: [u8],
) -> Bool {
  if pending != no_link {
    return is_beyond(key, shape.prefix(pending), near_side(direction), direction)
  }

  path.last() is some(step)
    and is_past_gap(key, shape.prefix(step.node), step.gap) == (direction is :forwards)
}

// The byte that a step has just taken, if any.
spec fn Step.taken(self, direction: Direction) -> u8? {
  if @gap == first_gap(direction) { return none }
  some(u8(if direction is :forwards { @gap - 1 } else { @gap }))
}

// The link that the first `count` steps lead to.
spec fn link_after(shape: Shape, direction: Direction, path: [Step], count: Int) -> Link {
  if count == 0 { return shape.root }
  if path.get(count - 1) is some(step) and step.taken(direction) is some(byte) {
    shape.child(step.node, byte)
  } else {
    no_link
  }
}

// Whether the steps lead down from the root, and end at the pending link if there is one.
spec fn is_trail(shape: Shape, direction: Direction, path: [Step], pending: Link) -> Bool {
  (pending == no_link
      or (shape.has(pending) and pending == link_after(shape, direction, path, path.size)))
    and every at, step in path {
      shape.has(step.node)
        and step.node.is_node()
        and step.node == link_after(shape, direction, path, at)
    }
}

// The keys under a child are just those between the gaps on each side of its byte.
proof fn child_is_between_gaps(shape: Shape, node: Link, byte: u8, leaf: Link) {
  spec child = shape.child(node, byte)
  spec key = shape.prefix(leaf)

  require shape.is_valid(), child != no_link, shape.has(leaf)

  claim is_past(key, shape.prefix(child), :before) == is_past_gap(key, shape.prefix(node), byte)
  claim is_past(key, shape.prefix(child), :after) == is_past_gap(key, shape.prefix(node), byte + 1)

  if not begins(key, shape.prefix(node)) {
    alike_sort_together(shape.prefix(node), shape.prefix(child), shape.depth(node), key)
  }
}

// Going on to a node's next branch, or past its end if it has no more, passes no key.
proof fn next_branch_skips_nothing(
  shape: Shape,
  direction: Direction,
  node: Link,
  gap: Int,
  found: Branch?,
) {
  require shape.is_valid(), shape.has(node), node.is_node()
  require match direction {
    :forwards => is_first_after(found, shape.children(node), gap)
    :backwards => is_last_before(found, shape.children(node), gap)
  }

  claim every leaf: Link {
    if shape.has_leaf(leaf) {
      is_past_gap(shape.prefix(leaf), shape.prefix(node), gap)
        == if found is some(branch) {
          is_past(shape.prefix(leaf), shape.prefix(branch.child), near_side(direction))
        } else {
          is_past(shape.prefix(leaf), shape.prefix(node), far_side(direction))
        }
    }
  } by {
    if found is some(branch) { child_is_between_gaps(shape, node, branch.byte, leaf) }
  }
}

// What's ahead of a trail with nothing pending is what comes after the link that it ends at.
proof fn trail_is_past_its_end(shape: Shape, direction: Direction, path: [Step], link: Link) {
  require shape.is_valid(), link != no_link, is_trail(shape, direction, path, link)

  claim every leaf: Link {
    if shape.has_leaf(leaf) {
      is_ahead(shape, direction, path, no_link, shape.prefix(leaf))
        == is_beyond(shape.prefix(leaf), shape.prefix(link), far_side(direction), direction)
    }
  } by {
    if path.last() is some(step) and step.taken(direction) is some(byte) {
      child_is_between_gaps(shape, step.node, byte, leaf)
    }
  }
}

// No other key starts with a leaf's, so the cuts on each side of it split the keys as `less` does.
proof fn leaf_is_its_own_cut(shape: Shape, link: Link) {
  require shape.is_valid(), shape.has_leaf(link)

  claim every leaf: Link {
    if shape.has_leaf(leaf) {
      key = shape.prefix(leaf)
      is_past(key, shape.prefix(link), :before) == not key.less(shape.prefix(link))
        and is_past(key, shape.prefix(link), :after) == shape.prefix(link).less(key)
    }
  }
}

pub proof fn later_keys_are_past_too(key: [u8], later: [u8], prefix: [u8], side: Side) {
  claim if is_past(key, prefix, side) and not later.less(key) { is_past(later, prefix, side) }
}

// A search for a cut stops where the cut's prefix leaves the tree, or ends.
proof fn search_stops_at_the_cut(
  shape: Shape,
  direction: Direction,
  path: [Step],
  link: Link,
  cut: Cut,
  nearest: Link,
  shared: Int,
  leaf: Link,
) {
  spec parent = path.last()?.node else no_link
  spec pending = if is_beyond(shape.prefix(nearest), cut.prefix, cut.side, direction) {
    link
  } else {
    no_link
  }

  spec key = shape.prefix(leaf)

  require shape.is_valid(),
    shape.has_leaf(leaf),
    is_trail(shape, direction, path, link),
    shape.is_nearest(nearest, cut.prefix)
  require shared >= 0,
    agree(cut.prefix, shape.prefix(nearest), shared),
    not agree(cut.prefix, shape.prefix(nearest), shared + 1)
  require is_search(shape, direction, path, link, cut.prefix, nearest)
  require not link.is_node() or shape.depth(link) > shared or shape.depth(link) >= cut.prefix.size

  claim is_ahead(shape, direction, path, pending, key)
    == is_beyond(key, cut.prefix, cut.side, direction)

  shape.following_misses_nothing(parent, cut.prefix)
  if link != no_link { trail_is_past_its_end(shape, direction, path, link) }
  if shape.is_under(leaf, link) {
    // It's on the same side as the nearest key.
    if leaf != nearest and shared < cut.prefix.size {
      alike_sort_together(shape.prefix(nearest), key, shared + 1, cut.prefix)
    }
  } else if link != no_link {
    alike_sort_together(cut.prefix, shape.prefix(link), shape.matched(parent), key)
  } else if begins(key, shape.prefix(parent)) {
    first_difference_decides(cut.prefix, key, shape.depth(parent))
  } else {
    alike_sort_together(cut.prefix, shape.prefix(parent), shape.depth(parent), key)
  }
}

// Whether a trail has followed this prefix to the link, without losing the nearest leaf.
spec fn is_search(
  shape: Shape,
  direction: Direction,
  path: [Step],
  link: Link,
  prefix: [u8],
  nearest: Link,
) -> Bool {
  if path.last() is some(step) {
    shape.is_on_path(step.node, prefix)
      and step.taken(direction) == prefix.get(shape.depth(step.node))
      and link == shape.follow(step.node, prefix)
      and (link == no_link or shape.is_under(nearest, link))
  } else {
    link == shape.root and shape.is_under(nearest, link)
  }
}

// How many keys the walk has still to give, which shows that a loop over it ends.
pub spec fn Walk.keys_left(self) -> Int {
  opaque

  claim result >= 0

  @tree.trunk.shape.links().count(link => @will_give(@tree.trunk.shape.prefix(link)))
}

pub proof fn Walk.has_fewer_left(self, before: Walk<V>, given: [u8]) {
  spec shape = @tree.trunk.shape

  require identical(@tree, before.tree), before.will_give(given), not @will_give(given)
  require every key: List<u8> { before.will_give(key) or not @will_give(key) }

  claim @keys_left() < before.keys_left()

  fewer_pass(
    shape.links(),
    link => @will_give(shape.prefix(link)),
    link => before.will_give(shape.prefix(link)),
    shape.leaf_for(given) else no_link,
  )
}

proof fn fewer_pass(links: [Link], strict: fn(Link) -> Bool, loose: fn(Link) -> Bool, odd: Link) {
  require every link in links { loose(link) or not strict(link) }
  require loose(odd), not strict(odd)

  claim links.count(strict) + Int(links.has(odd)) <= links.count(loose)

  if links.size > 0 { fewer_pass(links[..links.size - 1], strict, loose, odd) }
}
