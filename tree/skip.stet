// Skipping part of a walk, and why that only passes the keys that it's meant to.
part of tree

// Skips among the keys that start with the same `offset` bytes as the one just given, toward those
// that go on with `target`. That one mustn't be beyond them, and if it's among them, they're all
// skipped.
//
// It only climbs the path, so it never costs more than visiting the keys would. That takes it to
// the branch for the target's next byte, and some keys under that may still be short of the target.
// Each of those has more of the target's bytes, so skipping again gets nearer.
pub fn Walk.skip_toward(edit self, target: [u8], given: [u8], offset: Size) {
  require @pending == no_link, offset <= given.size

  claim identical(@tree, old @tree) and @direction == old @direction
  claim if (old self).has_just_given(given) and may_skip(given, target, given, offset, @direction) {
    every key: List<u8> {
      if @will_give(key) != (old self).will_give(key) {
        not @will_give(key) and may_skip(key, target, given, offset, @direction)
      }
    }
  }

  claim never panics
  claim terminates

  fork = fork_toward(target, given, offset, @direction)
  skip_to_gap(@tree.trunk, @direction, edit @path, fork, proof_only(given))
}

// The depth at which a key parts from a target, and the gap that the target is just beyond.
data Fork { depth: Size, gap: Gap }

fn fork_toward(target: [u8], given: [u8], offset: Size, direction: Direction) -> Fork {
  require offset <= given.size

  claim if may_skip(given, target, given, offset, direction) {
    result.is_ahead_of(given, direction)
  }

  claim every key: List<u8> {
    if result.passes(key, given, direction) { may_skip(key, target, given, offset, direction) }
  }

  shared = given[offset..].common_prefix(target).size
  gap = match (target.get(shared), direction) {
    (some(byte), :forwards) => Int(byte)
    (some(byte), :backwards) => Int(byte) + 1
    (none, :forwards) => 256
    (none, :backwards) => 0
  }

  Fork { depth: offset + shared, gap }
}

// Takes a path that follows the given key out of the nodes that branch after `depth`, and on to the
// gap in any that branches there.
fn skip_to_gap(
  trunk: Trunk,
  direction: Direction,
  edit path: List<Step>,
  fork: Fork,
  given: ProofOnly<[u8]>,
) {
  spec shape = trunk.shape
  spec is_fair = follows(shape, direction, old path, given) and fork.is_ahead_of(given, direction)

  proved require is_trail(shape, direction, path, no_link)

  claim is_trail(shape, direction, path, no_link)
  claim if is_fair { only_skips_to(shape, direction, old path, path, fork, given) }
  claim never panics
  claim terminates

  while path.last() is some(step) and trunk.nodes.depth(step.node) > fork.depth {
    invariant is_trail(shape, direction, path, no_link)
    invariant if is_fair {
      follows(shape, direction, path, given)
        and only_skips_to(shape, direction, old path, path, fork, given)
    }

    spec finished = step.node
    path.pop()
    proof trail_is_past_its_end(shape, direction, path, finished)
  }

  if edit path.last() is some(step) and trunk.nodes.depth(step.node) == fork.depth {
    step.gap = fork.gap
  }
}

pub spec fn Walk.has_just_given(self, key: [u8]) -> Bool {
  @pending == no_link and follows(@tree.trunk.shape, @direction, @path, key)
}

// Whether `skip_toward` may pass this key.
pub spec fn may_skip(
  key: [u8],
  target: [u8],
  given: [u8],
  offset: Size,
  direction: Direction,
) -> Bool {
  agree(key, given, offset) and is_short_of(key[offset..], target, given[offset..], direction)
}

// Whether some bytes haven't reached the target, or start with it just as the given ones do.
pub spec fn is_short_of(bytes: [u8], target: [u8], given: [u8], direction: Direction) -> Bool {
  side = if begins(given, target) { far_side(direction) } else { near_side(direction) }
  not is_beyond(bytes, target, side, direction)
}

// Whether a key starts as the given one does, and takes a branch that a walk comes to before the
// fork's gap.
spec fn Fork.passes(self, key: [u8], given: [u8], direction: Direction) -> Bool {
  agree(key, given, @depth)
    and @depth < key.size
    and (key[@depth] < @gap) == (direction is :forwards)
}

spec fn Fork.is_ahead_of(self, given: [u8], direction: Direction) -> Bool {
  @depth == given.size or @passes(given, given, direction)
}

// Whether a change of path brings back no key, and only loses those that the fork passes.
spec fn only_skips_to(
  shape: Shape,
  direction: Direction,
  before: [Step],
  after: [Step],
  fork: Fork,
  given: [u8],
) -> Bool {
  every leaf: Link {
    key = shape.prefix(leaf)
    is_left = is_ahead(shape, direction, after, no_link, key)
    if shape.has_leaf(leaf) and is_left != is_ahead(shape, direction, before, no_link, key) {
      not is_left and fork.passes(key, given, direction)
    }
  }
}

// Whether each step has just taken this key's byte.
spec fn follows(shape: Shape, direction: Direction, path: [Step], key: [u8]) -> Bool {
  every step in path {
    begins(key, shape.prefix(step.node))
      and key.get(shape.depth(step.node)) is some(byte)
      and step.gap == gap_beyond(byte, direction)
  }
}

proof fn trail_follows_its_keys(
  shape: Shape,
  direction: Direction,
  path: [Step],
  link: Link,
  key: [u8],
) {
  require shape.is_valid(), link != no_link, is_trail(shape, direction, path, link)
  require begins(key, shape.prefix(link))
  decreases path.size

  claim follows(shape, direction, path, key)

  if path.last() is some(step) {
    trail_follows_its_keys(shape, direction, path[..path.size - 1], step.node, key)
  }
}
