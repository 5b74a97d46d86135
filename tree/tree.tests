import random { Rng }
import ./link { Target }

// The rule on sizes, from README.md's table of nodes and not from the code's constants.
table fits(target: Target, children: Int) -> Bool {
  :node4   | 2..=4    => true
  :node16  | 4..=16   => true
  :node48  | 13..=48  => true
  :node256 | 37..=256 => true
  _        | _        => false
}

// Checks the shape of everything below a link, and returns its keys from left to right.
fn checked_keys(tree: Tree<Int>, link: Link, edit seen: List<Target>) -> List<List<u8>> {
  if link.target() is :leaf { return [copy tree.leaf(link).key.bytes()] }

  seen.push(link.target())
  depth = tree.trunk.nodes.depth(link)
  branches = tree.trunk.nodes.branches(link)
  expect fits(link.target(), branches.size)

  var keys = List<List<u8>>()
  for branch in branches {
    below = checked_keys(tree, branch.child, edit seen)
    expect below.all(key => key[depth] == branch.byte)
    keys.append(below)
  }

  expect keys.all(key => key[..depth] == keys[0][..depth])
  keys
}

fn expect_same(tree: Tree<Int>, model: Map<List<u8>, Int>) {
  var seen = List<Target>()
  keys = if tree.trunk.root == no_link {
    []
  } else {
    checked_keys(tree, tree.trunk.root, edit seen)
  }

  expect keys == model.keys().sorted() and tree.size() == model.size
  expect model.all((key, value) => tree.get(key) == value)

  // No node is kept that the root doesn't lead to.
  expect tree.node_counts() == NodeCounts {
    node4: seen.count(target => target is :node4),
    node16: seen.count(target => target is :node16),
    node48: seen.count(target => target is :node48),
    node256: seen.count(target => target is :node256),
  }
}

// A key with one byte that has `spread` values, among others that have few, so that there are wide
// nodes, skipped stretches and keys on both sides of the longest short one. It ends with its only
// 255, so it's never the start of another.
fn random_key(edit rng: Rng, spread: Int) -> List<u8> {
  var key = List.filled(rng.below(2) * 43, u8(0))
  key.push(u8(rng.below(spread)))
  for _ in 0..rng.below(4) { key.push(u8(rng.below(2) * 254)) }
  key + [255]
}

type Spread = Int where 1 <= it <= 255

test "it holds what a Map does" (seed: Int, spread: Spread) {
  var rng = random.new(seed), tree = Tree<Int>.new(), model = Map<List<u8>, Int>()
  for step in 0..300 {
    key = random_key(edit rng, spread)
    expect tree.get(key) == model.get(key)
    if rng.below(5) == 0 {
      expect tree.remove(key) == model.swap_remove(key)
    } else {
      expect tree.put(key, step) == model.get(key)
      model[key] = step
    }

    if step % 30 == 0 { expect_same(tree, model) }
  }

  var keys = model.keys()
  rng.shuffle(edit keys)
  for step, key in keys {
    if step % 20 == 0 { expect_same(tree, model) }
    expect tree.remove(key) == model.swap_remove(key)
  }

  expect_same(tree, model)
}

test "a shared stretch takes no nodes, and still has to match" {
  var tree = Tree<Int>.new()
  _ = tree.put("international.", 1)
  _ = tree.put("internationally.", 2)
  expect tree.node_counts() == NodeCounts { node4: 1 }
  expect tree.get("interXational.") is none and tree.get("inter") is none and tree.get("") is none

  _ = tree.put("interval.", 3)
  expect tree.node_counts() == NodeCounts { node4: 2 }
  expect tree.get("international.") == 1 and tree.get("interval.") == 3
}

test "removing keys shrinks a node below the root, until none is left" {
  var tree = Tree<Int>.new(), model = Map<List<u8>, Int>()
  for key in [[u8(0), 0].list()] + List.filled_by(256, byte => [u8(1), u8(byte)].list()) {
    _ = tree.put(key, model.size)
    model[key] = model.size
  }

  expect tree.node_counts() == NodeCounts { node4: 1, node256: 1 }
  for key in model.keys().reversed() {
    expect tree.remove(key) == model.swap_remove(key)
    expect_same(tree, model)
  }

  expect tree.trunk.root == no_link and tree.node_counts() == NodeCounts {}
}

test "a key that differs only in a skipped stretch removes nothing" {
  var tree = Tree<Int>.new()
  _ = tree.put("north-a", 1)
  _ = tree.put("north-b", 2)
  expect tree.remove("south-a") is none and tree.size() == 2
}

// Part of a key, perhaps with a byte changed or added, so that it can leave the tree anywhere.
fn random_cut(edit rng: Rng, spread: Int) -> Cut {
  var prefix = random_key(edit rng, spread) + [0]
  prefix.truncate(if rng.chance(0.5) { rng.below(prefix.size) } else { prefix.size - rng.below(3) })
  if not prefix.is_empty() and rng.chance(0.3) {
    prefix[rng.below(prefix.size)] = u8(rng.below(256))
  }

  Cut { prefix, side: if rng.chance(0.5) { :before } else { :after } }
}

fn is_plainly_past(key: [u8], cut: Cut) -> Bool {
  start = key.first_items(cut.prefix.size)
  if cut.side is :before { start >= cut.prefix } else { start > cut.prefix }
}

test "a walk gives the keys between its cuts, in order" (seed: Int, spread: Spread, count: u8) {
  var rng = random.new(seed), tree = Tree<Int>.new(), model = Map<List<u8>, Int>()
  for value in 0..Int(count) {
    key = random_key(edit rng, spread)
    _ = tree.put(key, value)
    model[key] = value
  }

  keys = model.keys().sorted()
  for _ in 0..20 {
    start = random_cut(edit rng, spread)
    end = if rng.chance(0.3) { Cut.very_end() } else { random_cut(edit rng, spread) }
    expected = keys.filter(key => is_plainly_past(key, start) and not is_plainly_past(key, end))
    expect tree.walk(start, end).map(item => copy item.key) == expected
    expect tree.walk(start, end).all(item => model.get(item.key) == item.value)
    expect tree.walk(end, start, :backwards).map(item => copy item.key) == expected.reversed()
  }
}

test "skipping reaches a cut in a few steps, and passes no key beyond it" (
  seed: Int,
  spread: Spread,
) {
  var rng = random.new(seed), tree = Tree<Int>.new()
  for value in 0..200 { _ = tree.put(random_key(edit rng, spread), value) }

  for direction in Direction.all {
    (first, last) = (Cut.very_start(), Cut.very_end())
    (start, end) = if direction is :forwards { (first, last) } else { (last, first) }
    for _ in 0..10 {
      cut = random_cut(edit rng, spread)
      var walk = tree.walk(start, end, direction), skips = 0, found = List<Int>()
      while walk.next() is some(item) {
        if is_beyond_cut(item.key, cut, direction) {
          found.push(item.value)
        } else {
          walk.skip_toward(cut.prefix, item.key, 0)
          skips += 1
        }
      }

      expect found == tree.walk(cut, end, direction).map(item => copy item.value)
      expect skips <= min(cut.prefix.size, 9) + 1  // These keys branch at 0 to 4, and 43 to 46.
    }
  }
}

test "a walk that has ended stays ended" {
  var tree = Tree<Int>.new()
  for key in ["a", "b", "c"] { _ = tree.put(key, 0) }
  var walk = tree.walk(Cut.very_start(), Cut { prefix: ['a'], side: :after })
  expect walk.next() is not none and walk.next() is none and walk.next() is none

  walk = tree.walk(Cut.very_end(), Cut { prefix: ['b'], side: :after }, :backwards)
  expect walk.next() is not none and walk.next() is none and walk.next() is none
}
