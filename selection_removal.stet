// Removing the keys that a selection matches, a batch at a time.
part of selection

// A tree can't change during a walk, so keys are copied out before they're removed. Copying just a
// few at a time needs little memory, and their nodes are still in the cache.
const batch_size = 64

internal fn Selection.remove_from<V: Owned>(self, parts: [Part], edit tree: Tree<V>) {
  proved require @suits(parts) and has_encoded_keys(tree, parts)

  claim @only_loses_matches(parts, old tree, tree)
  claim every key: List<u8> { not (@matches(parts, key) and tree.has_key(key)) }
  claim never panics
  claim terminates

  var start = Cut.very_start()
  loop {
    invariant @only_loses_matches(parts, old tree, tree)
    invariant every key: List<u8> {
      if @matches(parts, key) and tree.has_key(key) { is_past(key, start.prefix, start.side) }
    }

    decreases tree.size()

    batch = @batch_after(parts, tree, start)
    last = batch.last() else return
    proof encodings_stay_apart(parts, last)
    remove_each(edit tree, batch)
    start = Cut { prefix: last, side: :after }
  }
}

// Returns the first few keys that match, after the cut.
fn Selection.batch_after<V: Owned>(
  self,
  parts: [Part],
  tree: Tree<V>,
  start: Cut,
) -> List<List<u8>> {
  proved require @suits(parts) and has_encoded_keys(tree, parts)

  claim every key in result { @matches(parts, key) and tree.has_key(key) }
  claim every key: List<u8> {
    if @matches(parts, key) and tree.has_key(key) and is_past(key, start.prefix, start.side) {
      result.has(key) or (result.last() is some(last) and last.less(key))
    }
  }

  claim never panics
  claim terminates

  var batch = List<List<u8>>(), walk = tree.walk(start, Cut.very_end())
  spec whole = walk
  while batch.size < batch_size {
    invariant identical(walk.tree, tree) and walk.direction is :forwards
    invariant every key in batch { @matches(parts, key) and tree.has_key(key) }
    invariant every key: List<u8> {
      if @matches(parts, key) and whole.will_give(key) and not batch.has(key) {
        walk.will_give(key) and if batch.last() is some(last) { last.less(key) } else { true }
      }
    }

    item = @next_match(parts, edit walk) else break
    batch.push(item.key)
  }

  batch
}

fn remove_each<V: Owned>(edit tree: Tree<V>, batch: [List<u8>]) {
  claim lacks_just(tree, old tree, batch)
  claim never panics
  claim terminates

  for at, key in batch {
    invariant lacks_just(tree, old tree, batch[..at])

    _ = tree.remove(key)
  }
}
