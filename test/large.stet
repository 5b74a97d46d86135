// Runs the package on more data than its other tests can: many keys, a deep tree and huge keys.
import random
import tuplemap { Field, NodeCounts, Part, TupleMap }

fn check(holds: Bool, what: Str) {
  if not holds { panic("it's not true that {what}") }
}

// Puts keys that are listed in the map's order, scans them, and removes them in two halves.
fn fill_and_empty(parts: [Part], keys: [List<Field>]) {
  var rng = random.new(1), shuffled = List.filled_by(keys.size, i => i)
  rng.shuffle(edit shuffled)

  var map = TupleMap<Int>.new(parts)
  for i in shuffled { check(map.put(keys[i], i) is none, "each key is new") }
  check_entries(map, keys, List.filled_by(keys.size, i => i))

  half = keys.size / 2
  for i in shuffled[..half] { check(map.remove(keys[i]) == i, "a key has its value") }
  check_entries(map, keys, shuffled[half..].sorted())

  for i in shuffled[half..] { check(map.remove(keys[i]) == i, "a key has its value") }
  check(map.is_empty() and map.node_counts() == NodeCounts {}, "nothing remains")
}

fn check_entries(map: TupleMap<Int>, keys: [List<Field>], present: [Int]) {
  var scan = map.entries()
  for i in present {
    check(scan.next() is some(entry) and entry.key == keys[i] and entry.value == i, "it's in order")
  }

  check(scan.next() is none, "the scan has no more")

  middle = present.size / 2
  rest = map.range(:excluding(keys[present[middle]]), :unbounded)
  check(rest.count() == present.size - middle - 1, "a range has the keys after its start")

  // The claims would let a short scan visit the whole map, and then this would take hours.
  for at in 1..present.size by 10 {
    short = map.range(:excluding(keys[present[at - 1]]), :including(keys[present[at]]))
    check(short.map(entry => entry.value) == [present[at]], "a short range has just its key")
  }
}

fn main() {
  // A million keys, with negative numbers in a descending part.
  var many = List<List<Field>>()
  for region in 0..100 {
    for number in reverse -5000..5000 {
      many.push([:text("region\0{region.zero_pad(2)}"), :int(number * 37)])
    }
  }

  fill_and_empty([Part { kind: :text }, Part { kind: :int, order: :descending }], many)

  // Each text starts with the one before, so the tree is 5,000 nodes deep.
  nested = List.filled_by(5001, size => [Field.text("a".repeat(size))].list())
  fill_and_empty([Part { kind: :text }], nested)
  fill_and_empty([Part { kind: :text, order: :descending }], nested.reversed())

  // Keys that are the same for 10 MB of zero bytes.
  zeros = "\0".repeat(10_000_000)
  huge = List.filled_by(4, i => [Field.text(zeros), :int(i - 2)].list())
  fill_and_empty([Part { kind: :text, order: :descending }, Part { kind: :int }], huge)
}
