// Runs the package on more data than its other tests can: many keys, a deep tree and huge keys.
import random
import time { Date }
import tuplemap { Condition, Direction, Field, Limit, NodeCounts, Part, TupleMap }
import ./checking { check }

// Puts keys that are listed in the map's order, scans them, and removes them in two halves.
fn fill_and_empty(parts: [Part], keys: [List<Field>]) {
  var rng = random.new(1), shuffled = List.filled_by(keys.size, i => i)
  rng.shuffle(edit shuffled)

  var map = TupleMap<Int>.new(parts)
  for i in shuffled { check(map.put(keys[i], i) is none, "each key is new") }
  check_entries(map, keys, List.filled_by(keys.size, i => i))

  half = keys.size / 2
  for i in shuffled[..half] { check(map.remove(keys[i]) == i, "a key has its value") }
  check_entries(map, keys, shuffled[half..].sorted())

  var other = copy map
  check(other.remove_selected([:any]) == map.size(), "a selection removes every key")
  check(other.is_empty() and other.node_counts() == NodeCounts {}, "it leaves nothing")

  for i in shuffled[half..] { check(map.remove(keys[i]) == i, "a key has its value") }
  check(map.is_empty() and map.node_counts() == NodeCounts {}, "nothing remains")
}

fn check_entries(map: TupleMap<Int>, keys: [List<Field>], present: [Int]) {
  var scan = map.entries()
  for i in present {
    check(scan.next() is some(entry) and entry.key == keys[i] and entry.value == i, "it's in order")
  }

  check(scan.next() is none, "the scan has no more")

  backwards = map.entries(:backwards).map(entry => copy entry.value)
  check(backwards == present.reversed(), "a backwards scan is the reverse")

  firsts = Condition.one_of(present.map(i => copy keys[i][0]))
  check(map.select([firsts]).count() == present.size, "a list of every first field selects all")

  middle = present.size / 2
  rest = map.range(:excluding(keys[present[middle]]), :unbounded)
  check(rest.count() == present.size - middle - 1, "a range has the keys after its start")

  // The claims would let a short scan visit the whole map, and then this would take hours.
  for at in 1..present.size by 10 {
    short = map.range(:excluding(keys[present[at - 1]]), :including(keys[present[at]]))
    check(short.map(entry => entry.value) == [present[at]], "a short range has just its key")
    previous = map.select([], :backwards, after: keys[present[at]]).first()
    check(previous?.value == present[at - 1], "a page starts beside the key that it's after")
  }
}

fn day(number: Int) -> Field { :date(Date.from_day_number(20_000 + number)) }

// The claims would let a selection visit every key, and then this would take many minutes.
fn select_from_an_index() {
  var map = TupleMap<Int>.new([
    Part { kind: :text },
    Part { kind: :date, order: :descending },
    Part { kind: :text },
  ])

  for i in 0..2_000_000 {
    map.put([:text("region {i % 20}"), day(i / 2000), :text("name {i / 20 % 100}")], i)
  }

  for number in 0..1000 by 2 {
    one_day = [Condition.any, :one_of([day(number)])]
    found = map.select(one_day).map(entry => copy entry.value)
    check(found.size == 2000 and found.all(i => i / 2000 == number), "a day has its own keys")
    check(map.remove_selected(one_day) == 2000, "a day's keys are removed")
  }

  for round in 0..4000 {
    gone = day(round * 2 % 1000)
    listed = Condition.one_of([gone, day(0), day(500), day(998)])
    for condition in [listed, :between(:including(gone), :including(gone))] {
      for direction in Direction.all {
        check(
          map.select([:any, copy condition], direction).count() == 0,
          "a removed day has no keys",
        )
      }

      check(map.remove_selected([:any, copy condition]) == 0, "a day is only removed once")
    }
  }

  check(map.remove_selected([]) == 1_000_000, "the other days remained")
}

// No two keys have the same first field, so only knowing that nothing can match saves any time.
fn select_nothing() {
  var map = TupleMap<Int>.new([Part { kind: :int }, Part { kind: :int }])
  for i in 0..500_000 { map.put([:int(i), :int(1)], i) }

  for _ in 0..30_000 {
    crossed = Condition.between(:including(:int(2)), :including(:int(1)))
    for condition in [crossed, :between(:including(:int(1)), :excluding(:int(1))), :one_of([])] {
      check(map.select([:any, copy condition]).count() == 0, "nothing matches")
    }
  }
}

// Every spelling of a word of 16 letters, in the order that an ordinary text part gives.
fn spellings_of_one_word() -> List<List<Field>> {
  List.filled_by(1 << 16, number => {
    var word = ""
    for bit in reverse 0..16 {
      word.push(if ((number >> bit) & 1) == 0 { 'A' } else { 'a' })
    }

    [Field.text(word)].list()
  })
}

// These keys all tie, so only their spellings keep them apart and in order.
fn page_through_spellings() {
  words = spellings_of_one_word()
  var map = TupleMap<Int>.new([Part { kind: :text, ignores_case: true }])
  for i, word in reverse words {
    check(map.put(word, i) is none, "each spelling is a new key")
  }

  for i in 1..words.size {
    next = map.select([], after: words[i - 1]).first()
    check(next is some(entry) and entry.key == words[i], "a page starts at the next spelling")
  }

  limit = Limit.including(words[9][0])
  check(map.select([:between(limit, limit)]).count() == words.size, "limits take in every spelling")
  check(map.starting_with(words[9]).count() == 1, "a leading field has one spelling")
  check(map.remove_selected([:one_of(words[9])]) == 1, "a listed value has one spelling")
}

fn ignore_case() {
  // A million names, of which every other one has a capital.
  names = List.filled_by(1_000_000, i => {
    [Field.text("{if i % 2 == 0 { "name" } else { "Name" }} {i.zero_pad(6)}"), :int(-i)].list()
  })

  fill_and_empty([Part { kind: :text, ignores_case: true }, Part { kind: :int }], names)

  long = "Z\0".repeat(2_500_000)
  huge = ["d", "C", "b", "A"].map(last => [Field.text(long + last)].list())
  fill_and_empty([Part { kind: :text, order: :descending, ignores_case: true }], huge)
}

fn main() {
  select_from_an_index()
  select_nothing()
  page_through_spellings()
  ignore_case()

  // A million keys, with negative numbers in a descending part.
  var many = List<List<Field>>()
  for region in 0..100 {
    for number in reverse -5000..5000 {
      many.push([:text("region\0{region.zero_pad(2)}"), :int(number * 37)])
    }
  }

  fill_and_empty([Part { kind: :text }, Part { kind: :int, order: :descending }], many)

  // Each text starts with the one before, so the tree is 5,000 nodes deep.
  nested = List.filled_by(5001, size => [Field.text("a".repeat(size))].list())
  fill_and_empty([Part { kind: :text }], nested)
  fill_and_empty([Part { kind: :text, order: :descending }], nested.reversed())

  // Keys that are the same for 10 MB of zero bytes.
  zeros = "\0".repeat(10_000_000)
  huge = List.filled_by(4, i => [Field.text(zeros), :int(i - 2)].list())
  fill_and_empty([Part { kind: :text, order: :descending }, Part { kind: :int }], huge)
}
