// Times pages and scans that select by a long list, beside the other ways to get the same entries.
import random
import tuplemap { Condition, Direction, Field, Part, Prepared, TupleMap }
import ./checking { check }

// A map of names whose values are their numbers, and a shuffled list of them all.
data Index { map: TupleMap<Int>, names: List<Text>, conditions: List<Condition> }

fn Index.new(count: Size, prefix: Str = "") -> Index {
  var names = List.filled_by(count, i => "{prefix}Name {i}")
  var map = TupleMap<Int>.new([Part { kind: :text }])
  for i, name in names { map.put([:text(name)], i) }

  var rng = random.new(1)
  rng.shuffle(edit names)
  conditions: List<Condition> = [:one_of(names.map(name => Field.text(name)))]
  Index { map, names, conditions }
}

fn numbers_in_text_order(count: Size) -> List<Int> {
  List.filled_by(count, i => i).sorted_by(i => "{i}")
}

// Reads pages until one is empty.
fn Index.pages(
  self,
  prepared: Prepared,
  size: Size,
  direction: Direction = :forwards,
) -> List<List<Int>> {
  var pages = List<List<Int>>(), last: List<Field>? = none
  loop {
    var scan = @map.select_prepared(prepared, direction, after: last), page = List<Int>()
    while page.size < size and scan.next() is some(entry) {
      page.push(entry.value)
      last = entry.key
    }

    if page.is_empty() { return pages }
    pages.push(page)
  }
}

fn Index.count_by_hand(self) -> Int {
  wanted = Set.of(@names.map(name => name[..]))
  var count = 0
  for entry in @map.entries() {
    if entry.key[0] is :text(name) and wanted.has(name) { count += 1 }
  }

  count
}

fn time<E>(count: Int, work: fn() -> Int fails E) -> Duration {
  start = Clock.monotonic()
  check(work() == count, "every name is found")
  Clock.monotonic() - start
}

// Each is given its best of several turns, since other scripts run at the same time.
fn check_at_most_twice<E>(
  what: Str,
  count: Int,
  work: fn() -> Int fails E,
  usual: fn() -> Int fails E,
) {
  turns = List.filled_by(7, _ => (time(count, work), time(count, usual)))
  best = turns.map(turn => turn.0).min() else panic("there were turns")
  best_usual = turns.map(turn => turn.1).min() else panic("there were turns")
  Log.line("{what}: {best}, against {best_usual}")
  check(best <= best_usual * 2, "it takes at most twice as long")
}

fn many_pages() {
  start = Clock.monotonic()
  index = Index(200_000)
  numbers = numbers_in_text_order(200_000)
  check(numbers[..3] == [0, 1, 10] and numbers.last() == 99_999, "the order is by text")

  prepared = index.map.prepare(index.conditions)
  for direction in Direction.all {
    pages = index.pages(prepared, 200, direction)
    check(pages.size == 1000 and pages.all(page => page.size == 200), "the pages are full")

    expected = if direction is :forwards { copy numbers } else { numbers.reversed() }
    check(pages.flat_map(page => page) == expected, "the pages have every name once, in order")
  }

  took = Clock.monotonic() - start
  Log.line("1,000 pages each way: {took}")
  check(took < 10s, "the pages take under ten seconds")
}

fn long_texts() {
  index = Index(200_000, prefix: "x".repeat(350))
  prepared = index.map.prepare(index.conditions)
  found = index.map.select_prepared(prepared).map(entry => copy entry.value)
  check(found == numbers_in_text_order(200_000), "a scan has every long name, in order")

  check_at_most_twice(
    "selecting long texts",
    200_000,
    () => index.map.select_prepared(prepared).count(),
    () => index.count_by_hand(),
  )
}

fn pages_beside_one_scan(count: Size, page_size: Size) {
  index = Index(count)
  check_at_most_twice(
    "preparing {count} names and reading pages of {page_size}",
    count,
    () => index.pages(index.map.prepare(index.conditions), page_size).sum(page => page.size),
    () => index.map.select(index.conditions).count(),
  )
}

fn main() {
  long_texts()
  many_pages()
  pages_beside_one_scan(200_000, page_size: 200)
  pages_beside_one_scan(20_000, page_size: 50)
}
