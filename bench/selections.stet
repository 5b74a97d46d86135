// Times selections beside the other ways to do their jobs, on maps of up to two million keys.
import random
import time { Date }
import tuplemap { Condition, Direction, Field, Part, Prepared, TupleMap }

// Prints the average time of a few runs, and the work's answer so that the ways can be compared.
fn measure<E>(name: Str, runs: Int, work: fn() -> Int fails E) {
  start = Clock.monotonic()
  var answer = 0
  for _ in 0..runs { answer = work() }
  nanos = (Clock.monotonic() - start).micros() * 1000 / runs
  Console.print("{name.pad_end(36)}{nanos.with_commas().pad_start(14)} ns  ({answer})")
}

fn region(number: Int) -> Field { :text("region {number}") }
fn day(number: Int) -> Field { :date(Date.from_day_number(20_000 + number)) }
fn name(number: Int) -> Field { :text("name {number}") }

fn count_by_hand(map: TupleMap<Int>, is_wanted: fn([Field]) -> Bool) -> Int {
  var count = 0
  for entry in map.entries() {
    if is_wanted(entry.key) { count += 1 }
  }

  count
}

fn time_index() {
  var map = TupleMap<Int>.new([
    Part { kind: :text },
    Part { kind: :date, order: :descending },
    Part { kind: :text },
  ])

  for i in 0..2_000_000 {
    map.put([region(i % 20), day(i / 2000), name(i / 20 % 100)], i)
  }

  wanted = day(500)
  measure("one day, by hand", 3, () => count_by_hand(map, key => key[1] == wanted))
  measure("one day, by twenty scans", 500, () => {
    var count = 0
    for number in 0..20 {
      count += map.starting_with([region(number), day(500)]).count()
    }

    count
  })

  middle = [region(5), wanted, name(5)]
  lists = [
    Condition.one_of(List.filled_by(20, region)),
    :one_of(List.filled_by(1000, day)),
    :one_of(List.filled_by(100, name)),
  ]

  limits = [
    Condition.between(:including(region(0)), :including(region(9))),
    :between(:including(day(0)), :including(day(999))),
    :between(:including(name(0)), :including(name(99))),
  ]

  for direction in Direction.all {
    measure(
      "one day, {direction}",
      500,
      () => map.select([:any, :one_of([wanted])], direction).count(),
    )
    measure(
      "first entry, {direction}",
      100_000,
      () => map.entries(direction).first()?.value else -1,
    )
    measure(
      "resuming, {direction}",
      100_000,
      () => map.select([], direction, middle).first()?.value else -1,
    )
    measure("all entries, {direction}", 3, () => map.entries(direction).count())
    measure("all by lists, {direction}", 3, () => map.select(lists, direction).count())
    measure("all by limits, {direction}", 3, () => map.select(limits, direction).count())
  }

  old_days = Condition.between(:unbounded, :excluding(wanted))
  measure("removing one day", 1, () => map.remove_selected([:any, :one_of([wanted])]))
  measure("removing half of the days", 1, () => map.remove_selected([:any, old_days]))
}

// No two keys have the same first field, so nothing can be skipped.
fn time_without_skips() {
  var map = TupleMap<Int>.new([Part { kind: :int }, Part { kind: :int }])
  for i in 0..2_000_000 { map.put([:int(i), :int(i * 7919 % 100_000)], i) }

  for size in [1, 1000, 100_000] {
    numbers = List.filled_by(size, i => i * 104_729 % size * (100_000 / size))
    measure("one of {size}, by hand", 3, () => {
      wanted = Set.of(numbers)
      count_by_hand(map, key => key[1] is :int(number) and wanted.has(number))
    })

    conditions = [Condition.any, :one_of(numbers.map(number => Field.int(number)))]
    measure("one of {size}, selected", 3, () => map.select(conditions).count())
  }
}

fn count_in_pages(map: TupleMap<Int>, prepared: Prepared, page_size: Size) -> Int {
  var count = 0, last: List<Field>? = none
  loop {
    var page = map.select_prepared(prepared, after: last)
    for _ in 0..page_size {
      entry = page.next() else return count
      count += 1
      last = entry.key
    }
  }
}

// Selects by a shuffled list of every name in the map, which all start with this many letters.
fn time_long_list(letters: Size, ignores_case: Bool) {
  Console.print("200,000 names after {letters} letters, with ignores_case: {ignores_case}")
  var names = List.filled_by(200_000, i => "{"x".repeat(letters)}Name {i}"), rng = random.new(1)
  var map = TupleMap<Int>.new([Part { kind: :text, ignores_case }])
  for i, text in names { map.put([:text(text)], i) }
  rng.shuffle(edit names)

  measure("  by hand", 10, () => {
    wanted = Set.of(names.map(text => text[..]))
    count_by_hand(map, key => key[0] is :text(text) and wanted.has(text))
  })

  conditions = [Condition.one_of(names.map(text => Field.text(text)))]
  measure("  selected", 10, () => map.select(conditions).count())
  measure("  preparing", 10, () => map.prepare(conditions).conditions.size)

  prepared = map.prepare(conditions)
  measure("  prepared, in one scan", 10, () => map.select_prepared(prepared).count())
  measure("  prepared, in pages of 200", 10, () => count_in_pages(map, prepared, 200))
}

fn main() {
  time_index()
  time_without_skips()
  for ignores_case in [false, true] {
    for letters in [0, 350] { time_long_list(letters, ignores_case) }
  }
}
