// The sample maps and other helpers that tests on several topics share.
import random { Rng }
import ./model { PlainMap, Row, date }
import ./tuplemap { Condition, Field, Mismatch, Order, Part, Scan, TupleMap }

pub fn caseless(order: Order = :ascending) -> Part {
  Part { kind: :text, order, ignores_case: true }
}

pub fn january(day: Int) -> Field { date("2027-01-{day.zero_pad(2)}") }

pub fn visit(region: Str, day: Int, name: Str) -> List<Field> {
  [:text(region), january(day), :text(name)]
}

pub fn texts(listed: [Str]) -> Condition { :one_of(listed.map(text => Field.text(text))) }

// A map whose keys have the values 1, 2 and so on.
pub fn numbered(parts: [Part], listed: [List<Field>]) -> TupleMap<Int> {
  var map = TupleMap<Int>.new(parts)
  for at, key in listed { map.put(key, at + 1) }
  map
}

pub fn named(part: Part, names: [Str]) -> TupleMap<Int> {
  numbered([part], names.map(name => [Field.text(name)].list()))
}

pub fn sales() -> TupleMap<Int> {
  var map = TupleMap<Int>.new([
    Part { kind: :text },
    Part { kind: :date, order: :descending },
    Part { kind: :text },
  ])

  map.put([:text("west"), date("2027-01-05"), :text("cy")], 5)
  map.put([:text("east"), date("2027-01-05"), :text("bo")], 3)
  map.put([:text("east"), date("2027-01-07"), :text("di")], 1)
  map.put([:text("eastern"), date("2027-01-09"), :text("ed")], 4)
  map.put([:text("east"), date("2027-01-05"), :text("al")], 2)
  map
}

pub fn visits() -> TupleMap<Int> {
  numbered(sales().parts, [
    visit("east", 3, "Ann"),
    visit("east", 2, "Bo"),
    visit("east", 2, "Cy"),
    visit("east", 1, "Ann"),
    visit("eastern", 2, "Ann"),
    visit("west", 3, "Bo"),
    visit("west", 1, "Cy"),
  ])
}

pub type FewParts = List<Part> where it.size <= 4

pub fn random_maps(edit rng: Rng, parts: [Part]) -> (TupleMap<Int>, PlainMap) {
  var map = TupleMap<Int>.new(parts), plain = PlainMap { parts }
  for value in 0..rng.below(120) {
    key = model.random_key(edit rng, parts)
    map.put(key, value)
    plain.put(key, value)
  }

  (map, plain)
}

pub fn values(take scan: Scan<Int>) -> List<Int> { (take scan).map(entry => entry.value) }

// What a call prints when it's refused.
pub fn refusal_of(call: fn() fails Mismatch) -> Text? {
  call() catch mismatch { return "{mismatch}" }
  none
}

pub fn expect_rows(take scan: Scan<Int>, rows: [Row]) {
  entries = (take scan).list()
  expect entries.size == rows.size
  for i, entry in entries {
    expect model.is_same_key(entry.key, rows[i].key) and entry.value == rows[i].value
  }
}

// Reads pages of this size until one is short. `page_after` is given the last key so far, if any.
pub fn joined_pages<E>(size: Int, page_after: fn([Field]?) -> Scan<Int> fails E) -> List<Int> {
  var joined = List<Int>(), last: List<Field>? = none
  loop {
    after = copy last
    var page = page_after(after)
    for _ in 0..size {
      entry = page.next() else return joined
      joined.push(entry.value)
      last = entry.key
    }
  }
}
