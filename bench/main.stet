// Times the map beside the standard SortedMap, on keys of a region, a descending date and a name.
// The argument is the number of keys.
import random { Rng }
import sorted { SortedMap }
import time { Date }
import tuplemap { Field, Part, TupleMap }

data Sale { region: Text, date: Date, name: Text }

fn random_sale(edit rng: Rng) -> Sale {
  Sale {
    region: "region {rng.below(20)}",
    date: Date.from_day_number(20_000 + rng.below(1000)),
    name: rng.below(1 << 40).to_radix(36),
  }
}

// Prints the time for each item, and the work's answer so that the two maps can be compared.
fn measure<E>(name: Str, count: Int, work: fn() -> Int fails E) {
  start = Clock.monotonic()
  answer = work()
  nanos = (Clock.monotonic() - start).micros() * 1000 / count
  Console.print("{name.pad_end(18)}{"{nanos}".pad_start(6)} ns  ({answer})")
}

fn time_tuple_map(name: Str, sales: [Sale], ignores_case: Bool) {
  keys = sales.map(sale => [Field.text(sale.region), :date(sale.date), :text(sale.name)])
  var map = TupleMap<Int>.new([
    Part { kind: :text, ignores_case },
    Part { kind: :date, order: :descending },
    Part { kind: :text, ignores_case },
  ])

  measure("{name} put", keys.size, () => {
    for i, key in keys { map.put(key, i) }
    map.size()
  })

  measure("{name} get", keys.size, () => keys.count(key => map.has(key)))
  measure("{name} scan", keys.size, () => {
    var total = 0
    for entry in map.entries() { total += entry.value }
    total
  })

  measure("{name} remove", keys.size, () => keys.count(key => map.remove(key) is not none))
}

fn time_sorted_map(sales: [Sale]) {
  keys = sales.map(sale => (copy sale.region, -sale.date.day_number(), copy sale.name))
  var map = SortedMap<(Text, Int, Text), Int>.new()
  measure("SortedMap put", keys.size, () => {
    for i, key in keys { _ = map.put(key, i) }
    map.size
  })

  measure("SortedMap get", keys.size, () => keys.count(key => map.has(key)))
  measure("SortedMap scan", keys.size, () => {
    var total = 0
    for entry in map.iter() { total += entry.value }
    total
  })

  measure("SortedMap remove", keys.size, () => keys.count(key => map.remove(key) is not none))
}

fn main() -> u8 {
  if Env.args() is [arg] and arg.to_int() is some(count) and count > 0 {
    var rng = random.new(1)
    sales = List.filled_by(count, _ => random_sale(edit rng))
    time_tuple_map("TupleMap", sales, ignores_case: false)
    time_tuple_map("Caseless", sales, ignores_case: true)
    time_sorted_map(sales)
    return 0
  }

  Log.line("usage: bench NUMBER_OF_KEYS")
  2
}
