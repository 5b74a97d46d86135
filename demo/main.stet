// An index of sales by region, then by date with the newest first, and then by customer.
import time { Date }
import tuplemap { Field, Part, Scan, TupleMap }

fn day(text: Str) -> Field {
  :date(Date.parse(text) else panic("the demo's dates are valid"))
}

fn print_sales(title: Str, take sales: Scan<Int>) {
  Console.print(title)
  for sale in take sales {
    [:text(region), :date(date), :text(customer)] = sale.key else panic("keys match the parts")
    Console.print("  {region} {date} {customer} ${sale.value}")
  }
}

fn main() {
  var sales = TupleMap<Int>.new([
    Part { kind: :text },
    Part { kind: :date, order: :descending },
    Part { kind: :text },
  ])

  sales.put([:text("west"), day("2027-01-05"), :text("Cy")], 70)
  sales.put([:text("east"), day("2026-12-30"), :text("Di")], 15)
  sales.put([:text("east"), day("2027-01-05"), :text("Bo")], 40)
  sales.put([:text("east"), day("2027-01-07"), :text("Ed")], 25)
  sales.put([:text("east"), day("2027-01-05"), :text("Al")], 90)

  if edit sales.get([:text("west"), day("2027-01-05"), :text("Cy")]) is some(dollars) {
    dollars += 5
  }

  print_sales("Every sale:", sales.entries())
  print_sales("The east on 5 January:", sales.starting_with([:text("east"), day("2027-01-05")]))

  // The dates descend, so a range of them starts at the later one.
  january = sales.range(
    :including([:text("east"), day("2027-01-31")]),
    :including([:text("east"), day("2027-01-01")]),
  )

  print_sales("The east in January:", january)

  // These keys differ only in their last byte, so they're all children of one node.
  var numbers = TupleMap<Bool>.new([Part { kind: :int }])
  for number in 0..100 { numbers.put([:int(number)], true) }
  for size in [100, 36, 12, 3, 1] {
    while numbers.size() > size { numbers.remove([:int(numbers.size() - 1)]) }
    Console.print("{size.with_noun("key", "keys")}: {numbers.node_counts()}")
  }
}
