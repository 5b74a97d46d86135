// Maps with a part that ignores case. keys.tests has the tests of such a part's bytes.
import ./helpers { caseless, january, joined_pages, named, numbered, texts, values, visit }
import ./tuplemap { Condition, Field, Mismatch, Part, TupleMap }

fn people(part: Part) -> TupleMap<Int> {
  named(part, ["Zoe", "bo", "Ann", "de Vries", "Dean", "McKay", "Mcadam"])
}

test "a part that ignores case sorts alphabetically, and only if it's asked to" {
  expect values(people(caseless()).entries()) == [3, 2, 4, 5, 7, 6, 1]
  expect values(people(caseless()).entries(:backwards)) == [1, 6, 7, 5, 4, 2, 3]
  expect values(people(caseless(:descending)).entries()) == [1, 6, 7, 5, 4, 2, 3]
  expect values(people(Part { kind: :text }).entries()) == [3, 5, 6, 7, 1, 2, 4]
}

test "bounds and limits ignore case where their part does" {
  map = people(caseless())
  expect values(map.range(:including([:text("B")]), :excluding([:text("e")]))) == [2, 4, 5]

  middle = Condition.between(:including(:text("c")), :excluding(:text("N")))
  expect values(map.select([middle])) == [4, 5, 7, 6]
  expect values(people(caseless(:descending)).select([middle])) == [6, 7, 5, 4]
  expect values(map.select([texts(["Zoe", "bo"])])) == [2, 1]
}

test "pages follow the order that ignores case" {
  map = people(caseless())
  expect values(map.select([], after: [:text("Dean")])) == [7, 6, 1]
  expect values(map.select([], :backwards, after: [:text("Dean")])) == [4, 2, 3]
  expect values(map.select([], after: [:text("cy")])) == [4, 5, 7, 6, 1]
}

test "removing by a limit ignores case where its part does" {
  var map = people(caseless())
  expect map.remove_selected([:between(:unbounded, :excluding(:text("E")))]) == 4
  expect values(map.entries()) == [7, 6, 1]
  expect map.get([:text("McKay")]) == 6 and map.get([:text("de Vries")]) is none
}

test "a part that ignores case refuses what any text part does" {
  var map = people(caseless())
  expect map.put([:int(5)], 8) fails :wrong_kind(0, :text, :int)
  expect "{Mismatch.wrong_kind(0, :text, :int)}" == "part 0 of a key is text, but was given int"
  expect values(map.entries()) == [3, 2, 4, 5, 7, 6, 1]
}

test "only the case of A to Z is ignored" {
  map = named(caseless(), ["", "@", "[", "_", "a", "A\0", "aB", "Z", "\{", "Ö", "é"])
  expect values(map.entries()) == [1, 2, 3, 4, 5, 6, 7, 8, 9, 10, 11]
}

fn caseless_visits(listed: [List<Field>]) -> TupleMap<Int> {
  numbered([caseless(), Part { kind: :date, order: :descending }, Part { kind: :text }], listed)
}

test "a part that ignores case can be beside others" {
  map = caseless_visits([
    visit("West", 3, "Bo"),
    visit("east", 2, "al"),
    visit("east", 2, "Cy"),
    visit("east", 3, "Bo"),
    visit("Eastern", 2, "Ann"),
  ])

  expect values(map.entries()) == [4, 3, 2, 5, 1]
  expect values(map.starting_with([:text("east")])) == [4, 3, 2]
  expect values(map.select([:any, :one_of([january(2)])])) == [3, 2, 5]
}

test "keys that differ only in case stay apart, and come back as they were put" {
  var map = named(caseless(), ["ann", "Ann", "ANN"])
  expect map.entries().map(entry => entry.key) == [[:text("ANN")], [:text("Ann")], [:text("ann")]]
  expect map.get([:text("Ann")]) == 2 and not map.has([:text("aNN")])
  expect joined_pages(1, last => map.select([], :forwards, after: last)) == [3, 2, 1]
  expect joined_pages(1, last => map.select([], :backwards, after: last)) == [1, 2, 3]
  expect map.remove([:text("Ann")]) == 2 and values(map.entries()) == [3, 1]
}

fn visits_to_the_east() -> TupleMap<Int> {
  caseless_visits([
    visit("east", 3, "Bo"),
    visit("EAST", 2, "Bo"),
    visit("east", 2, "Bo"),
    visit("East", 1, "Bo"),
  ])
}

test "later parts count before case, and a bound or a limit stands for every spelling" {
  map = visits_to_the_east()
  expect values(map.entries()) == [1, 2, 3, 4]

  east = Field.text(each("east", "EAST", "eAsT"))
  expect values(map.range(:including([east]), :including([east]))) == [1, 2, 3, 4]
  expect values(map.range(:excluding([east, january(2), :text("Bo")]), :unbounded)) == [4]
  expect values(map.select([:between(:including(east), :including(east))])) == [1, 2, 3, 4]
  expect values(map.select([:between(:unbounded, :excluding(east))])) == []
}

test "leading fields and listed values match only their own spelling" {
  var map = visits_to_the_east()
  expect values(map.starting_with([:text("east")])) == [1, 3]
  expect values(map.starting_with([:text("EAST"), january(2)], :backwards)) == [2]
  expect values(map.starting_with([:text("eAsT")])) == []
  expect values(map.select([texts(["East", "EAST"])])) == [2, 4]
  expect map.remove_selected([texts(["east"])]) == 2 and values(map.entries()) == [2, 4]
}

fn pair(first: Str, second: Str) -> List<Field> { [:text(first), :text(second)] }

test "with two parts that ignore case, the first that's spelled differently settles a tie" {
  map = numbered(
    [caseless(), caseless(:descending)],
    [pair("a", "b"), pair("a", "B"), pair("A", "b"), pair("A", "B"), pair("a", "c")],
  )

  expect values(map.entries()) == [5, 3, 4, 1, 2]
  expect values(map.select([], after: pair("A", "B"))) == [1, 2]
  expect values(map.select([], :backwards, after: pair("A", "B"))) == [3, 5]
  expect values(map.starting_with([:text("A")])) == [3, 4]
  expect values(map.range(:excluding(pair("A", "C")), :unbounded)) == [3, 4, 1, 2]
}

test "removing many keys of one spelling keeps the other spelling's" {
  var map = TupleMap<Int>.new([caseless(), Part { kind: :int }])
  for number in 0..200 {
    for region in ["East", "east"] { map.put([:text(region), :int(number)], number) }
  }

  conditions = [texts(["east"]), :between(:including(:int(50)), :unbounded)]
  expect map.remove_selected(conditions) == 150 and map.size() == 250
  expect map.get([:text("east"), :int(49)]) == 49 and not map.has([:text("east"), :int(50)])
  expect map.get([:text("East"), :int(199)]) == 199
  expect map.remove_selected(conditions) == 0
}
