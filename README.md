# tuplemap
An ordered map for Stet whose keys have several parts, such as a region, a descending date and a name. You describe the parts, and each key becomes bytes that sort the same way. Those go into an adaptive radix tree, which branches on one byte at a time, skips shared stretches, and picks among four sizes of node.

Add it to your project with `stet add DIR acme/tuplemap`, where DIR is this folder and `acme` is a scope of your choice.

```stet
import acme/tuplemap { Condition, Part, TupleMap }

fn main() {
  // By team, and then by score with the highest first.
  var players = TupleMap<Text>.new([Part { kind: :text }, Part { kind: :int, order: :descending }])
  players.put([:text("red"), :int(-5)], "Ann")
  players.put([:text("red"), :int(30)], "Bo")
  players.put([:text("blue"), :int(12)], "Cy")

  Console.print(players.get([:text("blue"), :int(12)]) else "nobody")  // Cy

  for entry in players.starting_with([:text("red")]) {
    [_, :int(score)] = entry.key else panic("keys match the parts")
    Console.print("{entry.value} {score}")  // Bo 30, and then Ann -5
  }

  // Any team, and a score of at least 10.
  high_scores: List<Condition> = [:any, :between(:including(:int(10)), :unbounded)]
  for entry in players.select(high_scores) { Console.print(entry.value) }  // Cy, and then Bo
  Console.print("{players.remove_selected(high_scores)} removed")  // 2 removed

  // By name, whether its letters are capital or small.
  var people = TupleMap<Text>.new([Part { kind: :text, ignores_case: true }])
  for name in ["Zoe", "de Vries", "Ann"] { people.put([:text(name)], name) }
  for entry in people.entries() { Console.print(entry.value) }  // Ann, de Vries, and then Zoe
}
```

demo/main.stet is a longer example, with dates, a range and a node that shrinks. Build it with `stet build demo/main.stet -o tmp/demo`, and run `tmp/demo`.

## Keys
A key is a list with one field for each part. Any part can be `:descending`.

| Kind | Field | Ascending order |
|-|-|-|
| `:int` | `:int(Int)` | Lowest first |
| `:float` | `:float(F64)` | Lowest first. -0.0 is a key of its own, just before 0.0, and NaN is last |
| `:bool` | `:bool(Bool)` | false, then true |
| `:date` | `:date(time.Date)` | Earliest first |
| `:text` | `:text(Text)` | By its UTF-8 bytes, as `<` does, so "Z" is before "a" |
| `:bytes` | `:bytes(List<u8>)` | Byte by byte |

A call fails with a `Mismatch` if it's given the wrong number of fields, or one of the wrong kind. To use the sortable bytes without the map, import the package's `keys` module, which has `encode`, `encode_leading` and `decode`.

### Sorting without regard to case
`Part { kind: :text, ignores_case: true }` sorts as if each of A to Z were its small letter. **Only those 26 letters are affected.** Every other character still goes by its UTF-8 bytes, so "Ö" is before "é", and both are after "z". Such a part can be descending, and in any position. No other kind can ignore case.

- **Order, bounds and limits ignore case.** ("ann", 1) is before ("Ann", 2), and a bound or a limit of "ann" includes or excludes "Ann" too.
- **Keys keep their spelling.** "Ann" and "ann" are two keys, and each comes back as it was put. Keys that tie in every part are next to each other, in the order that ordinary text parts would give them.
- **Matching is exact.** `get`, `has`, `remove`, `starting_with` and `:one_of` don't take "ann" for "Ann". To find every spelling, use a range or a pair of limits from "ann" to "ann".

**To search by first letters, make the bounds or limits from small letters.** Put the text in small letters first, and only then add one to its last character. So for the names under Z, go from "z" included to "{" excluded. "Z" to "[" finds nothing, since "Z" sorts as "z", and "[" is before that. Capitals have no place of their own in the order, so **on such a part, the character after "@" is "[".** For the texts that start with "@", go from "@" to "[", since "@" to "A" would also take in "[x]" and "_id".

To read such a map in pages, use `select` with `after`, since a range that excludes the last key also excludes its other spellings.

In the sortable bytes, such a text is in small letters, and its spelling follows the last part. `encode_leading` leaves the spellings out, even if it's given every field.

### Bounds in a store of your own
Store each key under the bytes from `encode`, but **make every bound with `encode_leading`, even when it has every field.** On a part that ignores case, the bytes from `encode` stand for just one spelling, so a scan from those of "ann" leaves out "ANN" and "Ann".

If `bound` is what `encode_leading` gives, these are the keys that `range` would take in:

| | Included | Excluded |
|-|-|-|
| At the start | Bytes that are at least `bound` | Bytes that are greater than `bound` and don't start with it |
| At the end | Bytes that are less than `bound` or start with it | Bytes that are less than `bound` |

If your store only scans from some bytes up to but not including others, use `bound` itself for an included start or an excluded end. For an excluded start or an included end, drop any 255s from the end of `bound`, and add one to its last byte. If no bytes are left, nothing is after the bound, so that start gives no keys and that end is no limit.

## Calls
| Call | What it does |
|-|-|
| `put(key, value)` | Stores a value, and returns the one that it replaces, if any |
| `get(key)`, `has(key)` | Finds a value, which you can change in place |
| `remove(key)` | Takes a value out and returns it. The memory is kept for later keys |
| `remove_selected(conditions)` | Removes every key that `select` would give, as `remove` does, and returns how many |
| `clear()` | Removes every key, and frees the memory |
| `size()`, `is_empty()` | Counts the keys |
| `entries()` | Scans the whole map |
| `starting_with(leading)` | Scans the keys with these leading fields. A field is matched whole, and with its case |
| `range(start, end)` | Scans between two bounds |
| `select(conditions)` | Scans the keys whose fields all meet their conditions |
| `prepare(conditions)` | Does the work on the conditions' lists once, for any number of scans |
| `select_prepared(prepared)` | Scans as `select` does, with prepared conditions |
| `node_counts()` | Says how many nodes there are of each size |

A scan is an iterator that gives each decoded `key` and its `value`, in the map's order. To get the same entries in reverse, add the argument `:backwards`, as in `entries(:backwards)` or `range(start, end, :backwards)`. The map can't change while a scan is in use, so to remove what one finds, use `remove_selected`, or collect its keys first.

A bound is `:including(fields)`, `:excluding(fields)` or `:unbounded`. If it has only some leading fields, it stands for all the keys that start with them. Bounds are in the map's order too, so **on a descending part, `start` has the greater value.** If they're the other way round, the range is empty.

## Selections
A selection has a `Condition` for each part, in the parts' order. If it has fewer, the other parts are free.

| Condition | The fields that meet it |
|-|-|
| `:any` | All |
| `:one_of(fields)` | Those listed, each matched whole and with its case. The list can be in any order, and have repeats. An empty one matches nothing |
| `:between(lower, upper)` | Those within both limits. A `Limit` is `:including(field)`, `:excluding(field)` or `:unbounded`. Limits that cross match nothing |

Unlike a range's bounds, limits go by the kind's ascending order, so **`lower` is the lesser value, even on a descending part.** Floats are ordered as they are in keys, so a lower limit of 0.0 leaves out -0.0, and with no upper limit it takes in NaN.

To get the next page, pass the last key that you got, as in `select(conditions, after: key)` or `select(conditions, :backwards, after: key)`. That gives just the entries beyond the key, in the scan's direction. The key needn't be in the map or meet the conditions, so the map can change between pages.

Too many conditions, or a value or limit of the wrong kind, is a `Mismatch`, even if nothing could match.

### Reading many pages
Each call of `select` encodes, sorts and hashes its lists. To pay for that only once, `prepare` the conditions, and pass the result to `select_prepared`, which takes the same direction and `after`.

```stet
import acme/tuplemap { Field, Part, TupleMap }

const page_size = 2

fn main() {
  var seats = TupleMap<Int>.new([Part { kind: :text }])
  for i, name in ["Ann", "Bo", "Cy", "Di"] { seats.put([:text(name)], i + 1) }

  invited = seats.prepare([:one_of([:text("Di"), :text("Ann"), :text("Cy"), :text("Eve")])])
  var last: List<Field>? = none
  loop {
    var scan = seats.select_prepared(invited, after: last), page = List<Int>()
    while page.size < page_size and scan.next() is some(entry) {
      page.push(entry.value)
      last = entry.key
    }

    if page.is_empty() { break }
    Console.print("{page}")  // [1, 3], and then [4, 5]
    seats.put([:text("Eve")], 5)  // The map can change between pages.
  }
}
```

`prepare` refuses the conditions that `select` would. Its result is a `Prepared`, which borrows neither the map nor the conditions, so you can keep it as long as you like. A scan borrows it, as it does the map, and each page sees the map as it is then.

A `Prepared` works on any map, and gives just what its conditions would give there, or the same `Mismatch`. But it's only faster than `select` on a map with the same parts as the one that prepared it.

## Nodes
| Size | Grows when it would have | Shrinks when it's down to |
|-|-|-|
| 4 | 5 children | 1 child, which takes its place |
| 16 | 17 | 3 |
| 48 | 49 | 12 |
| 256 | | 36 |

## Speed
bench/main.stet times keys of a region, a date and a name, in random order. With a million of them, on one noisy machine, each key took about this long:

| | put | get | remove | scan |
|-|-|-|-|-|
| TupleMap | 900 ns | 600 ns | 550 ns | 150 ns |
| The standard SortedMap | 2,400 ns | 1,900 ns | 2,100 ns | 7 ns |

A scan is slower than a SortedMap's, mostly because it decodes each key into a new list.

A text that ignores case is stored twice. With both texts of those keys ignoring case, `put`, `get` and `remove` take up to a fifth longer, and a scan half as long again. On such a part, `starting_with` and `:one_of` also decode and pass over the keys that have the same text in another spelling.

bench/selections.stet times two million keys: 20 regions, 1,000 days and 100 names.

| Job | Time |
|-|-|
| One day's 2,000 keys, by filtering `entries()` | 190 ms |
| The same, by twenty `starting_with` scans | 0.16 ms |
| The same, by `select`, in either direction | 0.20 ms |
| Removing them, by `remove_selected` | 0.43 ms |
| The first entry of a scan or a later page, in either direction | 0.0006 ms or less |

A selection skips the stretches of keys that can't match. Where there are none, and its conditions are prepared, it takes up to about twice as long as building a set and filtering by hand. With lists on parts that ignore case, it can take two to three times as long.

Preparing costs more the longer the lists and their texts are, and `select` and `remove_selected` pay most of that cost at every call. The same benchmark selects by a shuffled list of all of a map's 200,000 texts:

| Job | "Name 0" to "Name 199999" | With the same 350 letters before each |
|-|-|-|
| Building a set and filtering by hand | 80 ms | 180 ms |
| `prepare` | 90 ms | 570 ms |
| Then one scan, by `select_prepared` | 30 ms | 75 ms |
| Or 1,000 pages of 200 | 30 ms | 80 ms |
| One scan, by `select` | 115 ms | 490 ms |

If the part ignores case, preparing those takes 115 ms and 720 ms, and the scan or the pages 180 ms and 350 ms. A `Prepared` holds three copies of each listed value, or four if its part ignores case. For the two ordinary lists above, that's about 30 MB and 260 MB.

`put` and a scan go down to a neighboring key, so their time depends on the tree's depth, even if your own key is short. A tree is only deep if it has many long keys that each part from the rest at a different byte. Beside 5,000 of those, a `put` took about 50,000 ns.

## What's proved
For every list of parts, and every key that matches it:
- Keys' bytes sort exactly as the keys do part by part, including negative numbers, descending parts and zero bytes in text. A part that ignores case compares as if A to Z, and nothing else, were in small letters, and its case only decides between keys that tie in every part.
- A key's bytes decode to that same key, and two different keys never have the same bytes. `decode` refuses all other bytes, and never panics or hangs on them.
- A key's bytes start with what `encode_leading` gives for some fields exactly when the key starts with those fields. Where a part ignores case, any spelling counts. Every other key's bytes sort before or after, as the key does.
- If no part ignores case, every text sorts by its own UTF-8 bytes, and no spelling is added to a key's bytes.

And of the map, after any series of calls:
- **Lookups.** `get` and `has` find the last value that was put under a key, until it's removed or the map is cleared. `put` and `remove` return the value that the key had. They change no other key, and nor does changing a value in place.
- **Size.** `size` goes up by one for a new key, and down by one for a removed key. It's 0, and `is_empty` is true, exactly when the map has no keys.
- **Scans.** `entries`, `starting_with` and `range` give every key within their bounds, once, and no other. The keys come in the order above, each just as it was inserted and with its own value. Where a part ignores case, bounds and limits do too, while leading fields and listed values match only their own spelling.
- **Selections.** `select` gives every key that meets all of its conditions, once, and no other, in order and with its own value. Resumed after any key, it gives just those beyond that key. If the map doesn't change between pages, together they give the same as one scan, wherever each ends.
- **Prepared conditions.** On any map, whatever its parts, `select_prepared` gives just the entries or the refusal that `select` would give there for the conditions that were prepared.
- **Backwards.** Each of the five scans gives exactly the same entries backwards, in reverse.
- **Removing by a selection.** `remove_selected` removes exactly the keys that `select` would have given, and the others keep their values. It returns what `size` went down by.
- **Nodes.** A node changes size at exactly the numbers above, and keeps all of its children when it does. None is ever below the threshold for its size, so none is empty. Every node can be reached from the root and has a key below it, so a map with no keys has no nodes. `node_counts` counts each node once, under its own size.
- **Reuse.** A removed key leaves a free slot for a later key, and a removed node for a later node of its size. The map only adds a slot when no such one is free.
- **Refusals.** Each call that takes fields or conditions fails exactly when they don't match the parts, and then leaves the map as it was. Its `Mismatch` says how many were expected and how many were given, or else names the first part that was given a wrong kind. Conditions are checked before a key to resume after. If both of a range's bounds are wrong, it describes one of them.
- **No crashes.** Every call of the map's, each step of a scan, and encoding a key always finish, and never panic.

The claims are beside each call in tuplemap.stet, in the words that tuplemap_rules.stet, selection_rules.stet and keys_order.stet define. proved.stet has those about several calls, and tree/nodes.stet those about sizes. The tree's proofs start from tree/shape.stet.

### Where the proofs stop
- Stet proves generic code for one type at a time. The proofs about keys and nodes involve no values, and so hold for every map. The rest are checked for three types of value: Int, Text, and an optional record with a text, floats and a Map in it. The code is the same for any other, and never looks inside a value. A claim on a function of yours that calls the map is proved for your own type, along with the map's own claims. On four cores, that adds nearly two minutes to a release with an empty cache, as on a new CI machine. After that, another type adds about 20 seconds.
- A module that says `must not panic` can't use the map, since its release is refused for the checks that the map still makes at run time. Write `claim never panics` on your function instead, which Stet can prove. `must only panic explicitly` works too.
- Making a `Part` panics if it ignores case and isn't `:text`. If your parts come from outside input, check that first.
- The proofs suppose that memory doesn't run out, and say nothing about speed.
- Every NaN counts as the same key, so a NaN comes back as a NaN, but perhaps with other bits.

## What's only tested
- The text that a `Mismatch` prints.
- That a selection skips anything at all. It's only proved never to skip a match.
- That a page doesn't pay for prepared lists again.
- The ways above to make bounds by adding one, to a letter or to a byte.
- How much memory is allocated: that a map stops growing while keys come and go, and that `clear` keeps none.

The tests also compare the map with a plain sorted list, and check the tree's shape as keys come and go. test/large.stet runs up to two million keys, a tree that's 5,000 nodes deep, keys with 10 MB of zero bytes, and 65,536 spellings of one word. It makes enough short scans, pages and selections to notice if each went through the whole map. test/pages.stet times pages and scans that select by a long list. test/importer.sh releases and runs the examples above, in a project of its own.
