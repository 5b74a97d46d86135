# tuplemap
This is an ordered map for Stet whose keys have several parts, such as a region, a descending date and a name. Use it as an index: you describe the parts, and then look keys up or scan them in order. Each key becomes bytes that sort the same way, which are kept in an adaptive radix tree.

Add it to your project with `stet add DIR acme/tuplemap`, where DIR is this folder and `acme` is a scope of your choice.

```stet
import acme/tuplemap { Part, TupleMap }

fn main() {
  // Players are sorted by team, and then by score with the highest first.
  var players = TupleMap<Text>.new([Part { kind: :text }, Part { kind: :int, order: :descending }])
  players.put([:text("red"), :int(-5)], "Ann")
  players.put([:text("red"), :int(30)], "Bo")
  players.put([:text("blue"), :int(12)], "Cy")

  Console.print(players.get([:text("blue"), :int(12)]) else "nobody")  // Cy
  for entry in players.starting_with([:text("red")]) {
    Console.print(entry.value)  // Bo, and then Ann
  }
}
```

For a longer example, run `stet run demo/main.stet`.

## Keys
A key is a list with one field for each part. Any part can be `:descending`.

| Kind | Field | Ascending order |
|-|-|-|
| `:int` | `:int(Int)` | Lowest first |
| `:float` | `:float(F64)` | Lowest first. -0.0 is a key of its own, just before 0.0, and NaN is last |
| `:bool` | `:bool(Bool)` | false, then true |
| `:date` | `:date(time.Date)` | Earliest first |
| `:text` | `:text(Text)` | By its UTF-8 bytes, so "Z" is before "a" |
| `:bytes` | `:bytes(List<u8>)` | Byte by byte |

Every NaN is the same key, so one may come back with other bits.

A call fails with a `Mismatch` if its fields or conditions don't suit the parts in number or kind, even if nothing could match.

## Calls
| Call | What it does |
|-|-|
| `put(key, value)` | Stores a value, and returns the one that it replaces, if any |
| `get(key)`, `has(key)` | Finds a value, which you can change in place |
| `remove(key)` | Takes a value out and returns it. The memory is kept for later keys |
| `clear()` | Removes every key, and frees the memory |
| `size()`, `is_empty()` | Counts the keys |
| `entries()` | Scans the whole map |
| `starting_with(leading)` | Scans the keys with these leading fields, each matched whole |
| `range(start, end)` | Scans between two bounds |
| `select(conditions)` | Scans the keys whose fields all meet their conditions |
| `remove_selected(conditions)` | Removes those keys as `remove` does, and returns how many |
| `prepare(conditions)`, `select_prepared(prepared)` | Scans as `select` does, but works through the conditions only once |
| `node_counts()` | Says how many nodes there are of each size |

A scan is an iterator that gives each `key` and its `value`, in the map's order. To reverse it, add `:backwards`, as in `range(start, end, :backwards)`. The map can't change while a scan is in use, so to remove what one finds, use `remove_selected`, or collect its keys first.

A bound is `:including(fields)`, `:excluding(fields)` or `:unbounded`. If it has only some leading fields, it stands for all the keys that start with them. Bounds are in the map's order, so **on a descending part, `start` has the greater value.** The other way round, the range is empty.

## Selections
A selection has a `Condition` for each part, in the parts' order. If it has fewer, the other parts are free.

```stet
import acme/tuplemap { Condition, Part, TupleMap }

fn main() {
  var players = TupleMap<Text>.new([Part { kind: :text }, Part { kind: :int }])
  players.put([:text("red"), :int(-5)], "Ann")
  players.put([:text("red"), :int(30)], "Bo")
  players.put([:text("blue"), :int(12)], "Cy")

  // These match any team, and a score of at least 10.
  high_scores: List<Condition> = [:any, :between(:including(:int(10)), :unbounded)]
  for entry in players.select(high_scores) { Console.print(entry.value) }  // Cy, and then Bo
  Console.print("{players.remove_selected(high_scores)} removed")  // 2 removed
}
```

| Condition | The fields that meet it |
|-|-|
| `:any` | All |
| `:one_of(fields)` | Those listed, each matched whole. The list can be in any order, and have repeats. An empty one matches nothing |
| `:between(lower, upper)` | Those within both limits. A `Limit` is `:including(field)`, `:excluding(field)` or `:unbounded`. Limits that cross match nothing |

Unlike a range's bounds, **`lower` is the lesser value, even on a descending part.** Floats are ordered as in keys, so a lower limit of 0.0 leaves out -0.0, and with no upper limit it takes in NaN.

### Reading in pages
To get the next page, pass the last key that you got, as in `select(conditions, after: key)` or `select(conditions, :backwards, after: key)`. That gives the entries beyond the key, in the scan's direction. The key needn't be in the map or meet the conditions.

**Each call of `select` or `remove_selected` encodes, sorts and hashes its lists again.** So for many pages, `prepare` the conditions and use `select_prepared`, which takes the same direction and `after`.

```stet
import acme/tuplemap { Field, Part, TupleMap }

const page_size = 2

fn main() {
  var seats = TupleMap<Int>.new([Part { kind: :text }])
  for i, name in ["Ann", "Bo", "Cy", "Di"] { seats.put([:text(name)], i + 1) }

  invited = seats.prepare([:one_of([:text("Di"), :text("Ann"), :text("Cy"), :text("Eve")])])
  var last: List<Field>? = none
  loop {
    var scan = seats.select_prepared(invited, after: last), page = List<Int>()
    while page.size < page_size and scan.next() is some(entry) {
      page.push(entry.value)
      last = entry.key
    }

    if page.is_empty() { break }
    Console.print("{page}")  // [1, 3], and then [4, 5]
    seats.put([:text("Eve")], 5)  // The map can change between pages.
  }
}
```

A `Prepared` borrows neither the map nor the conditions, so you can keep it as long as you like, though each scan borrows it. It works on any map, but only saves time on one with the parts that it was prepared for.

## Ignoring case
A text part with `ignores_case: true` sorts as if each of A to Z were its small letter. It can be descending, and in any position.

```stet
import acme/tuplemap { Part, TupleMap }

fn main() {
  var people = TupleMap<Int>.new([Part { kind: :text, ignores_case: true }])
  for i, name in ["Zoe", "de Vries", "Ann"] { people.put([:text(name)], i) }

  for entry in people.entries() {
    [:text(name)] = entry.key else panic("keys match the parts")
    Console.print(name)  // Ann, de Vries, and then Zoe
  }
}
```

- **Only those 26 letters are affected.** Other characters go by their UTF-8 bytes, so "Ö" is before "é", and both are after "z".
- **Order, bounds and limits ignore case.** ("ann", 1) is before ("Ann", 2), and a bound or a limit of "ann" includes or excludes "Ann" too. So paging by `range` would miss spellings of a page's last key. Use `select` with `after`.
- **Keys keep their spelling.** "Ann" and "ann" are two keys. If keys tie in every part, the first part that's spelled differently decides, as an ordinary text part in its direction would.
- **Matching is exact.** `get`, `has`, `remove`, `starting_with` and `:one_of` don't take "ann" for "Ann". To find or remove every spelling, use bounds or limits from "ann" to "ann".
- **Making a `Part` of another kind that ignores case panics.** If your parts come from outside input, check that first.

**To search by first letters, make the bounds or limits from small letters.** Put the text in small letters, and only then add one to its last character. So the names under Z run from "z" included to "{" excluded, while "Z" to "[" finds nothing. Capitals have no place of their own, so **the character after "@" is "[".** "@" to "A" would also take in "[x]" and "_id".

## The bytes in a store of your own
The package's `keys` module has `encode`, `encode_leading` and `decode`, which need no map. Store each key under the bytes from `encode`, but **make every bound with `encode_leading`, even when it has every field.** A text that ignores case is written in small letters, and only `encode` adds its spelling, after the last part. So a scan from `encode` of "ann" leaves out "ANN" and "Ann".

If `bound` is what `encode_leading` gives, these are the keys that `range` would take in:

| | Included | Excluded |
|-|-|-|
| At the start | Bytes that are at least `bound` | Bytes that are greater than `bound` and don't start with it |
| At the end | Bytes that are less than `bound` or start with it | Bytes that are less than `bound` |

If your store only scans from some bytes up to but not including others, use `bound` itself for an included start or an excluded end. Otherwise, drop any 255s from the end of `bound`, and add one to its last byte. If no bytes are left, that start gives no keys, and that end is no limit.

## Nodes
The tree branches on one byte at a time, skips shared stretches, and has four sizes of node.

| Size | Grows when it would have | Shrinks when it's down to |
|-|-|-|
| 4 | 5 children | 1 child, which takes its place |
| 16 | 17 | 3 |
| 48 | 49 | 12 |
| 256 | | 36 |

## Speed
These times are from one noisy machine. bench/main.stet gives the time per key, for a million keys of a region, a date and a name in random order. A scan's time goes mostly to decoding each key.

| | put | get | remove | scan |
|-|-|-|-|-|
| TupleMap | 900 ns | 600 ns | 550 ns | 150 ns |
| The standard SortedMap | 2,400 ns | 1,900 ns | 2,100 ns | 7 ns |

`put` and a scan go down to a neighboring key, so they're slower in a deep tree, even if your own key is short. That takes many long keys that each part from the rest at a different byte. Beside 5,000 of those, a `put` took about 50,000 ns.

bench/selections.stet times two million keys, of 20 regions, 1,000 days and 100 names.

| Job | Time |
|-|-|
| One day's 2,000 keys, by filtering `entries()` | 190 ms |
| The same, by twenty `starting_with` scans | 0.16 ms |
| The same, by `select`, in either direction | 0.20 ms |
| Removing them, by `remove_selected` | 0.43 ms |
| The first entry of a scan or a later page, in either direction | 0.0006 ms or less |

A selection skips the stretches of keys that can't match. Where there are none, a prepared one takes up to about twice as long as building a set and filtering by hand. Here it has a shuffled list of all of a map's 200,000 texts:

| Job | "Name 0" to "Name 199999" | With the same 350 letters before each |
|-|-|-|
| Building a set and filtering by hand | 80 ms | 180 ms |
| `prepare` | 90 ms | 570 ms |
| Then one scan, by `select_prepared` | 30 ms | 75 ms |
| Or 1,000 pages of 200 | 30 ms | 80 ms |
| One scan, by `select` | 115 ms | 490 ms |
| The memory of the `Prepared`, which holds three copies of each value | 30 MB | 260 MB |

Ignoring case costs more:
- Such a text is stored twice. With two in a key, `put`, `get` and `remove` take up to a fifth longer, and a scan half as long again.
- **`starting_with` and `:one_of` decode and pass over every key that has the same text in another spelling.** Finding one "east" among a million keys of "East" took 130 ms.
- Selecting by lists can take two to three times as long as by hand, even when prepared. The lists above take 115 ms and 720 ms to prepare, and 180 ms and 350 ms to scan or page through. A `Prepared` holds four copies of each value.

## What's proved
These hold for every list of parts, and every key that matches it:
- Keys' bytes sort exactly in the order described above. If no part ignores case, they have no spellings added.
- A key's bytes decode to that same key, and two different keys never have the same bytes. `decode` refuses all other bytes.
- A key's bytes start with what `encode_leading` gives for some fields exactly when the key starts with those fields, in any spelling where a part ignores case. Every other key's bytes sort before or after, as the key does.

These hold for the map, after any series of calls:
- **Lookups.** `get` and `has` find the last value that was put under a key, until it's removed or the map is cleared. `put` and `remove` return the value that the key had. They change no other key, and nor does changing a value in place.
- **Size.** `size` goes up by one for a new key, and down by one for a removed key. It's 0, and `is_empty` is true, exactly when the map has no keys.
- **Scans.** Each scan gives every key that's within its bounds, has its leading fields or meets its conditions, once, and no other. The keys come in order, each as it was inserted and with its own value. Backwards, it gives the same entries in reverse.
- **Pages.** A selection that resumes after a key gives just those beyond it. If the map doesn't change, its pages together give the same as one scan, wherever each ends.
- **Prepared conditions.** On any map, `select_prepared` gives just the entries or the refusal that `select` would give there.
- **Removing by a selection.** `remove_selected` removes exactly the keys that `select` would have given, and the others keep their values. It returns what `size` went down by.
- **Nodes.** A node changes size at exactly the numbers above, and keeps its children when it does, so none is empty or below its threshold. Every node can be reached from the root and has a key below it. `node_counts` counts each once, under its own size.
- **Reuse.** A removed key leaves a free slot for a later key, and a removed node for a later node of its size. The map only adds a slot when no such one is free.
- **Refusals.** A call, including `prepare`, fails exactly when its fields or conditions don't match the parts, and then leaves the map as it was. Its `Mismatch` says how many were expected and given, or else names the first part that was given a wrong kind. Conditions are checked before a key to resume after. If both of a range's bounds are wrong, it describes one of them.
- **No crashes.** Every call of the map's, each step of a scan, encoding and decoding always finish, and never panic.

The proofs have these limits:
- They suppose that memory doesn't run out, and say nothing about speed.
- Stet proves generic code for one type at a time. The proofs about keys and nodes involve no values, and so hold for every map. The rest are checked for values of Int, Text, and an optional record with a text, floats and a Map in it. The code never looks inside a value.
- A claim on a function of yours that calls the map is proved for your own type, along with the map's claims. On four cores, that adds nearly two minutes to a release with an empty cache, and about 20 seconds for each further type.
- A module that says `must not panic` can't use the map, which still makes some checks at run time. Write `claim never panics` on your function instead, or use `must only panic explicitly`.

## What's only tested
Tests check each of these, but no proof does:
- A `Mismatch` prints the right text.
- A selection skips keys that can't match. It's only proved never to skip a match.
- A page doesn't pay for prepared lists again.
- The ways above to make bounds by adding one, to a letter or to a byte, find the right keys.
- A map stops allocating more memory while keys come and go, and `clear` keeps none.

## Where things are
- **The code.** tuplemap.stet has the map's calls, keys.stet turns keys into bytes, and tree/ has the tree. selection.stet turns conditions into bytes, selection_walk.stet finds their matches and selection_removal.stet removes them, with help from allowed.stet, field_set.stet and spellings.stet. prepared.stet has `Prepared`.
- **The proofs.** Each function's claims are beside its code, and proved.stet has those about several calls. Their words and lemmas are in the files that end in `_rules` or `_proofs`, and in keys_format.stet, keys_order.stet and keys_round_trip.stet. The tree's proofs start from tree/shape.stet.
- **The tests.** Each topic has a .tests file. They share helpers.tests, and compare the map with the plain sorted list in model.tests. In test/, large.stet runs up to two million keys, deep trees and huge keys, pages.stet times long lists, and importer.sh releases and runs the examples above.
