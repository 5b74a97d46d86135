# Reviews

## 2027-01-08, at 39a47a8
**No bug found.**

### What I tried
All of it was from other projects that imported the package, in optimized builds.
- About 650,000 random calls on 1,000 maps, against a model that I wrote in Python. The maps had 0 to 5 parts of every kind and order, with extreme numbers, several NaNs, both zeros, bytes 0 and 255, long shared stretches and many keys that differ only in case. The calls included every scan in both directions, pages of one key, removing by a selection, refusals and decoding damaged bytes. Every answer agreed.
- One node filled to 256 children and emptied, out of order. It changed size at README's numbers.
- Values that are optional, that can't be copied or that are maps themselves, and copies of a map and of a half-read scan.
- A million keys, lists of 400,000 values (sorted, reversed and all the same), 100,000 parts and a tree 20,000 nodes deep.
- Releases with `claim never panics`, `must only panic explicitly` and `must not panic`. Each passed or was refused as README says. But with an empty cache, a first release with a claim took about 105 s on four cores, where README said 20 s to a minute. The next commit corrects that.

### For the owner to decide
README.md or NOTES.md names each of these, but they could hurt a user. The worst is first.
1. **Asking for one spelling reads the keys of every other spelling.** With a text that ignores case and an int, put ("East", 0) to ("East", 999,999), and ("east", 500,000). `starting_with` "east" takes 130 ms to give its one key, and "EAST" takes 110 ms to give none, which is nearly as long as scanning the whole map. `:one_of` is as slow. A thousand of the "east" scans took **135 s, against 0.14 ms** with an ordinary text part. Is that acceptable where the text comes from what people type?
2. **Matching is exact on a part that ignores case.** With "bo" and "Bo" in the map, `starting_with` "BO" finds nothing, and removing one of ("bo") leaves "Bo". Someone who removes a person by name could leave keys behind. See the open questions in NOTES.md.
3. **Paging by `range` silently misses keys on such a part.** With "ANN", "Ann", "ann", "Bo" and "bo", the range that starts by excluding "ANN" gives only "Bo" and "bo". So a paging loop that works today misses keys once its part ignores case. `select` with `after` misses none.
4. **An open upper limit takes in NaN.** With the float keys -0.0, 0.0, 5.0 and NaN, removing those above 100.0 removes NaN. And "at least 0.0" leaves out -0.0.
5. **`ignores_case` on another kind ends the program.** If the kind is chosen at run time, as from a user's schema, `:int` stops it with "The value doesn't meet its type's `where` clause". There's no `Mismatch` to catch.
6. **A refused `put` drops a value that can't be copied.** Putting one under a key with too few fields gives only the `Mismatch`.

## 2027-01-08, a second review, at a6cd42d
**No bug found.**

### What I tried
I looked where the review above didn't, again from projects that imported the package.
- **Other builds.** 150 random maps of 6,000 puts each, against a sorted list with its own comparisons, in development, optimized, JavaScript and Wasm builds. Each map had every scan in both directions, lists of up to 300 values, pages and removals. The keys included numbers around 2^53, several NaNs, U+FEFF and characters beyond U+FFFF. All four builds gave the right answers and the same bytes. Forty maps of 160,000 puts were right too, in the optimized build.
- **The version before parts could ignore case** (b1e764d). On 150 maps of ordinary parts, it gave the same bytes, answers and node counts as today's. Lookups, changes, scans and pages each take within 5% as many instructions as they did.
- **Every date and every character,** ascending and descending. All came back, the dates were in order, and ignoring case changed just 26 characters.
- **The promise on a selection's speed,** in about 45 settings, with flags, boxes of floats, parts that ignore case, and numbers that differ only in their high bits. It took at most about twice as long as filtering by hand, except as in 2 below.
- **Memory.** 30 million puts, with old keys removed by a selection, abandoned scans and refused calls, peaked at 25 MB. One million took 24 MB.
- **Other uses.** Values with a cleanup each ran it once, as soon as they were replaced, removed or cleared. I also tried empty and 32 KB values, a map as a constant, a scan that outlives its conditions, removing by a key that's held in the map, parallel readers, and four cores writing through a lock.

### For the owner to decide
The six above still stand. These could hurt a user too, and the worst is first.
1. **Each page pays for its whole list again.** Put the texts "Name 0" to "Name 199999", and select one of all of them, shuffled. One scan takes 0.12 s, but 1,000 pages of 200 took **109 s**. README says to prefer long pages, so I didn't count it as a bug. But a caller whose page size is fixed can't prepare a list just once.
2. **A selection can take more than twice as long as filtering by hand.** With 200,000 texts that share their first 350 bytes, selecting one of all of them took 1.1 s. Building a Set and filtering took 0.3 s. With lists on eight parts that all ignore case, it took two to three times as long as by hand.
3. **The usual way to search by first letters fails at "Z", on a part that ignores case.** That way adds one to the last letter, as in "A" included to "B" excluded. With "Zoe" and "zed" in the map, "Z" to "[" silently gives nothing, since "[" is before "z". That's the order that the ticket asks for, and "z" to "{" gives both. README doesn't warn that such bounds have to be made from small letters.
4. **Without the map, bounds that are made by `encode` miss spellings.** On a part that ignores case, the bytes of "Ann" are below those of "ann", so a store that's scanned from `encode` of "ann" leaves out "Ann". README describes `encode_leading`, but doesn't say that bounds need it even when they have every field.
