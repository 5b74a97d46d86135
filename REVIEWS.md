# Reviews

## 2027-01-08, at 39a47a8
**No bug found.**

### What I tried
All of it was from other projects that imported the package, in optimized builds.
- About 650,000 random calls on 1,000 maps, against a model that I wrote in Python. The maps had 0 to 5 parts of every kind and order, with extreme numbers, several NaNs, both zeros, bytes 0 and 255, long shared stretches and many keys that differ only in case. The calls included every scan in both directions, pages of one key, removing by a selection, refusals and decoding damaged bytes. Every answer agreed.
- One node filled to 256 children and emptied, out of order. It changed size at README's numbers.
- Values that are optional, that can't be copied or that are maps themselves, and copies of a map and of a half-read scan.
- A million keys, lists of 400,000 values (sorted, reversed and all the same), 100,000 parts and a tree 20,000 nodes deep.
- Releases with `claim never panics`, `must only panic explicitly` and `must not panic`. Each passed or was refused as README says. But with an empty cache, a first release with a claim took about 105 s on four cores, where README said 20 s to a minute. The next commit corrects that.

### For the owner to decide
README.md or NOTES.md names each of these, but they could hurt a user. The worst is first.
1. **Asking for one spelling reads the keys of every other spelling.** With a text that ignores case and an int, put ("East", 0) to ("East", 999,999), and ("east", 500,000). `starting_with` "east" takes 130 ms to give its one key, and "EAST" takes 110 ms to give none, which is nearly as long as scanning the whole map. `:one_of` is as slow. A thousand of the "east" scans took **135 s, against 0.14 ms** with an ordinary text part. Is that acceptable where the text comes from what people type?
2. **Matching is exact on a part that ignores case.** With "bo" and "Bo" in the map, `starting_with` "BO" finds nothing, and removing one of ("bo") leaves "Bo". Someone who removes a person by name could leave keys behind. See the open questions in NOTES.md.
3. **Paging by `range` silently misses keys on such a part.** With "ANN", "Ann", "ann", "Bo" and "bo", the range that starts by excluding "ANN" gives only "Bo" and "bo". So a paging loop that works today misses keys once its part ignores case. `select` with `after` misses none.
4. **An open upper limit takes in NaN.** With the float keys -0.0, 0.0, 5.0 and NaN, removing those above 100.0 removes NaN. And "at least 0.0" leaves out -0.0.
5. **`ignores_case` on another kind ends the program.** If the kind is chosen at run time, as from a user's schema, `:int` stops it with "The value doesn't meet its type's `where` clause". There's no `Mismatch` to catch.
6. **A refused `put` drops a value that can't be copied.** Putting one under a key with too few fields gives only the `Mismatch`.
