# Notes

## Open questions
1. Are "Ann" and "ann" one key, in a part that ignores case? The ticket sorts them as equals, but rule 2 says that they stay apart and come back as inserted. So they're two keys, and case settles their order only when no part does.
2. Should `starting_with` and `:one_of` ignore case too, on such a part? The ticket names order, bounds and limits, and not these. So they still match exactly, as `get` does, and removing one of ("bo") leaves "Bo". A range or a pair of limits from "bo" to "bo" takes in both.

## Rules that must always hold
1. Keys come back in the order that comparing them part by part gives, even with negative numbers, descending parts and zero bytes in text.
2. Every key comes back just as I inserted it, and two different keys are never taken for one.
3. A lookup finds the last value that I put under a key, until I remove it. Changing one key changes no other.
4. A scan gives every key that's within its bounds, once, and no other.
5. A node shrinks when its children fall below the threshold for its size, and no empty node remains.
6. A key or a condition that doesn't match the map's parts is refused, even if nothing could match, and the map stays as it was.
7. A selection gives every key that meets all of its conditions, once, and no other. Its pages, joined, give the same.
8. A backwards scan gives exactly the forwards scan's entries, in reverse.
9. Removing by a selection removes exactly the keys that it would have given, and leaves no node empty or below its threshold.
10. In every scan, a text part that ignores case sorts as if each of the letters A to Z were its small letter. A map with no such part isn't affected.

## Other rules
- A refusal counts parts from 0, in its text too, as in "part 0 of a key is text, but was given int". A wrong number of fields is reported before a wrong kind.
- A refused `put` doesn't give its value back, so one that can't be copied is dropped.
- A selection's conditions are checked before the key that it resumes after. Within one condition, a refusal names the kind of the first wrong value in the list, or of the lower limit before the upper.
- Equal limits match their value if both include it, and otherwise nothing.
- Only a text part can ignore case. Describing any other kind that way is the caller's bug, and panics.
- Of keys that differ only in case, the first part that's spelled differently decides, as an ordinary text part in its direction would. So ascending, "ANN" is before "Ann" and "ann", and descending is the reverse.
- A bound or a limit on a part that ignores case includes or excludes every spelling of its text. A key to resume after stands for just its own spelling, so that pages miss no key.
