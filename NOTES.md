# Notes

## Open questions
None.

## Rules that must always hold
1. Keys come back in the order that comparing them part by part gives, even with negative numbers, descending parts and zero bytes in text.
2. Every key comes back just as I inserted it, and two different keys are never taken for one.
3. A lookup finds the last value that I put under a key, until I remove it. Changing one key changes no other.
4. A scan gives every key that's within its bounds, once, and no other.
5. A node shrinks when its children fall below the threshold for its size, and no empty node remains.
6. A key or a condition that doesn't match the map's parts is refused, even if nothing could match, and the map stays as it was.
7. A selection gives every key that meets all of its conditions, once, and no other. Its pages, joined, give the same.
8. A backwards scan gives exactly the forwards scan's entries, in reverse.
9. Removing by a selection removes exactly the keys that it would have given, and leaves no node empty or below its threshold.
10. In every scan, a text part that ignores case sorts as if each of the letters A to Z were its small letter. A map with no such part isn't affected.
11. Prepared conditions give exactly the entries, or the refusal, that the conditions themselves would give on that map at that moment.
12. A page with prepared conditions doesn't pay for their lists again, on a map with the parts that they were prepared for.

## Other rules
- A refusal counts parts from 0, in its text too, as in "part 0 of a key is text, but was given int". A wrong number of fields is reported before a wrong kind.
- A refused `put` doesn't give its value back, so one that can't be copied is dropped.
- A selection's conditions are checked before the key that it resumes after. Within one condition, a refusal names the kind of the first wrong value in the list, or of the lower limit before the upper.
- Equal limits match their value if both include it, and otherwise nothing.
- Only a text part can ignore case. Describing any other kind that way is the caller's bug, and panics.
- Of keys that differ only in case, the first part that's spelled differently decides, as an ordinary text part in its direction would. So ascending, "ANN" is before "Ann" and "ann", and descending is the reverse.
- A bound or a limit on a part that ignores case includes or excludes every spelling of its text. A key to resume after stands for just its own spelling, so that pages miss no key.
