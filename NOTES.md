# Notes

## Rules that must always hold
1. Keys come back in the order that comparing them part by part gives, even with negative numbers, descending parts and zero bytes in text. A text part that ignores case compares as if each of the letters A to Z were its small letter.
2. Every key comes back just as I inserted it, and two different keys are never taken for one.
3. A lookup finds the last value that I put under a key, until I remove it. Changing one key changes no other, and removing by a selection removes exactly the keys that it would have given.
4. A scan gives every key that's within its bounds, or that meets all of its conditions, once, and no other. A selection's pages, joined, give the same as one scan.
5. A node shrinks when its children fall below the threshold for its size, and no empty node remains, whether keys are removed singly or by a selection.
6. A key or a condition that doesn't match the map's parts is refused, even if nothing could match, and the map stays as it was.
7. A backwards scan gives exactly the forwards scan's entries, in reverse.
8. Prepared conditions give exactly the entries, or the refusal, that the conditions themselves would give on that map at that moment.
9. A page with prepared conditions doesn't pay for their lists again, on a map with the parts that they were prepared for.

## Other rules
- A refusal counts parts from 0, in its text too, as in "part 0 of a key is text, but was given int". A wrong number of fields is reported before a wrong kind.
- Within one condition, a refusal names the kind of the first wrong value in the list, or of the lower limit before the upper.
- A refused `put` doesn't give its value back, so one that can't be copied is dropped.
- Equal limits match their value if both include it, and otherwise nothing.
- On a part that ignores case, a key to resume after stands for just its own spelling, so that pages miss no key.
