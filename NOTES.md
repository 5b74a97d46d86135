# Notes

## Open questions
- **Which kinds of part are there?** SPEC.md names text, dates and numbers, and gives no list. A part is a whole number, a float, a Bool, a date, a text or bytes. No part is optional.
- **What are the thresholds?** SPEC.md gives none. The four sizes hold 2 to 4, 4 to 16, 13 to 48 and 37 to 256 children. The ranges overlap, so that adding and removing one key over and over doesn't change a node's size each time.
- **Are -0.0 and 0.0 one key?** They're two, with -0.0 first, since each has to come back as it was inserted. So (-0.0, "b") comes before (0.0, "a"), and a range that starts at 0.0 leaves out -0.0, though `==` says that the two fields are equal. If they were one key, a -0.0 would come back as 0.0. Every NaN is one key, which comes after infinity.
- **Should a key print, and should two maps compare with `==`?** SPEC.md asks for neither, and neither compiles. A caller takes the fields apart, or compares the entries.

## Rules that must always hold
1. Keys come back in the order that comparing them part by part gives, even with negative numbers, descending parts and zero bytes in text.
2. Every key comes back just as I inserted it, and two different keys are never taken for one.
3. A lookup finds the last value that I put under a key, until I remove it. Changing one key changes no other.
4. A scan gives every key that's within its bounds, once, and no other.
5. A node shrinks when its children fall below the threshold for its size, and no empty node remains.
6. A key that doesn't match the map's parts is refused, and the map stays as it was.

## Other rules
- A refusal counts parts from 0, in its text too, as in "part 0 of a key is text, but was given int". A wrong number of fields is reported before a wrong kind.
- A refused `put` doesn't give its value back, so one that can't be copied is dropped.
