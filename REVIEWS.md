# Reviews

## 2027-01-06, at 4dfe497
**No bug found.**

### What I tried
All of this ran in built programs, in a separate project that added the package.
- Random series of edits, cursor moves, cuts, pastes, change sets and comparisons, beside a plain
  list, with old versions checked at the end. The proofs are for Int, so the items were optionals,
  optional Text, Bools, empty records, floats and vectors, at sizes from 0 to 262,144, and bytes at
  2^25. The sizes up to 5,000 also ran as JavaScript.
- The smallest and largest Int as a position in each call, pasting up to exactly 2^48 items and past
  that, a caret where several edits meet, and inverting an inverse.
- Sorting a million items with three keys, NaNs, an invalid order, functions that fail, printing
  nested vectors, and vectors nested 200,000 deep.
- Timing `==` and `compare` while changing the size, the type of item, the limit or the edit.
- README's three examples, and a release of a program with a claim of its own about a cursor.

### For the owner to decide
Each of these gives the right answer, in the time that README allows.
1. **Is it all right that comparing is slow after one cut and paste?** In 2 million random letters,
   cut 100,000..140,000, paste it at 1,500,000, and compare the two versions. At a limit of 100,000
   it takes 50 s to find the two edits. At a limit of 1,000 it takes 9 ms, but gives one edit that
   covers most of the text. The time grows as the square of what was moved. README's warning names
   only unrelated vectors, but any editor with a clipboard can get here.
2. **Should `==` skip what's shared as well as `compare` does?** Double 10,007 random bases until
   there are over 2^32, and split and rejoin a copy at 100 random places. `==` on the two takes
   0.8 s, and 6 s at 2^47 items, where `compare` with a limit of 0 takes under 2 ms.
3. **Should a long `splice` be logarithmic?** README names this gap. Removing nearly all of 2^46 or
   more items took up to 270 µs, where `cut_to` took 10 µs. Few users would notice.

The limits that you've already settled are as they were described: a run of equal items, a slice's
wide leaves, repeated finishes and tall nested vectors.

### What README called proved
I made these three slips in a scratch copy, and `stet prove` still passed. README now names each gap.

| Slip | Do the tests catch it? |
|-|-|
| `invert` and `compare` put a replacement of up to 8,192 items in one leaf | No |
| A cursor searches from the root for each leaf, if the vector has a patch, as after a push | Yes |
| `ChangeSet.of` calls every bad range `ReversedRange` | Yes |
