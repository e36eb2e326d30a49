# Reviews

## 2027-01-06, at 4dfe497
**No bug found.**

### What I tried
All of this ran in built programs, in a separate project that added the package.
- Random series of edits, cursor moves, cuts, pastes, change sets and comparisons, beside a plain
  list, with old versions checked at the end. The proofs are for Int, so the items were optionals,
  optional Text, Bools, empty records, floats and vectors, at sizes from 0 to 262,144, and bytes at
  2^25. The sizes up to 5,000 also ran as JavaScript.
- The smallest and largest Int as a position in each call, pasting up to exactly 2^48 items and past
  that, a caret where several edits meet, and inverting an inverse.
- Sorting a million items with three keys, NaNs, an invalid order, functions that fail, printing
  nested vectors, and vectors nested 200,000 deep.
- Timing `==` and `compare` while changing the size, the type of item, the limit or the edit.
- README's three examples, and a release of a program with a claim of its own about a cursor.

### For the owner to decide
Each of these gives the right answer, in the time that README allows.
1. **Is it all right that comparing is slow after one cut and paste?** In 2 million random letters,
   cut 100,000..140,000, paste it at 1,500,000, and compare the two versions. At a limit of 100,000
   it takes 50 s to find the two edits. At a limit of 1,000 it takes 9 ms, but gives one edit that
   covers most of the text. The time grows as the square of what was moved. README's warning names
   only unrelated vectors, but any editor with a clipboard can get here.
2. **Should `==` skip what's shared as well as `compare` does?** Double 10,007 random bases until
   there are over 2^32, and split and rejoin a copy at 100 random places. `==` on the two takes
   0.8 s, and 6 s at 2^47 items, where `compare` with a limit of 0 takes under 2 ms.
3. **Should a long `splice` be logarithmic?** README names this gap. Removing nearly all of 2^46 or
   more items took up to 270 µs, where `cut_to` took 10 µs. Few users would notice.

The limits that you've already settled are as they were described: a run of equal items, a slice's
wide leaves, repeated finishes and tall nested vectors.

### What README called proved
I made these three slips in a scratch copy, and `stet prove` still passed. README now names each gap.

| Slip | Do the tests catch it? |
|-|-|
| `invert` and `compare` put a replacement of up to 8,192 items in one leaf | No |
| A cursor searches from the root for each leaf, if the vector has a patch, as after a push | Yes |
| `ChangeSet.of` calls every bad range `ReversedRange` | Yes |

## 2027-01-06, a second review, at db836bb
**Two bugs, both of time.** I found no wrong answer, lost item or panic.

README says that `==` and `compare` skip what two versions share, "unless the items hold floats or
have an `equals` of their own". In both bugs the items do neither, and the time is linear anyway.

### Bug 1: in a JavaScript build, comparing two versions skips nothing
**Input.** Push 3,000 random `u8`s below 4 into a builder, and double the vector 20 times with
`a = a.concat(a)`. That's the size of the demo's genome. Let `b = a.set(a.size() - 1, 9)`. Export
`a.compare(b, 10)` and `a == b`, build with `--lib js`, and call them from node.

**Right.** One edit, and false, in milliseconds, as the same source gives with `--lib wasm`. README
makes no exception for JavaScript.

**What it did.** It gave those answers, in these times:

| Items | `compare`, js | `compare`, wasm | `==`, js | `==`, wasm |
|-|-|-|-|-|
| 50 million, not doubled | 0.8 s | 0.07 ms | 0.4 s | 0.6 ms |
| 3.1 billion, as above | 45 s | 0.2 ms | 46 s | 66 ms |

With over 2^47 Ints, I stopped 100 rounds of cutting, pasting and comparing after three minutes.
They take 61 ms as WebAssembly, and 144 ms as JavaScript without the comparisons.

### Bug 2: comparing two versions skips nothing if the items hold a Set or a Map
**Input.** In a native build, make a vector `v` of a million `data Row { id: Int, tags: Set<Text> }`,
with the ids 0 and up and the tags "new" and "paid". For each i in 0..1000, call
`v.compare(v.set(i * 199, row), 10)`, where `row` has the id -1.

**Right.** One edit each, in about 43 ms for them all, as when `tags` is a `List<Text>`. The row has
no float and no `equals`, and `stet doc` shows no `equals` for a Set or a Map.

**What it did.** It found the edits in 24 s. One `==`, with only the last row changed, takes 6 ms at
200,000 rows and 52 ms at 2 million, against under 0.05 ms with the list. That `==` is as slow with
a `Map<Text, Int>`, or with the row in a `Frozen`.

### For the owner to decide
README allows the first three, and the fourth comes from a documented rule of the language.
1. **Should a comparison keep a long removal in one piece?** Remove a stretch of 1 million from 50
   million random bases, set 10 others at random, and compare at a limit of 2^62. It gives 242,985
   edits for those 11, in 3 s. With 100 sets it takes 28 s. Removing 1,000 of 2 million random
   letters, with one set further on, gives 38 edits for 2. They change no more items than the real
   edits did, but an editor would show a deleted paragraph as dozens of scraps.
2. **Should `insert_next` be as quick as its twin?** In 40 million Ints, 5 million calls take 7.9 s,
   against 0.06 s for `insert_previous`. Emptying that vector takes 3 s by `remove_next`, against
   0.3 s by `remove_previous`.
3. **Should `Vector.of` give back a short list's spare room?** Truncate a list of a million Ints to
   10, make a vector of it, and keep 200 of those. That peaks at 1.5 GB, against 24 MB with 40 items.
4. **Should README say where edits don't work in place?** Making 2 million lines of text, and then
   200,000 sets as `v = v.set(…)`, takes 0.2 s. Inside `tasks.isolated` it takes 3 s, and as
   JavaScript 1.9 s. `stet doc HOW.frozen` says that edits copy in JavaScript, in Go and usually in
   a server's request. I didn't try the last two.

### What I tried
All of this ran in separate projects that added the package.
- Random edits, cursor strokes, change sets and comparisons beside a plain list, starting from 0 to
  9,000 items, for 15 more types of item. They included types that hold vectors of themselves, Maps,
  Sets, Boxes, Frozens, arrays of 3 and 1,600 bytes, a ranged Int and a type with its own `equals`.
- The same series on 600,000 Ints, natively, in `tasks.isolated`, as JavaScript and as WebAssembly.
  Cuts and pastes in over 2^47 items gave the same checksum as JavaScript and as WebAssembly.
- Which of 12 types of item `==` and `compare` skip, and a NaN inside a shared Frozen, Box, Map,
  record, vector or change set.
- Sorting 300,000 rows by borrowed, tuple and float keys, with many ties, both zeros and NaNs.
- Functions that sleep in several tasks at once, or edit a copy of the vector being walked. A cursor
  with an unwritten edit as an iterator, and printing text with quotes and line breaks.
- The time and peak memory of 18 patterns of use at 100,000, 2 million and 40 million items, such as
  a queue, pushes and pops across a leaf's end, kept cursors and many tiny cuts.
- A release of a caller, with and without `must only panic explicitly`.
