# rrb

This package gives Stet programs an immutable vector. Every edit returns a new version and leaves
the old one usable, and versions share what they have in common. Indexing, updating, splitting and
joining take logarithmic time. So an editor can use it to keep a long undo history, and a genome
tool to cut and splice billions of bases.

## Getting started
Add it to your project with `stet add PATH/TO/THIS/FOLDER local/rrb`. This program edits a vector,
and keeps each version:

```stet
import local/rrb { Vector }

fn main() {
  first = Vector<Int>.of([3, 1, 2])
  second = first.push(4).set(0, 5)
  Console.print("{first} {second}")  // [3, 1, 2] [5, 1, 2, 4]

  (left, right) = second.split(1)
  third = right.concat(left)
  Console.print("{third}")  // [1, 2, 4, 5]

  // A cursor stands between two items, as a caret does, and edits a version of its own.
  var cursor = third.cursor(2)
  cursor.insert_previous(3)
  clipboard = cursor.cut_to(1)
  cursor.seek(3)
  cursor.paste_previous(clipboard)
  Console.print("{clipboard} {cursor.vector()}")  // [2, 3] [1, 4, 5, 2, 3]

  // To undo, go back to an earlier version.
  Console.print("{third}")  // [1, 2, 4, 5]
}
```

There are also builders, stable sorts, change sets and comparisons, which "The calls" describes.
Read "Costs" before you compare long vectors, or build for JavaScript or Go. demo/main.stet has an
editor's undo history, and a splice in three billion bases.

## What's proved
The proofs are for vectors of Int. Other types of item run the same code, but aren't proved unless a
rule says so. Old versions can't change, because the language doesn't let shared nodes change.

**Vectors, builders and cursors**
- Making, reading, setting, pushing, popping, inserting, removing, splitting, slicing, splicing and
  joining give the same items as on a plain list. So splitting and then joining restores the items.
- A builder gives the items that were added, and a cursor moves, edits, cuts and pastes as a caret
  in a plain list would. Pasting what was just cut restores the items.
- Those calls are refused exactly when a position is out of range, a range is reversed or the result
  would be too long. The failure says which, and has the bad position or range. A cursor that
  refuses a call keeps its items and its position.
- Two vectors are equal exactly when their items are.
- `map`, `filter`, `fold` and `find_where` give a plain list's answers, for any function that has no
  effects and can't fail. So does `partition_point`, if the items that pass come first. `each`,
  given a function that records its calls, visits every item once and in order.
- The sorts lose nothing, put the items in order and keep ties as they were. That's for `sorted` of
  Ints or of floats with no NaN, `sorted_by` with an Int key, and `sorted_with` with a strict order
  such as `<`, if your function can't fail. The proof rests on std's claims for its sorts.

**Change sets and comparisons**
- A change set has the edits that it was given, in order. Making one is refused exactly when one of
  its four checks fails, and by the first that does.
- `apply` gives what the edits give on a plain list, and the inverse undoes each edit and gives back
  the original. Both refuse a vector of another size, and nothing else.
- `carry` puts a caret where its rule says, and refuses only a position that's out of range.
- Applying a comparison to the first vector gives the second, for any limit from 0 up. The answer
  depends only on the items and the limit.
- A comparison is over the limit exactly when every change set between the two removes and inserts
  more items than that, and it's then one edit of all that's between the common start and end.
  Otherwise it removes and inserts the fewest possible.
- No edit in a comparison is empty, no two touch, and no two neighbors could be one without changing
  more items.

**The tree's shape**
- A vector of n items has no branches, or at most log16(n / 2) levels of them.
- Its items are all in that tree, apart from a patch of recent edits. The patch holds at most 64
  items or n / 2,048, whichever is more, and never over 16,384.
- No leaf has over 8,192 items. Nor is it wider than the table under "Costs" gives for its vector,
  or for a longer one that it was made from, except in what comes from `invert` or `compare`.
- A cursor that only reads keeps its place in a vector with no patch: `next` and `previous` never
  leave a branch that has the item that they're going to.

**How calls end**
- Every loop and recursion in the package ends, if your functions do.
- No index, sum or conversion in the package fails, and it meets the preconditions of what it calls.
  Three things are still checked at run time, and panic: a builder that's given over 2^48 items, a
  count that passes 2^63, and a stack with no room for a tree's 12 levels. Running out of memory,
  and panics inside std or your own functions, aren't covered.

## What's only tested
- Time and memory are only tested, since the proofs count no steps or bytes. The tests measure what
  edits, splices, cursors, change sets and comparisons allocate, in vectors of up to 2^48 items.
  They check that an unshared version is edited in place, that `==` and `compare` skip what's
  shared, and that a vector keeps none of its list's spare room. The times under "Costs" were
  measured by hand.
- A test checks that the replacements which `invert` and `compare` make keep to the table of leaf
  widths, and that a vector does once they're put into it. Others check that a join merges small
  leaves, and that a finished vector's leaves are full.
- A cursor's keeping its place is only tested in a vector that has a patch, as one does after a push
  or a cursor's edit.
- Tests check which bad range or overlapping pair a refused change set names, whether it calls that
  range `OutOfRange` or `ReversedRange`, and when two change sets are equal.
- They check the order and the number of the calls that `map`, `filter`, `fold` and the searches
  make, and that a failure of your function reaches you.
- They check printing, where a NaN is sorted, and that `==` and `compare` are right for floats, for
  rows that hold a Set or a Map, and in a JavaScript build.

The tests also run generated series of edits and cursor moves beside a plain list, and check the old
versions afterward. The scripts in test/ run built code on very long vectors, on Text, and on
several threads at once.

## The calls
Positions count from 0, and a range leaves out its end. Reading where there's no item returns none.
An edit or a move fails with `OutOfRange` or `ReversedRange` for a bad position, or with `TooLong`
if it would pass `max_size`, which is 2^48 items. A failure of your own function is passed on.

An item has to be `Owned + Copy`. So text goes in as a Text, and a value that can't be copied goes
in as a `Frozen`.

### Vectors and builders
| To | Call |
|-|-|
| Make one | `Vector.new()`, `Vector.of(list)` |
| Read it | `size()`, `is_empty()`, `get(at)`, `first()`, `last()`, `list()` |
| Edit one item | `set(at, item)`, `insert(at, item)`, `remove(at)`, `push(item)`, and `pop()`, which returns `(rest, last)` |
| Cut and join | `split(at)`, `concat(other)`, `slice(start, end)`, `splice(start, end, other)` |
| Go through it | `each(f)`, `map(f)`, `filter(f)`, `fold(initial, f)`, `for item in v.iter()` |
| Search it | `find_where(f)`, and `partition_point(f)`, which is a binary search |
| Sort it, keeping ties in order | `sorted()`, `sorted_by(key)`, and `sorted_with(before)`, which needs `<` and not `<=` |

A vector prints as a list does. A `Builder<T>` assembles one in bulk, with `new`, `push`, `extend`,
`size` and `finish`.

### Cursors
A `Cursor<T>` comes from `cursor(at)` or `iter()`. The vector that it came from never changes, and
`vector()` returns a version with its edits so far.
- It moves with `next()`, `previous()` and `seek(at)`, and has `position()` and `size()`.
- `peek_next`, `set_next`, `insert_next` and `remove_next` act on the item after it, and each has a
  `_previous` twin.
- `cut_to(mark)` removes the items between the cursor and a mark on either side, returns them in
  their order, and leaves the cursor where they were. The mark is a position in the items as they
  now stand, from 0 to their size.
- `paste_previous(vector)` leaves the cursor after the new items, as typing does, and
  `paste_next(vector)` leaves it before them. An empty cut or paste changes nothing.

### Change sets and comparisons
A `ChangeSet<T>` is an immutable list of edits, all in the original's positions. An `Edit` replaces
the range from its `start` to its `end` by a vector.

```stet
import local/rrb { ChangeSet, Edit, Vector }

fn letters(text: Str) -> Vector<Char> { Vector.of(text.char_list()) }

fn main() {
  // A genome tool applies its variants, given in any order, and moves an annotation.
  reference = letters("acgtacgt")
  variants = ChangeSet.of(reference.size(), [
    Edit { start: 6, end: 8, replacement: letters("") },
    Edit { start: 1, end: 3, replacement: letters("TTT") },
  ])

  sample = variants.apply(reference)
  Console.print("{sample}")  // ['a', 'T', 'T', 'T', 't', 'a', 'c']
  Console.print("{variants.carry(4, :before)}")  // 5
  Console.print("{variants.invert(reference).apply(sample) == reference}")  // true

  // An editor asks what has changed since the last save.
  found = letters("abcdefgh").compare(letters("aXcdefh"), 1000)
  if found.is_over_limit { Console.print("too many changes to list one by one") }
  for change in found.changes.edits() {
    Console.print("{change.start}..{change.end} {change.replacement}")  // 1..2 ['X'], then 6..7 []
  }
}
```

**Making one** orders the edits by start, then by end, and then as given, and merges or drops none.
It has `edits()`, `original_size()` and `result_size()`. It fails with the first of these that
applies:
1. `InvalidSize`, if no vector can have that size.
2. `OutOfRange` or `ReversedRange`, for the list's first bad range.
3. `Overlap`, if each of two edits starts before the other ends, even if one of them is empty. It
   has your indexes of the first such neighbors in the set's order, lower first.
4. `TooLong`, if the final size is over `max_size`.

**Applying and inverting** fail only with `WrongSize`, for a vector of another size. The inverse's
edits undo the ones at the same indexes.

**Carrying** takes a caret from 0 to the original's size, or fails with `OutOfRange`. The edits
before it shift it, including a range that ends there, but not one that starts there. If there are
insertions exactly there, or it's strictly inside a range, it lands `:before` or `:after` all their
new items, as you choose.

**Comparing** finds the fewest items to remove plus insert. If that's over the limit,
`is_over_limit` is true, and one edit covers what's left without the longest common start and then
the longest common end. A limit below 0 fails with `NegativeLimit`.

A deleted sentence usually comes back as one edit. But two vectors can't always tell what was done,
so an edit may stand elsewhere than yours did. In text that repeats, one long paste can come back as
thousands of edits.

## Costs
Here n is the number of items, k is the number of edits, and d is the fewest items to remove plus
insert, or the limit if that's less.

| Calls | Time |
|-|-|
| Copying a vector, asking for a size, and `edits()` | constant |
| `push` and `pop` | log n, and constant for most calls |
| Reading or editing one item, cutting, joining, splicing and pasting | log n |
| `partition_point` | log n calls of your function |
| Building, listing, printing, traversing, `find_where` and a cursor's full walk either way | n |
| Sorting | n log n |
| `ChangeSet.of` | k log k |
| `apply` and `invert`, which share the original's nodes | k log n |
| `carry` | log k |
| `==` | n, less what it can skip as shared |
| `compare`, which copies neither vector and needs memory for d | d² log n for most pairs of versions, and n (d + 1) at worst |

### What an edit copies
An edit works in place if nothing else needs the old version, as in `v = v.insert(at, item)`.
**In JavaScript, in Go and in `tasks.isolated`, edits copy even then.** An edit that copies takes
one leaf and the branches above it. Leaves widen as a vector grows, doubling with its size between
the ends of this table:

| Items in the vector | under 262,144 | 1 million | 5 million | 2^25 (34 million) or more |
|-|-|-|-|-|
| Items in a full leaf | 32 | 128 | 1,024 | 8,192 |

- If you keep many versions of millions of large items, hold each item as a `Frozen`.
- A slice shares its source's wide leaves. An edit splits the one that it copies, so a history pays
  for each once. But edits that all start from one version each copy it again, apart from a `set` of
  an unedited slice. If you keep many of those, rebuild it first with `Vector.of(slice.list())`.
- A builder's `finish` builds all the branches again. To keep every step, push onto a vector.
- A cursor gathers edits in a copy of their leaf, and `vector()` usually copies only the latest. It
  writes once for each leaf that it passes or fills, even if it steps to and fro. But a cut, a paste
  or a `seek` out of the leaf writes at once. So for an item or two, insert or remove, and for
  scattered edits, use the vector's own `set`.
- `insert_next` is slower than its twin. In 40 million Ints, 5 million calls took 8 s, against
  0.06 s for `insert_previous`. `remove_next` is likewise slower than `remove_previous`.

### When comparing is slow
- One insertion or removal needs no search, however long it is. But comparing after a move takes the
  square of what was moved. In 2 million letters, moving 40,000 took about a minute, so **an editor
  should give a limit.** Two unrelated vectors of 20,000 bases took 6 s.
- A stretch that repeats, such as a run of one letter, also matches when it's shifted, and is then
  read item by item. That won't finish in a vector of 2^48 equal items.
- `==` can take seconds on versions of billions of items that were split and rejoined in many
  places. `compare` with a limit of 0 answers in milliseconds.
- `==` may compare an item more than once in a tree with four or more levels of branches, which a
  list needs from 2^31 items, and joins from a few million. If such vectors are nested in one
  another, its time doubles at each level.

### Where nothing is skipped
Stet gives a package no way to ask whether two nodes are the same one, so `==` and `compare` skip
what's shared only where the language's own `==` does. In these two cases they give the same answers
but read every item. If you know which range was edited, you can compare just those slices.
- **Nothing is skipped if the items hold a Set, a Map, a Deque, a float, or a type with its own
  `equals`,** such as a Vector. That's so at any depth, even in a `Frozen` or an optional that's
  always none. A million rows with a Set took 20 to 50 ms, against under 1 ms with a List. So hold a
  List in place of a collection, sorted for a Set or a Map, and a float as its `bits()`, which tells
  0.0 from -0.0. Or keep such parts elsewhere, and give each item an id.
- **Nothing is skipped in a JavaScript or a Go build.** Two versions of 3.1 billion bases took 30 to
  45 s as JavaScript, about 2 s as Go, and at most 0.1 s as WebAssembly. So build with `--lib wasm`,
  which JavaScript calls in the same way, or for Go with `--lib c`.

### Measured times
These figures are from one noisy machine. bench/main.stet times single calls, and
bench/load/main.stet times the last three rows.

| Work | Time |
|-|-|
| In a million Ints: a cursor's step, a push, a random `get` | 2 ns, 25 ns, 100 ns |
| A set, an insert or a split that keeps the old version | 1 to 3 µs in a million Ints, 5 to 13 µs in 50 million |
| A cut and a paste that keep the old version | 13 µs in a million Ints, 63 µs in 2^48 |
| In 50 million bases: applying 300 edits, or a million | 2 ms, 1.1 s |
| Finding those 300, the same in a copy that shares nothing, or finding 5,000 | 35 ms, 0.4 s, 3 s |
| An editor: 500,000 keystrokes and versions of 2 million characters, 100,000 screens read | 0.7 s and 162 MB |
| A genome tool: 250 million bases, 100,000 moves, 6 million random sets and reads, a map | 2.0 s and 515 MB |
| A table: 5 million Ints and 200,000 lines, pushed, sorted, walked, edited and popped | 2.3 s and 81 MB |

## How it works
The vector is a relaxed radix balanced tree. A branch has up to 64 children, and each node below the
root has at least 16 entries (node.stet, row.stet). Cuts and joins change only the nodes along their
seams (seam.stet), and then rebalance those (balance.stet). The latest pushes, or a cursor's latest
edits, wait in a patch beside the tree, so a keystroke's version shares the whole tree.

The public calls are in rrb.stet and vector/, and vector/widths.stet explains the promise about leaf
widths. compare.stet introduces comparing. proved.stet has the laws that take several calls, and the
top of rrb.tests says where each subject's tests are.
