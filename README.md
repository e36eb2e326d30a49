# rrb

An immutable vector for Stet programs. Every edit returns a new version and leaves the old one
usable, and versions share what they have in common. Indexing, updating, splitting and joining take
logarithmic time, so it suits a long undo history, or cutting and splicing very long sequences.

Add it to a project with `stet add PATH/TO/THIS/FOLDER local/rrb`, and then:

```stet
import local/rrb { Builder, Vector }

fn main() {
  first = Vector<Int>.of([3, 1, 2])
  second = first.push(4).set(0, 5)
  Console.print("{first} {second}")  // [3, 1, 2] [5, 1, 2, 4]

  (left, right) = second.split(1)
  Console.print("{right.concat(left)} {second.sorted()}")  // [1, 2, 4, 5] [1, 2, 4, 5]

  var squares = Builder<Int>.new()
  for n in 1..=4 { squares.push(n * n) }

  var cursor = squares.finish().cursor(2)  // It stands between 4 and 9.
  cursor.remove_previous()
  cursor.insert_next(0)
  Console.print("{cursor.vector()}")  // [1, 0, 9, 16]
}
```

demo/main.stet has an editor's undo history, and a splice in three billion bases.

## The interface
| `Vector<T>` | Time |
|-|-|
| `Vector.new()`, `size()`, `is_empty()`, a copy | constant |
| `get(at)`, `first()`, `last()`, `set(at, item)`, `insert(at, item)`, `remove(at)` | log n |
| `push(item)`, and `pop()`, which returns `(rest, last)` | log n, and constant for most calls |
| `split(at)`, `concat(other)`, `slice(start, end)`, `splice(start, end, other)` | log n |
| `Vector.of(list)`, `list()`, printing | n |
| `==` | n, but it skips shared leaves, except as "Where nothing is skipped" says below |
| `each(f)`, `map(f)`, `filter(f)`, `fold(initial, f)`, `find_where(f)`, `for item in v.iter()` | n |
| `partition_point(f)`, a binary search | log n calls of `f` |
| `sorted()`, `sorted_by(key)`, `sorted_with(before)`, all stable | n log n |

`Vector.of` keeps none of its list's spare room.

A **`Builder<T>`** has `push`, `extend`, `size` and `finish`, and builds a vector in linear time.
Each `finish` builds all the branches again, so to keep a version at every step, push onto a vector.

A **`Cursor<T>`** comes from `cursor(at)` or `iter()`, and stands between two items, as a caret
does.
- It moves with `next()`, `previous()` and `seek(at)`, and has `position()` and `size()`.
- `peek_next`, `set_next`, `insert_next` and `remove_next` act on the item after it, and each has a
  `_previous` twin.
- `cut_to(mark)`, `paste_next(vector)` and `paste_previous(vector)` edit many items at once. See
  "Cutting and pasting" below.
- `vector()` returns a version with its edits so far, and usually copies only the latest of them.
  The vector that it came from never changes.
- A full walk takes linear time, either way. Edits are gathered in a copy of their leaf, and cost
  one logarithmic write for each leaf that a walk passes or fills. Stepping to and fro across a
  leaf's end costs no more, but a `seek` out of the copy writes it at once. So for scattered edits,
  the vector's own `set` is cheaper.

Positions count from 0, and a range leaves out its end. Reading where there's no item returns none.
An edit or a move fails with `OutOfRange` or `ReversedRange` for a bad position, or with `TooLong`
if it would pass `max_size`, which is 2^48 items. A failure of your own function is passed on.

An edit works in place if nothing else needs the old version, as in `v = v.insert(at, item)`.
Otherwise it copies a leaf, so `T` has to be `Owned + Copy`. Leaves widen as a vector grows:

| Items in the vector | under 262,144 | 1 million | 5 million | 2^25 (34 million) or more |
|-|-|-|-|-|
| Items in a full leaf | 32 | 128 | 1,024 | 8,192 |

In between, the width doubles each time that the size does. So hold items as `Frozen<T>` if they
can't be copied, or if they're large and you keep many versions of a vector that has millions of
them. An item can't borrow, so text goes in as a Text.

A vector that was cut from a longer one shares that one's leaves, so they start out as wide as they
were. An edit that copies such a leaf splits it to the table's width, so a history of edits pays for
each wide leaf once. But edits that all start from one version each copy a wide leaf again, apart
from a `set` of a slice that's still unedited. If you keep many of those, rebuild the slice first,
with `Vector.of(slice.list())`.

`==` may compare an item more than once in a tree with four or more levels of branches, which a list
needs from 2^31 items, and joins from a few million. If such vectors are nested in one another, its
time doubles at each level.

## Cutting and pasting
```stet
import local/rrb { Vector }

fn main() {
  var cursor = Vector<Int>.of([1, 2, 3, 4, 5]).cursor(3)
  clipboard = cursor.cut_to(1)  // The mark may be on either side.
  Console.print("{clipboard} {cursor.vector()} {cursor.position()}")  // [2, 3] [1, 4, 5] 1

  cursor.seek(3)
  cursor.paste_previous(clipboard)  // The cursor ends after the new items, as in typing.
  Console.print("{cursor.vector()} {cursor.position()}")  // [1, 4, 5, 2, 3] 5

  cursor.paste_next(clipboard)  // It ends before them.
  Console.print("{cursor.vector()} {cursor.position()}")  // [1, 4, 5, 2, 3, 2, 3] 5
}
```

**A cut** removes the items between the cursor and a mark, returns them in their order, and leaves
the cursor where they were. The mark is a position in the cursor's items as they now stand, from 0
to its size. Any other fails with `OutOfRange`.

**A paste** puts a vector's items in at the cursor, in their order, or fails with `TooLong`.

Both take logarithmic time, however many items they move, and share nodes with the clipboard. Each
writes to the tree at once, so for an item or two, inserting or removing is cheaper. Cutting to
where the cursor stands, or pasting an empty vector, changes nothing.

## Change sets
A **`ChangeSet<T>`** is an immutable list of edits, all in the original's positions. An `Edit`
replaces the range from its `start` to its `end` by a vector.

```stet
import local/rrb { ChangeSet, Edit, Vector }

fn letters(text: Str) -> Vector<Char> { Vector.of(text.char_list()) }

fn main() {
  // A genome tool applies its variants, given in any order, and moves an annotation.
  reference = letters("acgtacgt")
  variants = ChangeSet.of(reference.size(), [
    Edit { start: 6, end: 8, replacement: letters("") },
    Edit { start: 1, end: 3, replacement: letters("TTT") },
  ])

  sample = variants.apply(reference)
  Console.print("{sample}")  // ['a', 'T', 'T', 'T', 't', 'a', 'c']
  Console.print("{variants.carry(4, :before)}")  // 5
  Console.print("{variants.invert(reference).apply(sample) == reference}")  // true

  // An editor asks what has changed since the last save.
  found = letters("abcdefgh").compare(letters("aXcdefh"), 1000)
  if found.is_over_limit { Console.print("too many changes to list one by one") }
  for change in found.changes.edits() {
    Console.print("{change.start}..{change.end} {change.replacement}")  // 1..2 ['X'], then 6..7 []
  }
}
```

| For k edits and n items | Time |
|-|-|
| `ChangeSet.of(original_size, edits)` | k log k |
| `edits()`, `original_size()`, `result_size()` | constant |
| `apply(original)`, `invert(original)` | k log n, and they share the original's nodes |
| `carry(at, side)` | log k |
| `first.compare(second, limit)` | at worst n (d + 1), where d is the limit or the fewest, if that's less |

**Making one** orders the edits by start, then by end, and then as given, and merges or drops none.
It fails with the first of these that applies:
1. `InvalidSize`, if no vector can have that size.
2. `OutOfRange` or `ReversedRange`, for the list's first bad range.
3. `Overlap`, if each of two edits starts before the other ends. It has your indexes of the first
   such neighbors in the set's order, lower first.
4. `TooLong`, if the final size is over `max_size`.

**Applying and inverting** fail only with `WrongSize`, for a vector of another size. The inverse's
edits undo the ones at the same indexes.

**Carrying** takes a caret from 0 to the original's size, or fails with `OutOfRange`. The edits
before it shift it, including a range that ends there, but not one that starts there. If there are
insertions exactly there, or it's strictly inside a range, it lands `:before` or `:after` their new
items, as you choose.

**Comparing** finds the fewest items to remove plus insert. No edit is empty, and no two touch. If
the fewest is over the limit, `is_over_limit` is true, and one edit covers what's left without the
longest common start and then the longest common end. A limit below 0 fails with `NegativeLimit`.
- No two neighboring edits are left apart if one edit could replace both, with the same result, and
  with no more items removed plus inserted. So a deleted sentence usually comes back whole.
- The edits may still differ from the ones that you made, since two vectors can't always tell what
  was done. An edit may stand elsewhere, and one in text that repeats may come back as several.
- It copies neither vector, and its search takes memory in proportion to d.
- It skips what the two share, except as the next section says. So two versions usually take about
  d² log n, and a single insertion or removal, however long, needs no search.
- Only a node that's lined up with itself can be skipped. A stretch that repeats, such as a run of
  one letter, also matches when it's shifted, and is then read item by item. That won't finish in a
  vector of 2^48 equal items.

## Where nothing is skipped
Stet gives a package no way to ask whether two nodes are the same one. So `==` and `compare` skip
what versions share only where the language's own `==` does. Elsewhere they give the same answers,
but read every item that they'd have skipped. One small edit then takes linear time to find, and a
vector that was doubled to trillions of items is too long to compare.

**In every build, nothing is skipped if the item's type has any of these in it:**
- a Set, a Map or a Deque
- a float
- any other type with an `equals` of its own, such as a Vector

That's so at any depth, even in a `Frozen`, or in an optional that's always none. Take a million
rows that each have a Set of two tags, and a version with the last row set. `==` takes about 20 ms,
and `compare` 20 to 50 ms. With the tags in a List, each takes under 1 ms.

So in place of a Set, hold a sorted List, and in place of a Map, a sorted List of pairs. Hold a
Deque's or a Vector's items in a List, and a float as its `bits()`, which tells 0.0 from -0.0. Or
keep such parts outside the vector, and give each item an id for them.

**In a JavaScript or a Go build (`--lib js`, `--lib go`), nothing is skipped for any type of item.**
Take two versions of 3.1 billion bases, with the last one set. Each call takes 30 to 45 s as
JavaScript, and about 2 s as Go. As WebAssembly, `==` takes 0.1 s and `compare` a few ms at most.

So build with `--lib wasm`, which JavaScript calls in the same way, or for Go with `--lib c`.

In either case, if you know which range was edited, you can compare just the slices that have it.

## How it works
A branch has up to 64 children, and each node below the root has at least 16 entries. A branch finds
a position by dividing it by a radix, and corrects that from a table of sizes (node.stet, row.stet).
Cuts, joins and inserts change only the nodes along their seams (seam.stet). A join merges them, and
the leaves around them where two fit in one (balance.stet). The latest pushes, or a cursor's latest
edits, wait in a patch beside the tree (rrb.stet), so a keystroke's version shares the whole tree.

## Speed
bench/load/main.stet times three callers. These figures are from one noisy machine.

| Caller | Work | Time | Memory |
|-|-|-|-|
| An editor | 500,000 keystrokes and versions of 2 million characters, 100,000 screens read | 0.7 s | 162 MB |
| A genome tool | 250 million bases, 100,000 moves, 6 million random sets and reads, a map | 2.0 s | 515 MB |
| A table | 5 million Ints and 200,000 lines, pushed, sorted, walked, edited and popped | 2.3 s | 81 MB |

bench/main.stet times each operation. With a million Ints, a push took 20 to 30 ns, a cursor's step
2 ns and a random `get` 100 ns. Keeping the old version, a `set` took 1.2 µs, an insert 1.5 µs and a
split 3 µs. With 50 million, whose leaves take 64 KB, those three took 5 to 13 µs.

Cutting a random stretch and pasting it elsewhere, keeping the old version, took 13 µs with a
million Ints, 49 µs with 50 million and 63 µs with 2^48.

With 50 million bases, applying 300 scattered edits took 2 ms, and a million took 1.1 s. Finding
the 300 again took 35 ms, or 0.4 s in a copy that shared nothing, and finding 5,000 took 3 s. Two
unrelated vectors of 20,000 bases took 6 s, so give a limit where that can happen.

## What's proved
The proofs are for vectors of Int. Other types of item run the same code, but aren't proved unless a
rule says so. proved.stet has the laws that take several calls.

**The answers**
- Making, reading, setting, pushing, popping, inserting, removing, splitting, slicing, splicing and
  joining give the same items as on a plain list. So splitting and then joining restores the items.
- A builder gives the items that were added, and a cursor moves, edits, cuts and pastes as a caret
  in a plain list would. Pasting what was just cut, in either form, restores the items.
- Those calls are refused exactly when a position is out of range, a range is reversed or the result
  would be too long. The failure says which, and has the bad position or range. A cursor that
  refuses a call keeps its items and its position.
- Two vectors are equal exactly when their items are.
- `map`, `filter`, `fold` and `find_where` give a plain list's answers, for any function that has no
  effects and can't fail. So does `partition_point`, if the items that pass come first. `each`,
  given a function that records its calls, visits every item once and in order.
- The three sorts lose nothing, put the items in order and keep ties as they were. That's for
  `sorted` of Ints, or of floats with no NaN, for `sorted_by` with any Int key that can't fail, and
  for `sorted_with` with any strict order that can't fail, such as `<`. With `<=`, ties can change
  places. The proof rests on std's claims for its sorts.

**Change sets**
- A change set has the edits that it was given, in the order above. Making one is refused exactly
  when one of the four checks above fails, and by the first that does.
- `apply` gives what the edits give on a plain list, and the inverse undoes each edit and gives back
  the original. Both refuse a vector of another size, and nothing else.
- `carry` puts a caret where the rule above says, inside the result, and refuses only a position
  that's out of range.
- Applying a comparison to the first vector gives the second, for any limit from 0 up. No edit is
  empty, and no two touch.
- One edit that gives the same result as two neighbors in a comparison always removes and inserts
  more items than they do, wherever it stands.
- A comparison is over the limit exactly when every change set between the two removes and inserts
  more items than that, and it then has the one edit above. Otherwise it removes and inserts the
  fewest possible.
- A comparison depends only on the items and the limit.

Old versions can't change, because the language doesn't let a shared `Frozen` change.

**The shape**
- A vector of n items has no branches, or at most log16(n / 2) levels of them.
- Its items are all in that tree, apart from a patch of recent edits. The patch holds at most 64
  items or n / 2,048, whichever is more, and never over 16,384.
- No leaf has over 8,192 items. Nor is it wider than the table of leaves gives for its vector, or
  for a longer one that it was made from. That second limit is only tested for the replacements
  that `invert` and `compare` make, and for a vector that they're put into.
- A cursor that only reads keeps its place in the tree: `next` and `previous` never leave a branch
  that has the item that they're going to. That's proved for a vector with no patch. It's only
  tested for one that has a patch, as a vector does after a push or a cursor's edit.

**How calls end**
- Every loop and recursion in the package ends, if your functions do.
- No index, sum or conversion in the package fails, and it meets the preconditions of what it calls.
  A few things are still checked at run time, and panic: a builder that's given over 2^48 items, a
  count that passes 2^63, and a stack with no room for a tree's 12 levels. Running out of memory,
  and panics inside std or your own functions, aren't covered.

## What's only tested
- Time and memory. The proofs bound the tree's shape, but count no steps or bytes. The tests measure
  that an edit copies only its path or its seam, at sizes up to 5 million and at 2^48, that versions
  of a slice cost about what a new vector's do, that a set, an insert, a removal or a split of an
  unshared version copies no items, that an editing walk writes each leaf once, and that a cursor
  which turns back copies only a few items for each step.
- That a vector keeps none of its list's spare room. test/memory.stet measures it in built code.
- What splicing costs. The tests measure that, at up to 2^48 items, it allocates at most twice what
  two splits and the joins do, and copies no items of an unshared version.
- What cutting and pasting cost. The tests measure that they copy only their seams at up to 2^48
  items, and no items of an unshared version.
- That `==` skips what two versions share, and compares no item twice in a tree with up to three
  levels of branches.
- That `==` and `compare` give the right answers for rows that hold a Set or a Map, and in a
  JavaScript build. What "Where nothing is skipped" says of their time was measured by hand.
- Which bad range or overlapping pair a refused change set names, and whether it calls that range
  `OutOfRange` or `ReversedRange`.
- What change sets and comparisons cost. The tests apply, invert and compare at over 2^47 items, and
  measure what's copied. test/large.stet applies 200,000 edits, and finds 300 in 50 million bases
  within a second.
- That a join merges small leaves, and that a finished vector's leaves are full. The last is proved
  only of the steps that pack them.
- The order and the number of the calls that `map`, `filter`, `fold` and the searches make, and that
  a failure of your function reaches you.
- Printing, and where a NaN is sorted.

The tests also run generated series of edits and cursor moves beside a plain list, and check the
tree's shape. Some keep every version and then check them all, and others edit Text in place.
test/large.stet runs the built code: it cuts and joins a vector of over 2^47 items, edits one of 70
million, and walks one of ten million. test/owned_text.stet edits 270,000 lines of text in place, and
edits one version on several threads at once. Both also cut and paste at a cursor.
