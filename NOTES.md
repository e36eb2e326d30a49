# Notes

## Open questions
- SPEC.md says that the vector holds any element type. Editing a shared version copies a leaf, so
  items have to be `Owned + Copy`. Anything else that's owned goes in as a `Frozen<T>`, and borrowed
  text as a Text. Is that enough?
- SPEC.md gives no largest size, but joining a vector to itself doubles it at almost no cost, so a
  size could overflow. A vector holds up to 2^48 items, as a List does, and refuses to grow further.
- Leaves widen with a vector's length, since generic code can't ask how large an item is. That makes
  long vectors much faster to read and to edit in place, but a kept version of one costs a whole
  leaf: 64 KB for 50 million Ints, or about 100 KB for 5 million lines of text. Is that the right
  trade? `leaf_width_for` in node.stet sets it.
- A slice shares the wide leaves of the vector that it came from, until edits split them. So edits
  that all start from one version of it each copy a wide leaf. 10,000 such versions of 20,000 Ints
  from 40 million take 758 MB, or 52 MB if the slice is rebuilt first. Repacking every slice would
  make slicing linear, against rule 5, while narrower leaves would end this and the question above.
  Is this the right trade?
- SPEC.md has builders assemble vectors in bulk, so each `finish` builds all the branches, and its
  vectors share only their leaves. Finishing after each of 50,000 pushes and keeping them all takes
  1.1 GB. A builder could keep its branches as it goes. Should it?
- Stet can't ask whether two nodes are shared without comparing them. `==` tries that only in trees
  with four or more levels of branches, which a list needs from 2^31 items, and joins from a few
  million. Such vectors, nested in one another, still double the time of `==` at each level. Without
  the try, two versions of a 2^47-item vector could never be compared. Is this the right trade?
  `min_skipped_height` in vector/order.stet sets it.

## Rules that must always hold
1. An edit never changes a version that I already have.
2. Whatever I do to a vector, directly or through a builder or a cursor, I get the same items in the
   same order as I would from a plain list. So splitting anywhere and joining the halves gives me
   back what I had.
3. Vectors with the same items are equal, however they were put together.
4. A position that's out of range is refused, and every other position is accepted.
5. However I cut and join, the tree stays shallow, so indexing, updating, splitting and joining take
   logarithmic time, and a new version shares all but a few nodes with the old one.
6. Walking a cursor over the whole vector takes linear time, in either direction.
7. Sorting loses nothing, and keeps items that tie in the order that they had.

## Other rules
- The user's function is called once for each item, from first to last, by `each`, `map`, `filter`
  and `fold`. `find_where` stops at the first match.
- `fold` can't build a value that borrows, such as a Str.
- A vector that holds a NaN isn't equal to itself, as a list isn't.
- A NaN, or an item whose key is one, is sorted last, as in a list.
- A builder doesn't refuse items. It panics past 2^48 of them, which no memory could hold.
- A builder can carry on after `finish`, and a copy of a cursor moves and edits on its own.
- A cursor that has no item before it refuses an edit there as `OutOfRange` at position -1.
- A range with an end outside the vector is `OutOfRange`, even if it's also reversed.
