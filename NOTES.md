# Notes

## Open questions
None.

## Rules that must always hold
1. An edit never changes a version that I already have.
2. Whatever I do to a vector, directly or through a builder or a cursor, I get the same items in the
   same order as I would from a plain list. So splitting anywhere and joining the halves gives me
   back what I had.
3. Vectors with the same items are equal, however they were put together.
4. A position that's out of range is refused, and every other position is accepted.
5. However I cut and join, the tree stays shallow, so indexing, updating, splitting and joining take
   logarithmic time, and a new version shares all but a few nodes with the old one.
6. Walking a cursor over the whole vector takes linear time, in either direction.
7. Sorting loses nothing, and keeps items that tie in the order that they had.
8. A change set gives what its edits would give on a plain list, and its inverse gives me back the
   original.
9. Applying the comparison of two vectors to the first gives the second, whatever the limit.
10. A comparison depends only on the items and the limit, never on how the vectors were put
    together.
11. Cutting and pasting leave the items and the position that a caret in a plain list would have.
12. Pasting what I've just cut gives me back the items that I had.
13. A comparison never leaves two neighboring edits that could be one without changing more items.
14. A vector that I make from a list doesn't keep that list's spare room.
15. However long the range, splicing takes logarithmic time.

## Other rules
- The user's function is called once for each item, from first to last, by `each`, `map`, `filter`
  and `fold`. `find_where` stops at the first match.
- `fold` can't build a value that borrows, such as a Str.
- A vector that holds a NaN isn't equal to itself, as a list isn't.
- A NaN, or an item whose key is one, is sorted last, as in a list.
- A builder doesn't refuse items. It panics past 2^48 of them, which no memory could hold.
- A builder can carry on after `finish`, and a copy of a cursor moves and edits on its own.
- A cursor that has no item before it refuses an edit there as `OutOfRange` at position -1.
- A range with an end outside the vector is `OutOfRange`, even if it's also reversed.
- An insertion at either end of a range doesn't overlap it, and one that's strictly inside does,
  even if it inserts nothing.
- A caret that's carried past several insertions at its position lands before them all, or after
  them all.
- A comparison keeps the first vector's item wherever two match, so applying it can give 0.0 where
  the second has -0.0. A NaN matches nothing, so it's always removed and inserted.
