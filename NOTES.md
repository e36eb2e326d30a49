# Notes

## Open questions
None.

## Rules that must always hold
1. An edit never changes a version that I already have.
2. Whatever I do to a vector, directly or through a builder or a cursor, I get the same items in the
   same order as I would from a plain list, and a cursor stands where a caret in that list would.
   So joining the halves of a split, or pasting what I've just cut, gives me back what I had.
3. Only the items count, never how the vectors were put together. Vectors with the same items are
   equal, and at the same limit they give the same comparison.
4. A position that's out of range is refused, and every other position is accepted.
5. However I cut and join, the tree stays shallow. So indexing, updating, splitting, joining and
   splicing a range of any length take logarithmic time, and a new version shares all but a few
   nodes with the old one.
6. Walking a cursor over the whole vector takes linear time, in either direction.
7. Sorting loses nothing, and keeps items that tie in the order that they had.
8. A change set gives what its edits would give on a plain list, and its inverse gives me back the
   original.
9. Applying the comparison of two vectors to the first gives the second, whatever the limit.
10. A comparison never leaves two neighboring edits that could be one without changing more items.
11. A vector that I make from a list doesn't keep that list's spare room.

## Other rules
- The user's function is called once for each item, from first to last, by `each`, `map`, `filter`
  and `fold`. `find_where` stops at the first match.
- `fold` can't build a value that borrows, such as a Str.
- A NaN matches nothing, as in a list. So a vector that holds one isn't equal to itself, and a
  comparison always removes and inserts it.
- A comparison keeps the first vector's item wherever two match, so applying it can give 0.0 where
  the second has -0.0.
- A NaN, or an item whose key is one, is sorted last, as in a list.
- A builder can carry on after `finish`, and a copy of a cursor moves and edits on its own.
- A cursor that has no item before it refuses an edit there as `OutOfRange` at position -1.
- A range with an end outside the vector is `OutOfRange`, even if it's also reversed.
