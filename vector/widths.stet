// The promise about leaf widths.
//
// An edit of a kept version copies a leaf, so leaves should be no wider than README.md's table
// gives for their vector's size. That can't be a rule of the type, because a short vector that's
// cut from a long one shares that one's wide leaves. So the promise is about where a vector came
// from: its leaves are no wider than the table gives for the longest vector in its history.
//
// No vector stores that size, so the claims hand it on:
// - `fits(longest)` says that a value could have come from vectors of at most `longest` items.
// - A call that makes new leaves, such as `Vector.of` or a sort, claims that it `fits` its own
//   size.
// - A call that keeps some leaves claims that it `fits_as` the values that they came from. If it
//   turns one type into another, as `map` and `cursor` do, that's written `fits_as_source`.
// - The functions on nodes say the same by `Node.leaves_fit`, which takes a width and not a size.

part of rrb

// The vector could have come from ones of at most `longest` items: its leaves are no wider than
// README.md's table gives for that many.
pub spec fn Vector.fits(self, longest: Int) -> Bool {
  @size <= longest and @root.items().size <= longest and @root.leaves_fit(full_leaf(longest))
}

// The vector's leaves are no wider than its own size, or those of its sources, call for.
pub spec fn Vector.fits_as(self, sources: [Vector<T>]) -> Bool {
  every longest: Int {
    if @size <= longest and every source in sources { source.fits(longest) } { @fits(longest) }
  }
}

// As `Vector.fits` says of a vector.
pub spec fn Cursor.fits(self, longest: Int) -> Bool {
  @items().size <= longest and @base.fits(longest)
}

// As `Vector.fits_as` says, of a cursor that was made from an earlier one and a vector.
pub spec fn Cursor.fits_as(self, earlier: Cursor<T>, pasted: Vector<T>) -> Bool {
  every longest: Int {
    if @items().size <= longest and earlier.fits(longest) and pasted.fits(longest) {
      @fits(longest)
    }
  }
}

// The original, the replacements and the result are all within what `Vector.fits` allows.
pub spec fn ChangeSet.fits(self, original: Vector<T>, longest: Int) -> Bool {
  @original_size + growth_of(@edits) <= longest
    and original.fits(longest)
    and every change in @edits { change.replacement.fits(longest) }
}

// A vector or a cursor, with any type of item.
trait HasLeaves {
  spec could_come_from(self, longest: Int) -> Bool
}

pub Vector<T> is HasLeaves {
  spec fn could_come_from(self, longest: Int) -> Bool { @fits(longest) }
}

pub Cursor<T> is HasLeaves {
  spec fn could_come_from(self, longest: Int) -> Bool { @fits(longest) }
}

// As `fits_as` says, of a value that has another type than its one source, and no more items.
spec fn HasLeaves.fits_as_source<S: HasLeaves>(self, source: S) -> Bool {
  every longest: Int {
    if source.could_come_from(longest) { @could_come_from(longest) }
  }
}
