part of rrb

// Returns the items in ascending order. Equal items stay in the order that they had.
pub fn Vector.sorted<T: Owned + Copy + Ordered>(take self) -> Vector<T> {
  claim is_permutation(result.items(), @items())
  claim result.fits(@items().size)

  // A NaN has no place in the order of `<`.
  claim if every item in @items() { item == item } {
    result.items().sorted((a, b) => a < b) and keeps_ties(result.items(), @items(), (a, b) => a < b)
  }

  Vector.of(@list().sorted())
}

// Returns the items in ascending order of a key. Items with equal keys stay in the order that they
// had.
pub fn Vector.sorted_by<T: Owned + Copy, K: Ordered, E>(
  take self,
  key: fn(T) -> K fails E,
) -> Vector<T> fails E {
  claim if succeeds { is_permutation(result.items(), @items()) }
  claim if succeeds { identical(result.items(), @list().sorted_by(key)) }
  claim if succeeds { result.fits(@items().size) }

  Vector.of(@list().sorted_by(key))
}

// Returns the items in the order that `before` gives, which returns true if its first argument
// belongs strictly before its second. Items that tie stay in the order that they had.
pub fn Vector.sorted_with<T: Owned + Copy, E>(
  take self,
  before: fn(T, T) -> Bool fails E,
) -> Vector<T> fails E {
  claim if succeeds { is_permutation(result.items(), @items()) }
  claim if succeeds and is_strict_weak_order(@items(), before) {
    result.items().sorted(before) and keeps_ties(result.items(), @items(), before)
  }

  claim if succeeds { result.fits(@items().size) }

  var items = @list()
  items.sort_with(before)
  Vector.of(items)
}
