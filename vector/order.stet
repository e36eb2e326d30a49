part of rrb

// Two vectors are equal if their items are, wherever their leaves happen to end.
Vector<T: Equal> is Equal {
  fn equals(self, other: Self) -> Bool {
    claim result == (@items() == other.items())

    if @size() != other.size() { return false }

    (root, other_root) = (@into_tree(), other.into_tree())
    var finger = Finger<T>.new(), other_finger = Finger<T>.new(), done = 0
    while done < @size() {
      invariant 0 <= done <= @items().size and @items()[..done] == other.items()[..done]

      ours = finger.seek(root, done)
      theirs = other_finger.seek(other_root, done)
      end = min(ours.end(), theirs.end())
      if ours.between(done, end) != theirs.between(done, end) { return false }
      done = end
    }

    true
  }
}

// Returns the items in ascending order. Equal items stay in the order that they had.
pub fn Vector.sorted<T: Owned + Copy + Ordered>(self) -> Vector<T> { Vector.of(@list().sorted()) }

// Returns the items in ascending order of a key. Items with equal keys stay in the order that they
// had.
pub fn Vector.sorted_by<T: Owned + Copy, K: Ordered, E>(self, key: fn(T) -> K fails E) -> Vector<T>
    fails E {
  Vector.of(@list().sorted_by(key))
}

// Returns the items in the order that `before` gives, which returns true if its first argument
// belongs strictly before its second. Items that tie stay in the order that they had.
pub fn Vector.sorted_with<T: Owned + Copy, E>(self, before: fn(T, T) -> Bool fails E) -> Vector<T>
    fails E {
  claim if succeeds { is_permutation(result.items(), @items()) }
  claim if succeeds and is_strict_weak_order(@items(), before) {
    result.items().sorted(before) and keeps_ties(result.items(), @items(), before)
  }

  var items = @list()
  items.sort_with(before)
  Vector.of(items)
}
