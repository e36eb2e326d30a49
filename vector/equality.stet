part of rrb

// Two vectors are equal if their items are, wherever their leaves happen to end.
// compare/matching.stet says what this skips, and why it doesn't use a comparison's walk.
Vector<T: Equal> is Equal {
  fn equals(self, other: Self) -> Bool {
    claim result == (@items() == other.items())

    @size == other.size and are_equal(@into_tree(), 0, other.into_tree(), 0, @size)
  }
}
