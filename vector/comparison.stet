part of rrb

// A comparison's limit was below 0.
pub data NegativeLimit { limit: Int }

NegativeLimit is Shown {
  fn text(self) -> Text { "the limit {@limit} is negative" }
}

// The changes lead from one vector to another. They remove and insert the fewest items that they
// can, unless that's over the limit. Then they're one edit, of all that's between the common start
// and end.
pub data Comparison<T: Owned + Copy> { changes: ChangeSet<T>, is_over_limit: Bool }

// Finds what to change in this vector to get another. The limit is the most items, removed plus
// inserted, that are worth searching for.
pub fn Vector.compare<T: Owned + Copy + Equal>(self, other: Vector<T>, limit: Int) -> Comparison<T>
    fails NegativeLimit {
  if limit < 0 { fail NegativeLimit { limit } }

  trees = Trees { left: @into_tree(), right: other.into_tree() }
  rest = trees.trimmed(Ranges { left_at: 0, left_size: @size, right_at: 0, right_size: other.size })
  found = search.differences(trees, rest, limit)
  Comparison { is_over_limit: found is none, changes: changes_for(trees, found else [rest]) }
}

fn changes_for<T: Owned + Copy + Equal>(trees: Trees<T>, differences: [Ranges]) -> ChangeSet<T> {
  var edits = List<Edit<T>>()
  for ranges in differences {
    replacement = vector_of(piece_of(trees.right, ranges.right_at, ranges.right_end()))
    edits.push(Edit { start: ranges.left_at, end: ranges.left_end(), replacement })
  }

  change_set_of(trees.left.size(), edits)
}
