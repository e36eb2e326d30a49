part of rrb

// A comparison's limit was below 0.
pub data NegativeLimit { limit: Int }

NegativeLimit is Shown {
  fn text(self) -> Text { "the limit {@limit} is negative" }
}

// The changes lead from one vector to another. They remove and insert the fewest items that they
// can, and no two neighbors could be one without changing more. If the fewest is over the limit,
// they're one edit, of all that's between the common start and end.
pub data Comparison<T: Owned + Copy> { changes: ChangeSet<T>, is_over_limit: Bool }

// How many items the edits remove, plus how many they insert.
pub spec fn cost_of<T: Owned + Copy>(edits: [Edit<T>]) -> Int {
  edits.sum(change => change.end - change.start + change.replacement.size)
}

// The least that a change set between two lists can cost, as `no_changes_are_fewer` shows.
pub spec fn fewest_changes<T: Owned + Copy + Equal>(first: [T], second: [T]) -> Int {
  lists = Lists { left: first, right: second }
  lists.fewest(lists.whole())
}

// No edit is empty, and no two touch.
pub spec fn are_separate<T: Owned + Copy>(edits: [Edit<T>]) -> Bool {
  every at, change in edits {
    (change.start < change.end or change.replacement.size > 0)
      and (at == 0 or edits[at - 1].end < change.start)
  }
}

// This edit gives the same list as some others do, and removes and inserts no more items.
pub spec fn Edit.can_replace<T: Owned + Copy + Equal>(self, items: [T], edits: [Edit<T>]) -> Bool {
  @is_within(items.size)
    and are_in_order(edits, items.size)
    and with_edits(items, [self]) == with_edits(items, edits)
    and cost_of([self]) <= cost_of(edits)
}

// No edit, wherever it stands, can replace two neighbors.
pub spec fn has_no_scraps<T: Owned + Copy + Equal>(items: [T], edits: [Edit<T>]) -> Bool {
  every at in 1..edits.size {
    every single: Edit<T> { not single.can_replace(items, [edits[at - 1], edits[at]]) }
  }
}

// This is false if there's a NaN, and then no list equals this one.
pub spec fn equal_themselves<T: Owned + Copy + Equal>(items: [T]) -> Bool {
  every item in items { item == item }
}

// Each edit replaces its difference's left range by its right one.
spec fn are_edits_for<T: Owned + Copy + Equal>(
  lists: Lists<T>,
  differences: [Area],
  edits: [Edit<T>],
) -> Bool {
  edits.size == differences.size and every at, change in edits {
    difference = differences[at]
    difference.is_in(lists.whole())
      and change.start == difference.left_at
      and change.end == difference.left_end()
      and identical(
        change.replacement.items(),
        lists.right[difference.right_at..difference.right_end()],
      )
  }
}

// Finds what to change in this vector to get another. The limit is the most items, removed plus
// inserted, that are worth searching for.
pub fn Vector.compare<T: Owned + Copy + Equal>(self, other: Vector<T>, limit: Int) -> Comparison<T>
    fails NegativeLimit {
  spec lists = Lists { left: @items(), right: other.items() }
  spec fewest = fewest_changes(@items(), other.items())
  claim succeeds == (limit >= 0)
  claim succeeds or fails NegativeLimit { limit }
  claim if succeeds { result.is_over_limit == (fewest > limit) }
  claim if succeeds {
    result.changes.original_size == @size and are_separate(result.changes.edits)
  }

  claim if succeeds { has_no_scraps(@items(), result.changes.edits) }
  claim if succeeds and equal_themselves(other.items()) {
    with_edits(@items(), result.changes.edits) == other.items()
  }

  claim if succeeds and fewest <= limit {
    differences = gathered_areas(lists, chosen(lists, lists.whole(), fewest))
    cost_of(result.changes.edits) == fewest
      and are_edits_for(lists, differences, result.changes.edits)
  }

  claim if succeeds and fewest > limit {
    are_edits_for(lists, [lists.trimmed(lists.whole())], result.changes.edits)
  }

  if limit < 0 { fail NegativeLimit { limit } }

  trees = Trees { left: @into_tree(), right: other.into_tree() }
  rest = trees.trimmed(Ranges { left_at: 0, left_size: @size, right_at: 0, right_size: other.size })
  found = compare.find_differences(trees, rest, limit)
  proof differences_widen(lists, lists.whole(), rest.area(), areas_of(found else [rest]))
  differences = compare.gathered(trees, found else [rest])
  Comparison { is_over_limit: found is none, changes: changes_for(trees, differences) }
}

fn changes_for<T: Owned + Copy + Equal>(trees: Trees<T>, differences: [Ranges]) -> ChangeSet<T> {
  spec lists = trees.lists()
  spec areas = areas_of(differences)
  proved require are_differences(lists, lists.whole(), areas), none_can_merge(lists, areas)
  claim result.original_size == lists.left.size and are_edits_for(lists, areas, result.edits)
  claim are_separate(result.edits) and cost_of(result.edits) == total_of(areas)
  claim has_no_scraps(lists.left, result.edits)
  claim if equal_themselves(lists.right) { with_edits(lists.left, result.edits) == lists.right }

  var edits = List<Edit<T>>()
  for at, difference in differences {
    invariant are_edits_for(lists, areas[..at], edits)

    prove areas[at] == difference.area()
    replacement = vector_of(seam.slice(trees.right, difference.right_at, difference.right_end()))
    edits.push(Edit { start: difference.left_at, end: difference.left_end(), replacement })
  }

  proof edits_lead_to_right(lists, areas, edits)
  proof edits_have_no_scraps(lists, areas, edits)
  change_set_of(trees.left.size(), edits)
}
