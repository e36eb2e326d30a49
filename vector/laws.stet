part of rrb

// However a vector was made, its tree has at most log16(size / 2) levels of branches.
pub proof fn every_tree_is_shallow<T: Owned + Copy>(vector: Vector<T>) {
  spec height = vector.root.height()
  claim height == 0 or vector.items().size >= 2 * (1 << (4 * height))

  if height > 0 { size_grows_with_height(vector.root) }
}

// The items are in that tree, apart from 64 of them, or a 2,048th of them up to 16,384.
pub proof fn few_items_are_outside_the_tree<T: Owned + Copy>(vector: Vector<T>) {
  spec size = vector.items().size
  spec in_tree = vector.root.items().size - (vector.end - vector.start)
  claim size - in_tree <= min(max(64, size / 2048), 16_384)
}

// No change set between two lists removes and inserts fewer items than a comparison's fewest.
pub proof fn no_changes_are_fewer<T: Owned + Copy + Equal>(
  changes: ChangeSet<T>,
  first: [T],
  second: [T],
) {
  require first.size == changes.original_size, with_edits(first, changes.edits) == second
  claim cost_of(changes.edits) >= fewest_changes(first, second)

  spec lists = Lists { left: first, right: second }
  edits_cost_the_fewest(lists, changes.edits, changes.edits.size, lists.whole())
}
