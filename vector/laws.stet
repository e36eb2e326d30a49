part of rrb

// However a vector was made, its tree has at most log16(size / 2) levels of branches.
pub proof fn every_tree_is_shallow<T: Owned + Copy>(vector: Vector<T>) {
  spec height = vector.root.height()
  claim height == 0 or vector.items().size >= 2 * (1 << (4 * height))

  if height > 0 { size_grows_with_height(vector.root) }
}

// The items are in that tree, apart from 64 of them, or a 2,048th of them up to 16,384.
pub proof fn few_items_are_outside_the_tree<T: Owned + Copy>(vector: Vector<T>) {
  spec size = vector.items().size
  spec in_tree = vector.root.items().size - (vector.end - vector.start)
  claim size - in_tree <= min(max(64, size / 2048), 16_384)
}
