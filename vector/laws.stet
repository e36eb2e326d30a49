part of rrb

// However a vector was made, its tree has at most log16(size / 2) levels of branches.
pub proof fn every_tree_is_shallow<T: Owned + Copy>(vector: Vector<T>) {
  spec height = vector.root.height()
  claim height == 0 or vector.items().size >= 2 * (1 << (4 * height))

  if height > 0 { size_grows_with_height(vector.root) }
}

// This is only here for its claim, which is about the two calls together.
fn split_and_join(vector: Vector<Int>, at: Int) -> Vector<Int> {
  claim if 0 <= at <= vector.items().size <= max_size {
    succeeds and result.items() == vector.items()
  }

  (left, right) = vector.split(at)
  left.concat(right)
}
