part of rrb

// However a vector was made, its tree has at most log16(size / 2) levels of branches.
pub proof fn every_tree_is_shallow<T: Owned + Copy>(vector: Vector<T>) {
  spec height = vector.root.height()
  claim height == 0 or vector.items().size >= 2 * (1 << (4 * height))

  if height > 0 { size_grows_with_height(vector.root) }
}

// The items are in that tree, apart from 64 of them, or a 2,048th of them up to 16,384.
pub proof fn few_items_are_outside_the_tree<T: Owned + Copy>(vector: Vector<T>) {
  spec size = vector.items().size
  spec in_tree = vector.root.items().size - (vector.end - vector.start)
  claim size - in_tree <= min(max(64, size / 2048), 16_384)
}

// This is only here for its claim, which is about the two calls together.
fn split_and_join(vector: Vector<Int>, at: Int) -> Vector<Int> {
  claim if 0 <= at <= vector.items().size <= max_size {
    succeeds and result.items() == vector.items()
  }

  (left, right) = vector.split(at)
  left.concat(right)
}

// `each` visits every item once, from first to last.
fn visited_by_each(vector: Vector<Int>) -> List<Int> {
  claim result == vector.items()

  var visited = List<Int>()
  vector.each(item => visited.push(item))
  visited
}

// A generic claim is proved for the types that it's used with, so this uses `sorted` with one whose
// ties can be told apart, as 0.0 and -0.0 can.
fn sort_floats(vector: Vector<F64>) -> Vector<F64> {
  claim result.items().size == vector.items().size

  vector.sorted()
}

// Sorting by any key that can't fail puts the keys in order, and keeps ties as they were.
fn sort_by_any_key(vector: Vector<Int>, key: fn(Int) -> Int) -> Vector<Int> {
  claim result.items().sorted((a, b) => key(a) < key(b))
  claim keeps_ties(result.items(), vector.items(), (a, b) => key(a) < key(b))

  vector.sorted_by(key)
}
