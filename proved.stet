// This file is only here for its proofs, and the package's users can't import it.

// These cover every module of the package. In rrb.stet they would make `stet add`, and each user's
// release, prove all the claims again.
must only panic explicitly
must terminate

import ./rrb { ChangeSet, Cursor, Side, Vector }

// Splitting anywhere and joining the halves restores the items.
pub fn split_and_join(vector: Vector<Int>, at: Int) -> Vector<Int> {
  claim if 0 <= at <= vector.items().size { succeeds and result.items() == vector.items() }

  (left, right) = vector.split(at)
  left.concat(right)
}

// Pasting what was just cut is never refused, and restores the items, in either form.
pub fn cut_and_paste(edit cursor: Cursor<Int>, mark: Int, side: Side) {
  claim if 0 <= mark <= (old cursor).items().size { succeeds }
  claim cursor.items() == (old cursor).items()

  clipboard = cursor.cut_to(mark)
  if side is :before { cursor.paste_next(clipboard) } else { cursor.paste_previous(clipboard) }
}

// `each` visits every item once, from first to last.
pub fn visited_by_each(vector: Vector<Int>) -> List<Int> {
  claim result == vector.items()

  var visited = List<Int>()
  vector.each(item => visited.push(item))
  visited
}

// A generic claim is proved for the types that it's used with, so this uses `sorted` with one whose
// ties can be told apart, as 0.0 and -0.0 can.
pub fn sort_floats(vector: Vector<F64>) -> Vector<F64> {
  claim result.items().size == vector.items().size

  vector.sorted()
}

// Sorting by any key that can't fail puts the keys in order, and keeps ties as they were.
pub fn sort_by_any_key(vector: Vector<Int>, key: fn(Int) -> Int) -> Vector<Int> {
  claim result.items().sorted((a, b) => key(a) < key(b))
  claim keeps_ties(result.items(), vector.items(), (a, b) => key(a) < key(b))

  vector.sorted_by(key)
}

// A claim about a closure is proved for the closures that are passed, so these could be any. Don't
// call this function, or the proofs would cover only what that call passes.
pub fn traverse_with_any(
  vector: Vector<Int>,
  convert: fn(Int) -> Int,
  matches: fn(Int) -> Bool,
  before: fn(Int, Int) -> Bool,
  combine: fn(Int, Int) -> Int,
  initial: Int,
) {
  _ = vector.fold(initial, (total, item) => combine(total, item))
  _ = vector.map(convert)
  _ = vector.filter(matches)
  _ = vector.find_where(matches)
  _ = vector.partition_point(matches)
  _ = vector.sorted_with(before)
}

// The `must` lines cover a function that takes a closure only if it's built, with a real one.
pub fn traverse(vector: Vector<Int>, marked: [Int]) {
  var total = 0
  vector.each(item => total +%= item)
  _ = vector.fold(total, (sum, item) => sum +% item)
  _ = vector.map(item => Int(marked.has(item)))
  _ = vector.filter(item => marked.has(item))
  _ = vector.find_where(item => marked.has(item))
  _ = vector.partition_point(item => marked.has(item))
  _ = vector.sorted_by(item => Int(marked.has(item)))
  _ = vector.sorted_with((a, b) => a < b)
}

// They also cover a trait's method only if it's called.
pub fn use_traits(vector: Vector<Int>, other: Vector<Int>) -> Text {
  var cursor = vector.iter()
  "{vector} {vector == other} {cursor.next() is none}"
}

// Applying a comparison to the first vector gives the second, whatever the limit.
pub fn compare_and_apply(first: Vector<Int>, second: Vector<Int>, limit: Int) -> Vector<Int> {
  claim if limit >= 0 { succeeds and result.items() == second.items() }

  first.compare(second, limit).changes.apply(first)
}

// A change set's inverse gives back the original.
pub proof fn the_inverse_restores(changes: ChangeSet<Int>, original: Vector<Int>) {
  require original.items().size == changes.original_size()
  claim identical(changes.invert(original).apply(changes.apply(original)).items(), original.items())
}

// Vectors with the same items give the same comparison, however they were put together.
pub proof fn a_comparison_ignores_shapes(
  first: Vector<Int>,
  second: Vector<Int>,
  same_first: Vector<Int>,
  same_second: Vector<Int>,
  limit: Int,
) {
  require identical(first.items(), same_first.items()),
    identical(second.items(), same_second.items())
  require 0 <= limit <= Int.max_value()

  spec ours = first.compare(second, limit)
  spec theirs = same_first.compare(same_second, limit)
  claim ours.is_over_limit == theirs.is_over_limit
    and ours.changes.edits().size == theirs.changes.edits().size
    and every at, change in ours.changes.edits() {
      twin = theirs.changes.edits()[at]
      change.start == twin.start
        and change.end == twin.end
        and identical(change.replacement.items(), twin.replacement.items())
    }
}
