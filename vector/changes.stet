part of rrb

// No vector can have this size, since it's negative or over `max_size`.
pub data InvalidSize { size: Int }

InvalidSize is Shown {
  fn text(self) -> Text { "no vector can have the size {@size}" }
}

// Two edits overlapped. These are their indexes in the caller's list, and `first` is the lower.
pub data Overlap { first: Int, second: Int }

Overlap is Shown {
  fn text(self) -> Text { "edits {@first} and {@second} overlap" }
}

// A change set was given a vector whose size isn't that of its original.
pub data WrongSize { expected: Int, actual: Int }

WrongSize is Shown {
  fn text(self) -> Text {
    "the change set is for a vector of size {@expected}, not {@actual}"
  }
}

// Replaces the original's items from `start` up to, but not including, `end`.
pub data Edit<T: Owned + Copy> { start: Int, end: Int, replacement: Vector<T> }

// Edits that are made all at once, so each is in the original's positions.
pub type ChangeSet<T: Owned + Copy> {
  original_size: Int,
  edits: List<Edit<T>>,

  // How far the edits before each one move it, and then how far all of them move the end.
  shifts: List<Int>,
}

// Two change sets are equal if they have the same edits, for the same size.
ChangeSet is Equal

// Returns a change set for vectors of one size. The edits can come in any order.
pub fn ChangeSet.of(original_size: Int, edits: [Edit<T>]) -> ChangeSet<T>
    fails InvalidSize | OutOfRange | ReversedRange | Overlap | TooLong {
  if original_size < 0 or original_size > max_size { fail InvalidSize { size: original_size } }
  for change in edits { check_range(change.start, change.end, original_size) }

  order = order_of(edits)
  ordered = order.map(index => edits[index])
  for at in 1..ordered.size {
    if ordered[at].start < ordered[at - 1].end {
      fail Overlap { first: min(order[at - 1], order[at]), second: max(order[at - 1], order[at]) }
    }
  }

  check_result_size(original_size, ordered)
  change_set_of(original_size, ordered)
}

// Returns the edits' indexes, by start, then by end, and then as given.
fn order_of<T: Owned + Copy>(edits: [Edit<T>]) -> List<Int> {
  List
    .filled_by(edits.size, index => index)
    .sorted_by(index => (edits[index].start, edits[index].end))
}

// Only the final size counts, so all the removals come first. The sum then stops as soon as it's
// too large, since enough long replacements would overflow it.
fn check_result_size<T: Owned + Copy>(original_size: Int, edits: [Edit<T>]) {
  var size = original_size
  for change in edits { size -= change.end - change.start }
  for change in edits {
    size += change.replacement.size
    check_size(size)
  }
}

// Returns a change set of edits that are already checked and in order.
fn change_set_of<T: Owned + Copy>(original_size: Int, take edits: List<Edit<T>>) -> ChangeSet<T> {
  var shifts: List<Int> = [0]
  for at, change in edits {
    shifts.push(shifts[at] + change.replacement.size - (change.end - change.start))
  }

  ChangeSet { original_size, edits, shifts }
}

// The edits, ordered by start, then by end, and then as they were given.
pub fn ChangeSet.edits(self) -> [Edit<T>] { @edits }

pub fn ChangeSet.original_size(self) -> Int { @original_size }

pub fn ChangeSet.result_size(self) -> Int { @original_size + @shifts[@edits.size] }

// Returns a version with all of the edits made.
pub fn ChangeSet.apply(self, original: Vector<T>) -> Vector<T> fails WrongSize {
  @check_original(original)

  // The result is joined from its pieces, since splicing one edit at a time could pass `max_size`
  // on the way.
  source = original.into_tree()
  var root = leaf_of<T>([]), done = 0
  for change in @edits {
    root = seam.join(root, piece_of(source, done, change.start))
    root = seam.join(root, change.replacement.into_tree())
    done = change.end
  }

  vector_of(seam.join(root, piece_of(source, done, @original_size)))
}

// Returns the change set that leads from the result back to the original. Each of its edits undoes
// the one at the same index here.
pub fn ChangeSet.invert(self, original: Vector<T>) -> ChangeSet<T> fails WrongSize {
  @check_original(original)
  source = original.into_tree()
  var edits = List<Edit<T>>()
  for at, change in @edits {
    start = change.start + @shifts[at]
    replacement = vector_of(piece_of(source, change.start, change.end))
    edits.push(Edit { start, end: start + change.replacement.size, replacement })
  }

  change_set_of(@result_size(), edits)
}

// Where a caret lands, if new items go exactly where it stands or replace a range around it.
pub type Side = before | after

// Returns where a caret in the original stands in the result.
pub fn ChangeSet.carry(self, at: Int, side: Side) -> Int fails OutOfRange {
  check_gap(at, @original_size)
  passed = @edits.partition_point(change => change.is_passed(at, side))
  if @edits.get(passed) is some(around) and around.start < at {
    return around.start + @shifts[passed] + if side is :after { around.replacement.size } else { 0 }
  }

  at + @shifts[passed]
}

// The edit is wholly before a caret, and so shifts it.
fn Edit.is_passed(self, at: Int, side: Side) -> Bool {
  @end <= at and (@start < at or side is :after)
}

fn ChangeSet.check_original(self, original: Vector<T>) {
  if original.size != @original_size {
    fail WrongSize { expected: @original_size, actual: original.size }
  }
}

// Returns a slice of a tree, which may be empty.
fn piece_of<T: Owned + Copy>(root: Node<T>, start: Int, end: Int) -> Node<T> {
  if start == end { leaf_of<T>([]) } else { seam.slice(root, start, end) }
}
