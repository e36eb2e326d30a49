part of rrb

// No vector can have this size, since it's negative or over `max_size`.
pub data InvalidSize { size: Int }

InvalidSize is Shown {
  fn text(self) -> Text { "no vector can have the size {@size}" }
}

// Two edits overlapped. These are their indexes in the caller's list, and `first` is the lower.
pub data Overlap { first: Int, second: Int }

Overlap is Shown {
  fn text(self) -> Text { "edits {@first} and {@second} overlap" }
}

// Replaces the original's items from `start` up to, but not including, `end`.
pub data Edit<T: Owned + Copy> { start: Int, end: Int, replacement: Vector<T> }

// Edits that are made all at once, so each is in the original's positions.
pub type ChangeSet<T: Owned + Copy> { original_size: Int, edits: List<Edit<T>> }

// Returns a change set for vectors of one size. The edits can come in any order.
pub fn ChangeSet.of(original_size: Int, edits: [Edit<T>]) -> ChangeSet<T>
    fails InvalidSize | OutOfRange | ReversedRange | Overlap | TooLong {
  if original_size < 0 or original_size > max_size { fail InvalidSize { size: original_size } }
  for change in edits { check_range(change.start, change.end, original_size) }

  order = order_of(edits)
  ordered = order.map(index => edits[index])
  for at in 1..ordered.size {
    if ordered[at].start < ordered[at - 1].end {
      fail Overlap { first: min(order[at - 1], order[at]), second: max(order[at - 1], order[at]) }
    }
  }

  check_result_size(original_size, ordered)
  ChangeSet { original_size, edits: ordered }
}

// Returns the edits' indexes, by start, then by end, and then as given.
fn order_of<T: Owned + Copy>(edits: [Edit<T>]) -> List<Int> {
  List
    .filled_by(edits.size, index => index)
    .sorted_by(index => (edits[index].start, edits[index].end))
}

// Only the final size counts, so all the removals come first. The sum then stops as soon as it's
// too large, since enough long replacements would overflow it.
fn check_result_size<T: Owned + Copy>(original_size: Int, edits: [Edit<T>]) {
  var size = original_size
  for change in edits { size -= change.end - change.start }
  for change in edits {
    size += change.replacement.size
    check_size(size)
  }
}

// The edits, ordered by start, then by end, and then as they were given.
pub fn ChangeSet.edits(self) -> [Edit<T>] { @edits }

pub fn ChangeSet.original_size(self) -> Int { @original_size }
