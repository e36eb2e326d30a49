part of rrb

// No vector can have this size, since it's negative or over `max_size`.
pub data InvalidSize { size: Int }

InvalidSize is Shown {
  fn text(self) -> Text { "no vector can have the size {@size}" }
}

// Two edits overlapped. These are their indexes in the caller's list, and `first` is the lower.
pub data Overlap { first: Int, second: Int }

Overlap is Shown {
  fn text(self) -> Text { "edits {@first} and {@second} overlap" }
}

// A change set was given a vector whose size isn't that of its original.
pub data WrongSize { expected: Int, actual: Int }

WrongSize is Shown {
  fn text(self) -> Text {
    "the change set is for a vector of size {@expected}, not {@actual}"
  }
}

// Replaces the original's items from `start` up to, but not including, `end`.
pub data Edit<T: Owned + Copy> { start: Int, end: Int, replacement: Vector<T> }

// Edits that are made all at once, so each is in the original's positions.
pub type ChangeSet<T: Owned + Copy> {
  original_size: Int,
  edits: List<Edit<T>>,

  // How far the edits before each one move it, and then how far all of them move the end.
  shifts: List<Int>,
}
  claim 0 <= @original_size <= max_size and are_in_order(@edits, @original_size)
  claim 0 <= @original_size + growth_of(@edits) <= max_size
  claim @shifts.size == @edits.size + 1
    and every at, shift in @shifts { shift == growth_of(@edits[..at]) }

pub spec fn Edit.is_within(self, size: Int) -> Bool { 0 <= @start <= @end <= size }

pub spec fn Edit.overlaps(self, other: Edit<T>) -> Bool {
  @start < other.end and other.start < @end
}

// The edits are in range, and each ends by the time that any later one starts.
pub spec fn are_in_order<T: Owned + Copy>(edits: [Edit<T>], size: Int) -> Bool {
  size >= 0 and every at, change in edits {
    change.is_within(size) and every earlier in 0..at { edits[earlier].end <= change.start }
  }
}

// How many items the edits insert, less how many they remove.
pub spec fn growth_of<T: Owned + Copy>(edits: [Edit<T>]) -> Int {
  edits.sum(change => change.replacement.size - (change.end - change.start))
}

// Where the first `count` edits end.
spec fn end_of<T: Owned + Copy>(edits: [Edit<T>], count: Int) -> Int {
  if 0 < count <= edits.size { edits[count - 1].end } else { 0 }
}

// What the first `count` edits make of a plain list, up to where they end.
spec fn edited_part<T: Owned + Copy>(items: [T], edits: [Edit<T>], count: Int) -> [T] {
  require 0 <= count <= edits.size, are_in_order(edits, items.size)
  decreases count

  if count <= 0 { return [] }
  last = edits[count - 1]
  edited_part(items, edits, count - 1)
    + items[end_of(edits, count - 1)..last.start]
    + last.replacement.items()
}

// What edits that are in order make of a plain list.
pub spec fn with_edits<T: Owned + Copy>(items: [T], edits: [Edit<T>]) -> [T] {
  require are_in_order(edits, items.size)

  edited_part(items, edits, edits.size) + items[end_of(edits, edits.size)..]
}

// Two change sets are equal if they have the same edits, for the same size.
ChangeSet is Equal

// Returns a change set for vectors of one size. The edits can come in any order.
pub fn ChangeSet.of(original_size: Int, edits: [Edit<T>]) -> ChangeSet<T>
    fails InvalidSize | OutOfRange | ReversedRange | Overlap | TooLong {
  spec is_valid_size = 0 <= original_size <= max_size
  spec are_in_range = is_valid_size and every change in edits { change.is_within(original_size) }
  spec are_disjoint = every j in 0..edits.size {
    every i in 0..j { not edits[i].overlaps(edits[j]) }
  }

  claim succeeds == (are_in_range and are_disjoint and original_size + growth_of(edits) <= max_size)
  claim is_valid_size or fails InvalidSize { size: original_size }
  claim if is_valid_size and not are_in_range { fails OutOfRange or fails ReversedRange }
  claim if are_in_range and not are_disjoint { fails Overlap }
  claim if are_in_range and are_disjoint { succeeds or fails TooLong {} }
  claim if succeeds { result.original_size == original_size }
  claim if succeeds {
    identical(result.edits, order_of(edits).map(index => edits[index]))
  }

  if original_size < 0 or original_size > max_size { fail InvalidSize { size: original_size } }
  for change in edits { check_range(change.start, change.end, original_size) }

  order = order_of(edits)
  ordered = order.map(index => edits[index])
  proof reordered(edits, order)
  for at in 1..ordered.size {
    invariant every j in 0..min(at, ordered.size) {
      every i in 0..j { ordered[i].end <= ordered[j].start }
    }

    if ordered[at].start < ordered[at - 1].end {
      prove edits[order[at - 1]].overlaps(edits[order[at]]) and order[at - 1] != order[at]
      fail Overlap { first: min(order[at - 1], order[at]), second: max(order[at - 1], order[at]) }
    }
  }

  proof none_overlap(edits, order)
  check_result_size(original_size, ordered)
  change_set_of(original_size, ordered)
}

spec fn comes_before<T: Owned + Copy>(edits: [Edit<T>], i: Int, j: Int) -> Bool {
  (edits[i].start, edits[i].end, i) < (edits[j].start, edits[j].end, j)
}

// Returns the edits' indexes, by start, then by end, and then as given.
fn order_of<T: Owned + Copy>(edits: [Edit<T>]) -> List<Int> {
  claim is_permutation(result, range_list(0, edits.size)) and result.size == edits.size
  claim every index in result { 0 <= index < edits.size }
  claim every j in 0..result.size {
    every i in 0..j { comes_before(edits, result[i], result[j]) }
  }

  keys = List.filled_by(edits.size, index => (edits[index].start, edits[index].end, Int(index)))
  spec given = keys
  sorted = keys.sorted()
  prove given.map(key => key.2) == range_list(0, edits.size)
  proof permutation_map(sorted, given, key => key.2)
  sorted.map(key => key.2)
}

// Only the final size counts, so all the removals come first. The sum then stops as soon as it's
// too large, since enough long replacements would overflow it.
fn check_result_size<T: Owned + Copy>(original_size: Int, edits: [Edit<T>]) {
  proved require 0 <= original_size <= max_size, are_in_order(edits, original_size)
  claim succeeds == (original_size + growth_of(edits) <= max_size)

  var size = original_size
  for at, change in edits {
    invariant original_size - end_of(edits, at) <= size <= original_size
    invariant size == original_size - edits[..at].sum(it => it.end - it.start)

    size -= change.end - change.start
  }

  spec kept = size
  prove original_size + growth_of(edits) == kept + edits.sum(it => it.replacement.size)
  for at, change in edits {
    invariant 0 <= size <= max_size and size == kept + edits[..at].sum(it => it.replacement.size)

    prove edits[..at + 1].sum(it => it.replacement.size) <= edits.sum(it => it.replacement.size)
    size += change.replacement.size
    check_size(size)
  }
}

// Returns a change set of edits that are already checked and in order.
fn change_set_of<T: Owned + Copy>(original_size: Int, take edits: List<Edit<T>>) -> ChangeSet<T> {
  proved require 0 <= original_size <= max_size, are_in_order(edits, original_size)
  proved require original_size + growth_of(edits) <= max_size
  claim result.original_size == original_size and identical(result.edits, edits)

  proof ends_rise(edits, original_size, 0, edits.size)
  var shifts: List<Int> = [0]
  for at, change in edits {
    invariant shifts.size == at + 1 and every i, shift in shifts { shift == growth_of(edits[..i]) }

    proof lands_in_result(edits, original_size, at)
    shifts.push(shifts[at] + change.replacement.size - (change.end - change.start))
  }

  ChangeSet { original_size, edits, shifts }
}

// The edits, ordered by start, then by end, and then as they were given.
pub fn ChangeSet.edits(self) -> [Edit<T>] { @edits }

pub fn ChangeSet.original_size(self) -> Int { @original_size }

pub fn ChangeSet.result_size(self) -> Int {
  claim result == @original_size + growth_of(@edits)

  @original_size + @shifts[@edits.size]
}

// Returns a version with all of the edits made.
pub fn ChangeSet.apply(self, original: Vector<T>) -> Vector<T> fails WrongSize {
  spec expected = (old self).original_size
  spec actual = original.items().size
  claim succeeds == (actual == expected)
  claim succeeds or fails WrongSize { expected, actual }
  claim if succeeds {
    identical(result.items(), with_edits(original.items(), @edits))
  }

  claim if succeeds { result.items().size == @result_size() }
  claim if succeeds {
    every longest: Int {
      if @fits(original, longest) { result.fits(longest) }
    }
  }

  @check_original(original)

  // The result is joined from its pieces, since splicing one edit at a time could pass `max_size`
  // on the way.
  source = original.into_tree()
  var root = leaf_of<T>([]), done = 0
  for at, change in @edits {
    invariant done == end_of(@edits, at) and is_root(root)
    invariant root.items().size == done + growth_of(@edits[..at])
    invariant identical(root.items(), edited_part(original.items(), @edits, at))
    invariant every longest: Int {
      if @fits(original, longest) { root.leaves_fit(full_leaf(longest)) }
    }

    proof lands_in_result(@edits, @original_size, at)
    root = seam.join(root, seam.slice(source, done, change.start))
    root = seam.join(root, change.replacement.into_tree())
    done = change.end
  }

  vector_of(seam.join(root, seam.slice(source, done, @original_size)))
}

// This edit puts back the items that the one at an index removed, in place of those that it
// inserted.
pub spec fn Edit.undoes(self, items: [T], edits: [Edit<T>], at: Int) -> Bool {
  @start == edits[at].start + growth_of(edits[..at])
    and @end == @start + edits[at].replacement.size
    and identical(@replacement.items(), items[edits[at].start..edits[at].end])
}

// Returns the change set that leads from the result back to the original. Each of its edits undoes
// the one at the same index here.
pub fn ChangeSet.invert(self, original: Vector<T>) -> ChangeSet<T> fails WrongSize {
  spec expected = (old self).original_size
  spec actual = original.items().size
  claim succeeds == (actual == expected)
  claim succeeds or fails WrongSize { expected, actual }
  claim if succeeds {
    result.original_size == @result_size() and result.edits.size == @edits.size
  }

  claim if succeeds {
    every at, inverse in result.edits { inverse.undoes(original.items(), @edits, at) }
  }

  claim if succeeds {
    identical(with_edits(with_edits(original.items(), @edits), result.edits), original.items())
  }

  @check_original(original)
  source = original.into_tree()
  var edits = List<Edit<T>>()
  for at, change in @edits {
    invariant edits.size == at
      and every i, inverse in edits { inverse.undoes(original.items(), @edits, i) }

    proof lands_in_result(@edits, @original_size, at)
    start = change.start + @shifts[at]
    replacement = vector_of(seam.slice(source, change.start, change.end))
    edits.push(Edit { start, end: start + change.replacement.size, replacement })
  }

  proof inverse_leads_back(original.items(), @edits, edits)
  change_set_of(@result_size(), edits)
}

// Where a caret lands, if new items go exactly where it stands or replace a range around it.
pub type Side = before | after

pub spec fn Edit.shifts_caret(self, at: Int, side: Side) -> Bool {
  if @start == @end == at { side is :after } else { @end <= at }
}

// Returns where a caret in the original stands in the result.
pub fn ChangeSet.carry(self, at: Int, side: Side) -> Int fails OutOfRange {
  spec size = (old self).original_size
  claim succeeds == (0 <= at <= size)
  claim succeeds or fails OutOfRange { position: at, size }
  claim if succeeds { 0 <= result <= @result_size() }
  claim every i, change in @edits {
    if change.start < at < change.end {
      succeeds
        and result
          == change.start
            + growth_of(@edits[..i])
            + if side is :after { change.replacement.size } else { 0 }
    }
  }

  claim if succeeds and every change in @edits { not (change.start < at < change.end) } {
    result == at + growth_of(@edits.filter(change => change.shifts_caret(at, side)))
  }

  check_gap(at, @original_size)
  passed = @edits.partition_point(change => change.is_passed(at, side))
  prove every i, change in @edits { change.shifts_caret(at, side) == (i < passed) }
  proof only_first_shift(@edits, passed, at, side)
  proof lands_in_result(@edits, @original_size, passed)
  if @edits.get(passed) is some(around) and around.start < at {
    return around.start + @shifts[passed] + if side is :after { around.replacement.size } else { 0 }
  }

  at + @shifts[passed]
}

// The edit is wholly before a caret, and so shifts it.
fn Edit.is_passed(self, at: Int, side: Side) -> Bool {
  @end <= at and (@start < at or side is :after)
}

fn ChangeSet.check_original(self, original: Vector<T>) {
  if original.size != @original_size {
    fail WrongSize { expected: @original_size, actual: original.size }
  }
}
