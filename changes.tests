// Tests change sets as a user sees them.
import sim
import ./checks { doubled, letters, longest, numbers, read_back, text_of }
import ./rrb {
  ChangeSet, Edit, InvalidSize, OutOfRange, Overlap, ReversedRange, Side, TooLong, Vector,
  WrongSize, max_size,
}

fn changes_of(size: Int, edits: [(Int, Int, Str)]) -> ChangeSet<Char> {
  ChangeSet.of(size, edits.map(((start, end, text)) => Edit {
    start,
    end,
    replacement: letters(text),
  }))
}

fn scattered() -> ChangeSet<Char> { changes_of(8, [(6, 8, ""), (1, 3, "XYZ"), (5, 5, "Q")]) }

fn touching() -> ChangeSet<Char> {
  changes_of(8, [(4, 4, "S"), (2, 4, "R"), (2, 2, "Q"), (2, 2, "P"), (4, 5, "")])
}

test "edits read back by start, then by end, and then as given" {
  expect read_back(scattered()) == [(1, 3, "XYZ"), (5, 5, "Q"), (6, 8, "")]
  expect read_back(touching()) == [(2, 2, "Q"), (2, 2, "P"), (2, 4, "R"), (4, 4, "S"), (4, 5, "")]
  expect read_back(changes_of(0, [(0, 0, ""), (0, 0, "")])) == [(0, 0, ""), (0, 0, "")]
  expect scattered().original_size() == 8
}

test "change sets are equal if they have the same edits, for the same size" {
  whole = changes_of(4, [(1, 3, "XY")])
  joined = letters("X").concat(letters("Y"))
  expect whole == ChangeSet.of(4, [Edit { start: 1, end: 3, replacement: joined }])
  expect whole != changes_of(5, [(1, 3, "XY")])

  halves = changes_of(4, [(1, 2, "X"), (2, 3, "Y")])
  expect whole != halves
  for changes in [whole, halves] { expect text_of(changes.apply(letters("abcd"))) == "aXYd" }
}

test "a size that no vector can have is refused before any edit is" {
  size = each(Int.min_value(), -1, max_size + 1, Int.max_value())
  expect changes_of(size, [(5, 2, "")]) fails InvalidSize { size }
}

test "the list's first bad range is refused before an overlap is" {
  expect changes_of(8, [(0, 3, ""), (2, 4, ""), (7, 9, "")]) fails OutOfRange {
    position: 9,
    size: 8,
  }

  expect changes_of(8, [(5, 2, "")]) fails ReversedRange { start: 5, end: 2 }
  expect changes_of(8, [(5, 2, ""), (-1, 0, "")]) fails ReversedRange { start: 5, end: 2 }
  expect changes_of(8, [(9, -1, "")]) fails OutOfRange { position: 9, size: 8 }
}

test "an overlap names the first neighbors that overlap, by the caller's indexes" {
  expect changes_of(8, [(4, 4, "X"), (0, 1, ""), (3, 6, "")]) fails Overlap { first: 0, second: 2 }
  expect changes_of(8, [(5, 6, ""), (0, 8, ""), (1, 1, "")]) fails Overlap { first: 1, second: 2 }
  expect changes_of(max_size, [(0, 1, "XY"), (0, 1, "XY")]) fails Overlap { first: 0, second: 1 }
}

test "a result that's too long is refused, even if its size wouldn't fit in an Int" {
  expect changes_of(max_size, [(0, 0, "X"), (5, 6, ""), (max_size, max_size, "Y")]) fails TooLong {}

  huge = Edit { start: 0, end: 0, replacement: doubled(letters("a")) }
  expect ChangeSet.of(0, [huge]) succeeds
  expect ChangeSet.of(0, List.filled(1 << 16, huge)) fails TooLong {}
}

test "a refusal of a change set says what was wrong" {
  expect "{InvalidSize { size: -1 }}" == "no vector can have the size -1"
  expect "{Overlap { first: 0, second: 2 }}" == "edits 0 and 2 overlap"
  expect "{WrongSize { expected: 8, actual: 7 }}"
    == "the change set is for a vector of size 8, not 7"
}

// Every range of a vector of three items.
const small_ranges: List<(Int, Int)> = [
  (0, 0),
  (0, 1),
  (0, 2),
  (0, 3),
  (1, 1),
  (1, 2),
  (1, 3),
  (2, 2),
  (2, 3),
  (3, 3),
]

fn overlap(a: (Int, Int), b: (Int, Int)) -> Bool { a.0 < b.1 and b.0 < a.1 }

test "edits are refused exactly when some two of them overlap" {
  (a, b, c) = (each(small_ranges), each(small_ranges), each(small_ranges))
  edits = [(a.0, a.1, "X"), (b.0, b.1, ""), (c.0, c.1, "YZ")]
  if overlap(a, b) or overlap(a, c) or overlap(b, c) {
    expect changes_of(3, edits) fails Overlap { .. }
  } else {
    expect changes_of(3, edits).edits().size == 3
  }
}

test "a change set makes all of its edits, and its inverse undoes each of them" {
  original = letters("abcdefgh")
  expect text_of(scattered().apply(original)) == "aXYZdeQf"
  expect read_back(scattered().invert(original)) == [(1, 4, "bc"), (6, 7, ""), (8, 8, "gh")]
  expect text_of(touching().apply(original)) == "abQPRSfgh"
  expect text_of(touching().invert(original).apply(letters("abQPRSfgh"))) == "abcdefgh"
}

test "a vector of another size is refused" {
  other = letters(each("", "abcdefg", "abcdefghi"))
  expect scattered().apply(other) fails WrongSize { expected: 8, actual: other.size() }
  expect scattered().invert(other) fails WrongSize { expected: 8, actual: other.size() }
}

test "only the final size counts, so the longest vector can take insertions at both ends" {
  original = doubled(letters("a"))
  changes = changes_of(1 << 48, [(0, 0, "X"), (5, 7, ""), (1 << 48, 1 << 48, "Y")])
  edited = changes.apply(original)
  expect edited.size() == 1 << 48 and edited.first() == 'X' and edited.last() == 'Y'

  restored = changes.invert(original).apply(edited)
  expect restored.size() == 1 << 48 and restored.first() == 'a' and restored.last() == 'a'
}

// The plain list's edits go from its start: each keeps some items, removes some and inserts some.
type Count = Int where 0 <= it <= 3
data Stretch { kept: Count, removed: Count, inserted: Count }
type Stretches = List<Stretch> where it.size <= 12

data Model { original: List<Int> = [], edited: List<Int> = [], edits: List<Edit<Int>> = [] }

fn model_of(stretches: [Stretch], last: Int, scale: Int) -> Model {
  var model = Model {}
  for stretch in stretches {
    kept = numbers(model.original.size, stretch.kept * scale)
    start = model.original.size + kept.size
    inserted = numbers(model.edited.size + 1_000_000, stretch.inserted * scale)
    model.original += kept + numbers(start, stretch.removed * scale)
    model.edited += kept + inserted
    model.edits.push(Edit { start, end: model.original.size, replacement: Vector.of(inserted) })
  }

  rest = numbers(model.original.size, last * scale)
  Model { ..model, original: model.original + rest, edited: model.edited + rest }
}

test "any change set agrees with a plain list, and its inverse leads back" (
  stretches: Stretches,
  last: Count,
) {
  model = model_of(stretches, last, each(1, 23, 700))
  original = Vector.of(model.original)

  // This reverses the edits, apart from those that tie.
  changes =
    ChangeSet.of(original.size(), model.edits.sorted_by(change => (-change.start, -change.end)))
  expect changes.edits() == model.edits and changes.result_size() == model.edited.size

  (edited, inverse) = (changes.apply(original), changes.invert(original))
  expect edited.list() == model.edited and original.list() == model.original
  expect inverse.apply(edited).list() == model.original and inverse.invert(edited) == changes
}

test "applying and inverting copy only the nodes along each edit's seams" {
  original = longest()
  step = max_size / 20
  replacement = original.slice(7, step / 3)
  edits =
    List.filled_by(20, at => Edit { start: at * step, end: at * step + step / 2, replacement })
  changes = ChangeSet.of(max_size, edits)
  expect sim.bytes_allocated(() => _ = changes.apply(original)) < 20 * 200_000
  expect sim.bytes_allocated(() => _ = changes.invert(original)) < 20 * 60_000
}

test "a caret is carried to either side of the new items" {
  expect numbers(0, 9).map(at => scattered().carry(at, :before)) == [0, 1, 1, 4, 5, 6, 8, 8, 8]
  expect numbers(0, 9).map(at => scattered().carry(at, :after)) == [0, 1, 4, 4, 5, 7, 8, 8, 8]
  expect numbers(2, 4).map(at => touching().carry(at, :before)) == [2, 4, 5, 6]
  expect numbers(2, 4).map(at => touching().carry(at, :after)) == [4, 5, 6, 6]
}

test "an inverse carries a caret back" {
  inverse = scattered().invert(letters("abcdefgh"))
  expect numbers(0, 9).map(at => inverse.carry(at, :before)) == [0, 1, 1, 1, 3, 4, 5, 5, 6]
  expect numbers(0, 9).map(at => inverse.carry(at, :after)) == [0, 1, 3, 3, 3, 4, 5, 5, 8]
}

test "a position outside the original can't be carried" {
  position = each(Int.min_value(), -1, 9, Int.max_value())
  expect scattered().carry(position, each(Side.all)) fails OutOfRange { position, size: 8 }
}

test "a carried caret stays beside the items that were kept" (stretches: Stretches, last: Count) {
  model = model_of(stretches, last, 1)
  changes = ChangeSet.of(model.original.size, model.edits)
  expect changes.carry(0, :before) == 0
    and changes.carry(model.original.size, :after) == model.edited.size
  for at, item in model.original {
    for side in Side.all {
      expect changes.carry(at, side) <= changes.carry(at + 1, side)
    }

    moved = model.edited.find(item) else continue
    expect changes.carry(at, :after) == moved and changes.carry(at + 1, :before) == moved + 1
  }
}
