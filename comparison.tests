// Tests comparisons as a user sees them.
import random
import sim
import ./checks { doubled, letters, numbers, read_back }
import ./rrb { ChangeSet, Edit, NegativeLimit, Side, Vector }

test "a comparison gives the fewest changes, if they're within the limit" {
  found = letters("abcdefgh").compare(letters("aXcdefh"), each(3, 1 << 62, Int.max_value()))
  expect read_back(found.changes) == [(1, 2, "X"), (6, 7, "")] and not found.is_over_limit
}

test "over the limit, one edit covers what's between the common start and end" {
  found = letters("abcdefgh").compare(letters("aXcdefh"), 2)
  expect read_back(found.changes) == [(1, 7, "Xcdef")] and found.is_over_limit

  longer = letters("aa").compare(letters("aaaa"), 1)
  expect read_back(longer.changes) == [(2, 2, "aa")] and longer.is_over_limit
}

test "equal vectors give no edits" {
  found = letters("abcdefgh").compare(letters("abc").concat(letters("defgh")), 0)
  expect found.changes.edits().is_empty() and not found.is_over_limit
}

test "a negative limit is refused" {
  limit = each(-1, Int.min_value())
  expect letters("a").compare(letters("a"), limit) fails NegativeLimit { limit }
  expect "{NegativeLimit { limit: -1 }}" == "the limit -1 is negative"
}

const draft = "One. It rained that evening. I ran home!"
const revision = "One. I ran home?"

test "a deleted sentence is one edit, and a caret after it stays with its word" {
  changes = letters(draft).compare(letters(revision), 1 << 62).changes
  start = changes.edits()[0].start
  expect 3 <= start <= 6 and read_back(changes) == [(start, start + 24, ""), (39, 40, "?")]
  expect changes.carry(31, each(Side.all)) == 7
}

test "a pasted sentence is one edit, and counts toward the limit as all of its items" {
  found = letters(revision).compare(letters(draft), 1 << 62)
  at = found.changes.edits()[0].start
  expect 3 <= at <= 6 and not found.is_over_limit
  expect read_back(found.changes) == [(at, at, draft[at..at + 24]), (15, 16, "!")]
  expect letters(revision).compare(letters(draft), 26) == found

  over = letters(revision).compare(letters(draft), 25)
  expect read_back(over.changes) == [(6, 16, "t rained that evening. I ran home!")]
  expect over.is_over_limit
}

test "two edits stay apart if one would change more items" {
  found = letters("abcde").compare(letters("aXcYe"), 1 << 62)
  expect read_back(found.changes) == [(1, 2, "X"), (3, 4, "Y")]
}

// The textbook's table, a row at a time.
fn fewest_by_table(first: [Int], second: [Int]) -> Int {
  var row = numbers(0, second.size + 1)
  for ours in first {
    var next: List<Int> = [row[0] + 1]
    for at, theirs in second {
      next.push(if ours == theirs { row[at] } else { 1 + min(next[at], row[at + 1]) })
    }

    row = next
  }

  row[second.size]
}

fn one_edit(first: [Int], second: [Int]) -> Edit<Int> {
  var start = 0, end = first.size, new_end = second.size
  while start < min(end, new_end) and first[start] == second[start] { start += 1 }
  while start < min(end, new_end) and first[end - 1] == second[new_end - 1] {
    (end, new_end) = (end - 1, new_end - 1)
  }

  Edit { start, end, replacement: Vector.of(second[start..new_end]) }
}

fn items_changed(change: Edit<Int>) -> Int { change.end - change.start + change.replacement.size() }

// No edit between two lists changes fewer items than the one that keeps their common ends.
fn expect_one_edit_changes_more(first: Vector<Int>, pair: [Edit<Int>]) {
  result = ChangeSet.of(first.size(), pair).apply(first)
  expect items_changed(one_edit(first.list(), result.list())) > pair.sum(items_changed)
}

fn expect_compared(first: Vector<Int>, second: Vector<Int>) {
  fewest = fewest_by_table(first.list(), second.list())
  for limit in [0, max(fewest - 1, 0), fewest, fewest + 1, 1 << 62] {
    found = first.compare(second, limit)
    edits = found.changes.edits()
    expect found.changes.apply(first) == second and found.is_over_limit == (fewest > limit)
    expect found == Vector.of(first.list()).compare(Vector.of(second.list()), limit)
    if found.is_over_limit {
      expect edits == [one_edit(first.list(), second.list())]
    } else {
      costs = edits.map(items_changed)
      expect costs.sum() == fewest and not costs.has(0)
      for at in 1..edits.size {
        expect edits[at - 1].end < edits[at].start
        expect_one_edit_changes_more(first, edits[at - 1..=at])
      }
    }
  }
}

// The bits of a number, after its leading one.
fn bits_of(number: Int) -> Vector<Int> {
  Vector.of(List.filled_by(number.bit_width() - 1, at => (number >> at) & 1))
}

test "every two lists of up to five bits are compared as the table says" {
  for first in 1..64 {
    for second in 1..64 { expect_compared(bits_of(first), bits_of(second)) }
  }
}

// Cuts and joins leave uneven leaves, and the cursor leaves a patch.
fn edited(start: Vector<Int>, kinds: Int, edit rng: random.Rng) -> Vector<Int> {
  var vector = start
  for _ in 0..rng.below(6) {
    (left, right) = vector.split(rng.below(vector.size() + 1))
    added = Vector.of(List.filled_by(rng.below(1 << rng.below(6)), _ => rng.below(kinds)))
    vector = left.concat(right.splice(0, min(rng.below(1 << rng.below(6)), right.size()), added))
  }

  var cursor = vector.cursor(rng.below(vector.size() + 1))
  cursor.insert_next(rng.below(kinds))
  cursor.vector()
}

test "any two versions are compared as the table says, whatever their shapes" (seed: u32) {
  kinds = each(2, 4, 1000)
  var rng = random.new(seed)
  start = Vector.of(List.filled_by(rng.below(250), _ => rng.below(kinds)))
  expect_compared(edited(start, kinds, edit rng), edited(start, kinds, edit rng))
}

test "a stretch that's removed or pasted is one edit, with a change far from it" (seed: u32) {
  kinds = each(2, 4, 26)
  var rng = random.new(seed)
  long = Vector.of(List.filled_by(1000, _ => rng.below(kinds)))
  start = 450 + rng.below(50)
  short = long.set(each(0, 999), -1).splice(start, start + 1 + rng.below(50), Vector.new())
  expect long.compare(short, 1 << 62).changes.edits().size == 2
  expect short.compare(long, 1 << 62).changes.edits().size == 2
}

test "items match as equality says, even in a leaf that's shared" {
  floats = Vector.of(List.filled_by(100, at => if at == 70 { 0.0 / 0.0 } else { F64(at) }))
  found = floats.compare(floats.set(0, -0.0), 2)
  expect found.changes.edits().map(change => (change.start, change.end)) == [(70, 71)]
  expect not found.is_over_limit and floats.compare(floats, 1).is_over_limit

  lines = Vector.of([letters("ab").concat(letters("c"))])
  expect lines.compare(Vector.of([letters("abc")]), 0).changes.edits().is_empty()
}

test "where two items match, the first vector's is kept" {
  first = Vector.of([0.0, 1.0])
  found = first.compare(Vector.of([-0.0, 2.0]), 2)
  expect found.changes.edits().map(change => (change.start, change.end)) == [(1, 2)]
  expect not found.is_over_limit
  expect found.changes.apply(first).list().map(item => item.bits()) == [(0.0).bits(), (2.0).bits()]
}

test "a comparison skips what two versions share, and copies neither" {
  first = doubled(Vector.of(numbers(0, 1009)))
  (near, middle, far) = (123_456, 1 << 46, first.size() - 5000)
  second = first.remove(far).set(middle, -1).insert(near, -2)
  expect first.compare(second, 1 << 62).changes.edits() == [
    Edit { start: near, end: near, replacement: Vector.of([-2]) },
    Edit { start: middle, end: middle + 1, replacement: Vector.of([-1]) },
    Edit { start: far, end: far + 1, replacement: Vector<Int>.new() },
  ]

  for limit in [3, 1 << 62] {
    expect sim.bytes_allocated(() => _ = first.compare(second, limit)) < 200_000
  }
}

data Row<Tags> { id: Int, tags: Tags }

fn rows_with<Tags: Owned + Copy + Equal>(tags: Tags, count: Int) -> Vector<Row<Tags>> {
  Vector.of(List.filled_by(count, id => Row { id, tags }))
}

fn expect_last_row_found<Tags: Owned + Copy + Equal>(rows: Vector<Row<Tags>>) {
  last = rows.last() else panic("there are rows")
  (row, end) = (Row { id: -1, tags: last.tags }, rows.size())
  edited = rows.set(end - 1, row)
  expect rows != edited
  expect rows.compare(edited, 10).changes.edits()
    == [Edit { start: end - 1, end, replacement: Vector.of([row]) }]
}

const tag_names: List<Text> = ["new", "paid"]

test "a row that was set is found among a million that hold a Set, or a Map" {
  set_time_limit(120s)
  expect_last_row_found(rows_with(Set.of(tag_names), 1_000_000))
  expect_last_row_found(rows_with(Map.of(tag_names, tag => (tag, 1)), 1_000_000))
}

// README.md advises these in place of a Set or a Map. There are too many rows to read them all.
test "rows that hold a List of tags, or of pairs, are skipped" {
  expect_last_row_found(doubled(rows_with(tag_names, 1000)))
  expect_last_row_found(doubled(rows_with(tag_names.map(tag => (tag, 1)), 1000)))
}

test "one long removal or insertion needs no search" {
  long = doubled(Vector.of(numbers(0, 1009)))
  short = long.splice(10, long.size() - 10, Vector.new())
  for found in [long.compare(short, 1 << 62), short.compare(long, 1 << 62)] {
    expect found.changes.edits().size == 1 and not found.is_over_limit
  }
}

test "a long paste beside a small edit doesn't take the square of its size" {
  first = Vector.of(numbers(0, 50_000))
  second = first.splice(49_000, 49_000, Vector.of(numbers(50_000, 50_000))).set(5, -1)
  expect first.compare(second, 1 << 62).changes.edits().map(change => change.start) == [5, 49_000]
}
