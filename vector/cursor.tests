import random
import ../checks { edge_sizes, expect_balanced, longest, numbers, paste, table_width, take_step }
import ../model { Caret, Key, Place, Version, gap, press }

test "a cursor walks all the items forward and then back" {
  items = numbers(0, each(edge_sizes + [40_000]))
  vector = if each(false, true) { ragged(items) } else { Vector.of(items) }
  expect vector.iter().list() == items

  var cursor = vector.iter()
  for item in items { expect cursor.next() == item }
  expect cursor.next() is none and cursor.position() == items.size
  for item in reverse items { expect cursor.previous() == item }
  expect cursor.previous() is none and cursor.position() == 0
}

test "a walk searches from the root only once" {
  items = numbers(0, 8192 + 5)
  is_forward = each(true, false)
  var cursor = pushed(items).cursor(if is_forward { 0 } else { 8192 })
  if each(false, true) {
    cursor = with_leaves_of(32, items[..8192]).cursor(cursor.position())
  }

  _ = take_step(edit cursor, is_forward)

  // A search that started again would now find the same items in narrower leaves.
  cursor.base.root = with_leaves_of(16, items[..8192]).root
  for _ in 1..8192 {
    expect take_step(edit cursor, is_forward) is not none and cursor.window.items().size == 32
  }
}

test "a cursor refuses to go or to edit out of range, and stays as it was" {
  vector = Vector.of([1, 2, 3])
  at = each(Int.min_value(), -1, 4, Int.max_value())
  expect vector.cursor(at) fails OutOfRange { position: at, size: 3 }

  var cursor = vector.cursor(3)
  expect cursor.seek(at) fails OutOfRange { position: at, size: 3 }
  expect cursor.set_next(0) fails OutOfRange { position: 3, size: 3 }
  expect cursor.remove_next() fails OutOfRange { position: 3, size: 3 }
  expect cursor.position() == 3
  cursor.seek(0)
  expect cursor.set_previous(0) fails OutOfRange { position: -1, size: 3 }
  expect cursor.remove_previous() fails OutOfRange { position: -1, size: 3 }
  expect cursor.position() == 0 and cursor.vector() == vector
}

test "a cursor can't lengthen the longest vector" {
  var cursor = longest().cursor(1 << 47)
  expect cursor.insert_next(-1) fails TooLong {}
  expect cursor.insert_previous(-1) fails TooLong {}
  expect cursor.remove_previous() == 63
  cursor.insert_previous(-1)
  expect cursor.vector().slice((1 << 47) - 2, (1 << 47) + 1).list() == [62, -1, 0]
}

test "a paste may fill the longest vector, and one that's too long changes nothing" {
  side = each(Side.all)
  at = 1 << 47
  var cursor = longest().cursor(at)
  paste(edit cursor, side, Vector.new())
  expect paste(edit cursor, side, longest()) fails TooLong {}

  for _ in 0..2 { cursor.remove_next() }
  before = cursor.vector()
  expect paste(edit cursor, side, Vector.of([-1, -2, -3])) fails TooLong {}
  expect cursor.position() == at and cursor.vector() == before

  paste(edit cursor, side, Vector.of([-1, -2]))
  expect cursor.size() == max_size
  expect cursor.vector().slice(at - 1, at + 3).list() == [63, -1, -2, 2]
}

test "a copy of a cursor edits on its own" {
  var cursor = Vector.of([1, 2]).cursor(1)
  cursor.insert_previous(3)
  var other = copy cursor
  other.set_previous(4)
  expect cursor.vector().list() == [1, 3, 2] and other.vector().list() == [1, 4, 2]
}

test "copies of a cursor walk and cut on their own, and see an edit that it hasn't written back" {
  var cursor = Vector.of([1, 2, 3, 4]).cursor(1)
  cursor.insert_next(9)

  var walked = List<Int>()
  for item in copy cursor { walked.push(item) }
  expect walked == [9, 2, 3, 4]

  var other = copy cursor
  expect other.cut_to(4).list() == [9, 2, 3] and other.vector().list() == [1, 4]
  expect cursor.vector().list() == [1, 9, 2, 3, 4] and cursor.position() == 1
}

test "a cursor that removes most of the items leaves no needless branch" {
  var cursor = Vector.of(numbers(0, 48)).cursor(0)
  for _ in 0..20 { cursor.remove_next() }
  expect cursor.vector().root.height() == 0 and cursor.vector().list() == numbers(20, 28)
}

test "typing never leaves more than two leaves' worth of items outside the tree" {
  size = each(0, 1_000_000, 1 << 40)
  var cursor = longest().slice(0, size).cursor(size / 2)
  for item in 0..40_000 {
    cursor.insert_previous(item)
    if item % 997 == 0 {
      expect cursor.vector().patch.size <= 2 * table_width(cursor.size())
    }
  }
}

test "a long patch goes into the tree when the vector becomes short" {
  var cursor = longest().slice(0, 1 << 40).cursor(1 << 40)
  for item in numbers(0, 16_000) { cursor.insert_previous(item) }
  expect cursor.vector().patch.size == 16_000
  expect_holds(cursor.vector().splice(0, 1 << 40, Vector.new()), numbers(0, 16_000), 8192)
  expect cursor.vector().splice(0, 1 << 40, Vector.new()).patch.size <= 64
}

// The longest paste has two levels of branches.
type PasteSize = Int where 0 <= it <= 2100

// A key is held down for some repeats, so that edits cross the edges of leaves.
type Stroke = jump(Place) | hold(Key, u8) | paste(Side, PasteSize) | cut_to(Place) | cut_nearby(i8)

// Cuts in both the cursor and the plain list, and returns what each gave.
fn cut_both(mark: Int, edit cursor: Cursor<Int>, edit caret: Caret) -> Version<Int> {
  (start, end) = if mark < caret.at { (mark, caret.at) } else { (caret.at, mark) }
  removed = Version { vector: cursor.cut_to(mark), items: caret.items[start..end] }
  caret.items.remove_range(start, end)
  caret.at = start
  removed
}

fn expect_strokes_agree(items: [Int], strokes: [Stroke]) {
  var history: List<Version<Int>> = [Version { vector: ragged(items), items }]
  var caret = Caret { items, at: items.size / 2 }, cursor = history[0].vector.cursor(caret.at)
  var leaf_width = table_width(items.size)
  for done, stroke in strokes {
    match stroke {
      :jump(place) => {
        caret.at = gap(place, caret.items.size)
        cursor.seek(caret.at)
      }
      :hold(key, repeats) => for fresh in numbers((done + 1) * 10_000, repeats) {
        press(key, edit cursor, edit caret, fresh)
      }
      :paste(side, count) => {
        pasted = numbers((done + 1) * 10_000, count)
        paste(edit cursor, side, pushed(pasted))
        caret.items.replace_range(caret.at, caret.at, pasted)
        if side is :after { caret.at += count }
      }
      :cut_to(place) => {
        mark = gap(place, caret.items.size)
        history.push(cut_both(mark, edit cursor, edit caret))
      }
      :cut_nearby(distance) => {
        mark = (caret.at + distance).clamp(0, caret.items.size)
        history.push(cut_both(mark, edit cursor, edit caret))
      }
    }

    expect cursor.position() == caret.at and cursor.size() == caret.items.size
    leaf_width = max(leaf_width, table_width(caret.items.size))
    expect cursor.window.items().size <= 2 * leaf_width
    history.push(Version { vector: cursor.vector(), items: caret.items })
  }

  for version in history {
    expect version.vector.list() == version.items
    expect_balanced(version.vector.root, leaf_width)
  }
}

test "a cursor agrees with a caret in a plain list, and leaves old versions alone" (
  strokes: List<Stroke>,
) {
  expect_strokes_agree(numbers(0, each(0, 70, 2200)), strokes)
}

// Short strokes leave edits waiting in the window, and small pastes waiting in their own patches.
test "a long series of short strokes agrees with a caret in a plain list" {
  var rng = random.new(each(1, 2, 3)), strokes = List<Stroke>()
  for _ in 0..1000 {
    count = rng.below(1 << rng.below(7))
    choices: List<Stroke> = [
      :jump(rng.below(1001)),
      :paste(try rng.choice(Side.all), count),
      :paste(try rng.choice(Side.all), 2 * count),
      :cut_nearby(i8(count)),
      :cut_nearby(i8(-count)),
    ]

    strokes.push(try rng.choice(choices))
    strokes.push(:hold(try rng.choice(Key.all), u8(rng.below(4))))
  }

  expect_strokes_agree(numbers(0, each(0, 2200)), strokes)
}
