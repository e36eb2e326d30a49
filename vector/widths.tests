import random
import ../checks { expect_balanced, leaf_widths, longest, numbers, table_width }
import ../model { Caret, Key, press }

test "a list is packed into full leaves, under as few branches as they need" {
  size = each(33, 2048, 2049, 262_143, 262_144, 1_000_000, 5_000_000)
  root = Vector.of(List.filled(size, u8(0))).root
  widths = leaf_widths(root)
  expect widths[..widths.size - 2].all(width => width == table_width(size))
  expect widths.size == size.ceil_div(table_width(size)) and widths.size > 64.pow(root.height() - 1)
}

test "pushes fill every leaf" {
  var vector = Vector<Int>.new()
  for n in 0..70_000 { vector = vector.push(n) }
  expect vector.list() == numbers(0, 70_000)
  expect_balanced(vector.root)

  expect leaf_widths(vector.root).all(width => width == 32)
}

// A builder picks a leaf's width as it starts the leaf, and a push as it adds to it.
test "a builder and pushes fill leaves that widen with the vector" {
  items = List.filled(600_000, u8(0))
  var builder = Builder<u8>.new(), vector = Vector<u8>.new()
  is_built = each(true, false)
  if is_built {
    builder.extend(items)
    vector = builder.finish()
  } else {
    for item in items { vector = vector.push(item) }
  }

  widths = leaf_widths(vector.root)
  var before = 0
  for width in widths[..widths.size - 1] {
    expect width == table_width(if is_built { before } else { before + width })
    before += width
  }
}

// Each cut leaves 15 items over, which are too few for a leaf of their own.
test "cuts and joins don't widen a leaf a little at a time" {
  is_sliced = each(false, true)
  var vector = Vector.of(numbers(0, 64))
  for _ in 0..50 {
    size = vector.size()
    longer = vector.concat(Vector.of(numbers(size, 64)))
    vector = if is_sliced { longer.slice(0, size + 15) } else { longer.split(size + 15).0 }
  }

  expect_holds(vector, numbers(0, 64 + 50 * 15))
}

test "what's typed at the end goes into leaves of the usual width" {
  var cursor = Vector.of(numbers(0, 64)).cursor(64)
  for item in numbers(64, 60) { cursor.insert_previous(item) }
  expect_holds(cursor.vector().push(124), numbers(0, 125))
}

test "an inverse or a comparison puts a long stretch back in leaves of the usual width" {
  items = numbers(0, 20_000)
  original = Vector.of(items)
  removal = ChangeSet.of(20_000, [Edit { start: 1000, end: 9000, replacement: Vector<Int>.new() }])
  shorter = removal.apply(original)
  ways_back = [
    removal.invert(original),
    shorter.compare(original, 8000).changes,
    shorter.compare(original, 0).changes,
  ]

  for changes in ways_back {
    expect changes.edits().map(change => (change.start, change.end)) == [(1000, 1000)]
    expect_holds(changes.edits()[0].replacement, items[1000..9000], leaf_width: 32)
    expect_holds(changes.apply(shorter), items, leaf_width: 32)
  }
}

test "a cursor's versions of a slice of a long vector hold only the items near its edits" {
  var items = slice_of_long(6000).list()
  var cursor = slice_of_long(6000).cursor(0)
  var rng = random.new(10)
  expect cursor.base.root.height() == 0

  // An insert splits the leaf, which would hide a fault in the other edits if they were mixed.
  key = each(Key.all)
  for _ in 0..200 {
    at = 1 + rng.below(items.size - 1)
    cursor.seek(at)
    var caret = Caret { items, at }
    press(key, edit cursor, edit caret, -at)
    items = caret.items
    expect cursor.vector().patch.size <= 64 and cursor.vector().list() == items
  }
}

test "a cursor edits as usual after a cut has made a long vector short" {
  var cursor = longest().slice(0, 1 << 40).cursor(1 << 40)
  for item in numbers(0, 16_000) { cursor.insert_previous(item) }
  if each(false, true) { cursor = cursor.vector().cursor(cursor.position()) }

  cursor.seek(1 << 40)
  expect cursor.cut_to(0).size() == 1 << 40
  cursor.insert_previous(-1)
  expect cursor.next() == 0 and cursor.vector().patch.size <= 64
  expect_holds(cursor.vector(), numbers(-1, 16_001), 8192)
}

test "a cursor in a short vector edits as usual after pasting wide leaves" {
  pasted = slice_of_long(each(6000, 20_000))
  var cursor = Vector.of([-1, -2]).cursor(1)
  cursor.paste_next(pasted)
  cursor.seek(5000)

  var caret = Caret { items: [-1] + pasted.list() + [-2], at: 5000 }
  press(each(Key.all), edit cursor, edit caret, -3)
  expect cursor.vector().patch.size <= 64 and cursor.vector().list() == caret.items
}
