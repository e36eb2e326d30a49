import random
import sim
import ./checks {
  doubled, edge_sizes, expect_balanced, leaf_widths, longest, numbers, paste, table_width,
  take_step, tree_with_leaves_of,
}
import ./model { Caret, Key, press }

pub fn tree_in<T: Owned + Copy>(vector: Vector<T>) -> read Node<T> { vector.root }

// Expects a vector to have these items, however it's read, and to be in good shape.
pub fn expect_holds<T: Owned + Copy + Equal>(vector: Vector<T>, items: [T], leaf_width: Int = 32) {
  expect vector.size() == items.size and vector.is_empty() == items.is_empty()
  expect vector.list() == items
  for at, item in items { expect vector.get(at) == item }
  expect vector.iter().list() == items
  expect vector.first() == items.first() and vector.last() == items.last()
  expect vector.patch.size <= 2 * leaf_width
  expect_balanced(vector.root, leaf_width)
}

// The last five items are in the patch, as after pushes.
pub fn pushed(items: [Int]) -> Vector<Int> {
  cut = max(items.size - 5, 0)
  with_tail(Vector.of(items[..cut]).into_tree(), items[cut..])
}

// Joins pieces of uneven sizes, so that the tree has size tables and leaves that aren't full.
pub fn ragged(items: [Int]) -> Vector<Int> fails TooLong {
  var vector = Vector<Int>.new()
  for piece in items.chunks(53) { vector = vector.concat(pushed(piece)) }
  vector
}

// Returns a vector whose leaves have one width, as a slice of a much longer vector's would.
pub fn with_leaves_of(width: Int, items: [Int]) -> Vector<Int> {
  vector_of(tree_with_leaves_of(width, items))
}

// Returns some of the items of a vector of 2^26, whose leaves are as wide as leaves get.
pub fn slice_of_long(size: Int) -> Vector<Int> fails OutOfRange | ReversedRange | TooLong {
  doubled(with_leaves_of(8192, numbers(0, 8192)), 1 << 26).slice(100_000, 100_000 + size)
}

test "a vector holds the items that it was made of" {
  items = numbers(0, each(edge_sizes + [131_072, 131_073, 262_143]))
  expect_holds(Vector.of(items), items)
}

test "a new vector is empty" { expect_holds(Vector<Int>.new(), []) }

test "there's no item at a position that's out of range" {
  size = each(0, 5, 100)
  at = each(Int.min_value(), -1, size, size + 1, Int.max_value())
  expect Vector.of(numbers(0, size)).get(at) is none
}

test "joining two vectors gives the items of one and then the other" {
  sizes = edge_sizes + [132_000]
  left = numbers(0, each(sizes))
  right = numbers(left.size, each(sizes))
  joined = Vector.of(left).concat(Vector.of(right))
  expect joined.list() == left + right
  expect_balanced(joined.root, table_width(joined.size()))
}

test "many small joins at either end keep the tree balanced" {
  piece_size = each(1, 17, 33)
  is_at_front = each(false, true)
  var vector = Vector<Int>.new(), items = List<Int>()
  while items.size < 4000 {
    piece = numbers(items.size, piece_size)
    vector = if is_at_front {
      Vector.of(piece).concat(vector)
    } else {
      vector.concat(Vector.of(piece))
    }

    items = if is_at_front { piece + items } else { items + piece }
  }

  expect_holds(vector, items)
}

test "the longest vector can be indexed, but can't be joined to more" {
  vector = longest()
  expect vector.size() == 1 << 48
  at = each(0, 123_456_789_012_345, max_size - 1)
  expect vector.get(at) == at % 64
  expect vector.concat(Vector.new()).size() == max_size
  expect vector.concat(Vector.of([1])) fails TooLong {}
}

test "splitting anywhere and joining the halves restores the items" {
  items = numbers(0, each(0, 3, 70, 2100))
  vector = pushed(items)
  for at in 0..=items.size {
    (left, right) = vector.split(at)
    whole = left.concat(right)
    expect left.list() == items[..at] and right.list() == items[at..] and whole.list() == items
    for part in [left, right, whole] { expect_balanced(part.root) }
  }
}

// Each cut leaves 15 items over, which are too few for a leaf of their own.
test "cuts and joins don't widen a leaf a little at a time" {
  is_sliced = each(false, true)
  var vector = Vector.of(numbers(0, 64))
  for _ in 0..50 {
    size = vector.size()
    longer = vector.concat(Vector.of(numbers(size, 64)))
    vector = if is_sliced { longer.slice(0, size + 15) } else { longer.split(size + 15).0 }
  }

  expect_holds(vector, numbers(0, 64 + 50 * 15))
}

test "what's typed at the end goes into leaves of the usual width" {
  var cursor = Vector.of(numbers(0, 64)).cursor(64)
  for item in numbers(64, 60) { cursor.insert_previous(item) }
  expect_holds(cursor.vector().push(124), numbers(0, 125))
}

test "an item can be inserted or removed anywhere" {
  items = numbers(0, each(0, 3, 70, 2053))
  vector = pushed(items)
  for at in 0..=items.size {
    longer = vector.insert(at, -1)
    expect longer.list() == items[..at] + [-1] + items[at..]
    expect_balanced(longer.root)
    if at == items.size { break }

    shorter = vector.remove(at)
    expect shorter.list() == items[..at] + items[at + 1..]
    expect_balanced(shorter.root)
  }
}

test "a range can be sliced out or replaced" {
  items = numbers(0, 2100)
  ends = [0, 1, 32, 500, 1599, 1600, 1601, 2094, 2095, 2097, 2100]
  start = each(ends)
  end = each(ends.filter(end => end >= start))
  expect_holds(pushed(items).slice(start, end), items[start..end])
  spliced = pushed(items).splice(start, end, pushed(numbers(-40, 40)))
  expect_holds(spliced, items[..start] + numbers(-40, 40) + items[end..])
}

test "a short slice of a deep tree is shallow, even across the root's children" {
  vector = longest()
  :branch(root) = vector.root else panic("the longest vector has branches")
  middle = root.row.children[0].size()
  pair = vector.slice(middle - 1, middle + 1)
  expect pair.list() == [(middle - 1) % 64, middle % 64] and pair.root.height() == 0
}

test "cuts and inserts that are out of range are refused" {
  vector = pushed(numbers(0, 40))
  at = each(Int.min_value(), -1, 41, Int.max_value())
  expect vector.split(at) fails OutOfRange { position: at, size: 40 }
  expect vector.insert(at, 0) fails OutOfRange { position: at, size: 40 }
  expect vector.remove(at) fails OutOfRange { position: at, size: 40 }
  expect vector.slice(0, at) fails OutOfRange { position: at, size: 40 }
  expect vector.splice(at, 40, vector) fails OutOfRange { position: at, size: 40 }
  expect vector.remove(40) fails OutOfRange { position: 40, size: 40 }
  expect vector.slice(3, 2) fails ReversedRange { start: 3, end: 2 }
  expect vector.splice(3, 2, vector) fails ReversedRange { start: 3, end: 2 }
}

test "the longest vector takes only the edits that don't lengthen it" {
  vector = longest()
  expect vector.insert(7, 0) fails TooLong {}
  expect vector.splice(7, 8, Vector.of([1, 2])) fails TooLong {}
  expect vector.splice(7, 9, Vector.of([1, 2])).get(8) == 2
  expect vector.remove(7).insert(7, -1).get(7) == -1
}

test "a refusal says what was wrong" {
  expect "{OutOfRange { position: 9, size: 3 }}"
    == "position 9 is out of range for a vector of size 3"
  expect "{ReversedRange { start: 3, end: 2 }}" == "the range 3..2 ends before it starts"
  expect "{TooLong {}}" == "a vector can't hold more than 281474976710656 items"
}

test "setting an item changes only that item, and only in the new version" {
  items = numbers(0, 2100)
  vector = pushed(items[..500]).concat(pushed(items[500..]))
  for at in 0..items.size {
    expect vector.set(at, -1).list() == items[..at] + [-1] + items[at + 1..]
  }

  expect_holds(vector, items)
  for at in [Int.min_value(), -1, 2100, Int.max_value()] {
    expect vector.set(at, 0) fails OutOfRange { position: at, size: 2100 }
  }
}

test "every version that pushes and pops pass through is kept" {
  var versions: List<Vector<Int>> = [Vector.new()]
  for n in 0..2200 { versions.push(versions[n].push(n)) }

  var vector = versions[2200]
  for n in reverse 0..2200 {
    (rest, last) = try vector.pop()
    expect last == n and rest.list() == numbers(0, n)
    expect_balanced(rest.root)
    vector = rest
  }

  expect vector.pop() is none
  for n, version in versions { expect version.list() == numbers(0, n) }
}

test "pushes fill every leaf" {
  var vector = Vector<Int>.new()
  for n in 0..70_000 { vector = vector.push(n) }
  expect vector.list() == numbers(0, 70_000)
  expect_balanced(vector.root)

  expect leaf_widths(vector.root).all(width => width == 32)
}

test "nothing can be pushed onto the longest vector" {
  expect longest().push(0) fails TooLong {}
  (rest, last) = try longest().pop()
  expect last == 63 and rest.push(-1).last() == -1
}

// A builder picks a leaf's width as it starts the leaf, and a push as it adds to it.
test "a builder and pushes fill leaves that widen with the vector" {
  items = List.filled(600_000, u8(0))
  var builder = Builder<u8>.new(), vector = Vector<u8>.new()
  is_built = each(true, false)
  if is_built {
    builder.extend(items)
    vector = builder.finish()
  } else {
    for item in items { vector = vector.push(item) }
  }

  widths = leaf_widths(vector.root)
  var before = 0
  for width in widths[..widths.size - 1] {
    expect width == table_width(if is_built { before } else { before + width })
    before += width
  }
}

test "a list is packed into full leaves, under as few branches as they need" {
  size = each(33, 2048, 2049, 262_143, 262_144, 1_000_000, 5_000_000)
  root = Vector.of(List.filled(size, u8(0))).root
  widths = leaf_widths(root)
  expect widths[..widths.size - 2].all(width => width == table_width(size))
  expect widths.size == size.ceil_div(table_width(size)) and widths.size > 64.pow(root.height() - 1)
}

// Returns the lists that have a vector's items. Moving them out keeps their room.
fn into_lists(take vector: Vector<Int>) -> List<List<Int>> {
  var lists: List<List<Int>> = [vector.patch.into_owned()], nodes: List<Node<Int>> = [vector.root]
  while nodes.pop() is some(node) {
    if node.height() == 0 {
      lists.push(node.into_items())
    } else {
      nodes.append(node.into_row().into_children())
    }
  }

  lists
}

// A list's room shows only in whether it has to allocate for more. The shortest have room for four.
fn has_spare_room(edit list: List<Int>) -> Bool {
  sim.bytes_allocated(() => list.reserve_exact(5)) == 0
}

test "no part of a vector has spare room, however much its list had" (room: u16) {
  size = each(edge_sizes + [2, 10])
  var items = numbers(0, size + room)
  items.truncate(size)
  expect room < 5 or has_spare_room(edit items)

  var lists = into_lists(Vector.of(items))
  expect lists.sum(list => list.size) == size
  for edit list in lists { expect not has_spare_room(edit list) }
}

test "a vector prints as a list" {
  expect "{Vector.of([1, 2]).concat(Vector.of([3]))}" == "[1, 2, 3]"
  expect "{Vector<Int>.new()}" == "[]"
  expect "{Vector.of([Vector.of([1, 2]), Vector<Int>.new()])}" == "[[1, 2], []]"
}

fn bytes_to_walk(vector: Vector<Int>, is_forward: Bool, is_editing: Bool) -> Int {
  var cursor = vector.cursor(if is_forward { 0 } else { vector.size() })
  sim.bytes_allocated(
    () => while take_step(edit cursor, is_forward) is some(item) {
      if not is_editing { continue }
      if is_forward { cursor.set_previous(-item) } else { cursor.set_next(-item) }
    }
  )
}

// A patch inside a leaf is written to the tree, which copies two branches and makes one longer.
test "a walk that only reads copies no more than one path, even across a patch" {
  var cursor = Vector.of(numbers(0, 40_000)).cursor(20_010)
  is_patched = each(false, true)
  if is_patched { cursor.insert_next(-1) }
  expect bytes_to_walk(cursor.vector(), each(true, false), false)
    < if is_patched { 8000 } else { 500 }
}

// The items alone take 8 bytes each.
test "a walk that edits every item writes each leaf once" {
  expect bytes_to_walk(Vector.of(numbers(0, 40_000)), each(true, false), true) / 40_000 < 32
}

// The run of repeats starts in one leaf, so the cursor keeps looking back across that leaf's end.
test "a walk that removes repeated items doesn't copy a leaf for each of them" {
  var cursor = Vector.of(numbers(1, 31) + List.filled(10_000, 0)).iter()
  bytes = sim.bytes_allocated(
    () => while cursor.peek_next() is some(item) {
      if cursor.peek_previous() == item { cursor.remove_next() } else { _ = cursor.next() }
    }
  )

  expect cursor.vector().list() == numbers(1, 31) + [0]
  expect bytes / 10_000 < 100
}

// Presses a key in the cursor alone, so that a plain list's memory isn't counted with it.
fn press_alone(key: Key, edit cursor: Cursor<Int>) {
  match key {
    :right => _ = cursor.next()
    :left => _ = cursor.previous()
    :peek => _ = (cursor.peek_next(), cursor.peek_previous())
    :overwrite_next => cursor.set_next(-1)
    :overwrite_previous => cursor.set_previous(-1)
    :type_ahead => cursor.insert_next(-1)
    :type_behind => cursor.insert_previous(-1)
    :delete => _ = cursor.remove_next()
    :backspace => _ = cursor.remove_previous()
  }
}

type Keys = List<Key> where 1 <= it.size <= 12

test "any keys, repeated near a leaf's end, copy a few leaves and then a few items each" (
  keys: Keys,
  offset: u8,
) {
  width = each(256, 8192)
  var vector = doubled(with_leaves_of(width, numbers(0, width)), 4096 * width)
  vector = vector.concat(vector.slice(0, 100 * width))
  expect table_width(vector.size()) == width

  var cursor = vector.cursor(100 * width + Int(offset) % 7 - 3)
  presses = 3000
  bytes = sim.bytes_allocated(
    () => for done in 0..presses { press_alone(keys[done % keys.size], edit cursor) }
  )

  expect bytes / 8 < 8 * width + 16 * presses
}

test "pops and pushes keep the size tables of a ragged tree right" {
  items = numbers(0, 3000)
  var vector = ragged(items)
  for size in reverse 1000..3000 {
    vector = (try vector.pop()).0
    if size % 100 == 0 { expect_holds(vector, items[..size]) }
  }

  for item in items[1000..] {
    if item % 100 == 0 { expect_holds(vector, items[..item]) }
    vector = vector.push(item)
  }
}

// The longest vector has nine levels, and a full branch takes under 1.7 KB.
test "an edit of the longest vector copies only the nodes along its path or its seam" {
  vector = longest().slice(5, max_size - 100)
  at = each(0, 123_456_789_012_345, vector.size() - 1)
  expect sim.bytes_allocated(() => _ = vector.get(at)) == 0
  expect sim.bytes_allocated(() => _ = vector.set(at, 0)) < 15_000
  expect sim.bytes_allocated(() => _ = vector.insert(at, 0)) < 30_000
  expect sim.bytes_allocated(() => _ = vector.split(at)) < 60_000

  (left, right) = vector.split(at)
  expect sim.bytes_allocated(() => _ = right.concat(left)) < 100_000
}

// That's a split and two joins.
test "a paste copies only the nodes along its seams, however long it is" {
  var cursor = longest().slice(5, 1 << 47).cursor(123_456_789_012_345)
  pasted = longest().slice(7, 7 + each(1, 5000, 1 << 47))
  side = each(Side.all)
  expect sim.bytes_allocated(() => paste(edit cursor, side, pasted)) < 260_000
}

test "a cut copies only the nodes along its seams, and pasting it back restores the items" {
  vector = longest().slice(5, max_size - 100)
  at = 123_456_789_012_345
  mark = each(0, at - 1, at + 5000, vector.size())
  var cursor = vector.cursor(at), clipboard = Vector<Int>.new()
  expect sim.bytes_allocated(() => clipboard = cursor.cut_to(mark)) < 120_000
  expect clipboard.size() == (mark - at).abs()

  paste(edit cursor, each(Side.all), clipboard)
  expect cursor.vector() == vector
}

// Expects a splice to give what two splits and the joins do, and to allocate at most twice as much.
fn expect_cheap_splice(vector: Vector<Int>, start: Int, end: Int, other: Vector<Int>) {
  var spliced = Vector<Int>.new(), joined = Vector<Int>.new()
  to_splice = sim.bytes_allocated(() => spliced = vector.splice(start, end, other))
  to_join = sim.bytes_allocated(() => {
    (rest, after) = vector.split(end)
    joined = rest.split(start).0.concat(other).concat(after)
  })

  expect to_splice <= 2 * to_join
  expect spliced.compare(joined, 0).changes.edits().is_empty()
}

test "splicing out nearly all of a long vector, or half, costs about two splits and a join" {
  vector = doubled(Vector.of(numbers(0, 1000)), 1000 << 38)
  size = vector.size()
  ends = numbers(0, 1000) + numbers(0, 500) + numbers(500, 500) + numbers(0, 1000)
  expect_holds(vector.splice(1500, size - 1500, Vector.new()), ends, table_width(size))

  kept = each(1500, size / 4)
  expect_cheap_splice(vector, kept, size - kept, Vector.new())
}

test "any splice costs about two splits and the joins, at any size" (seed: u32) {
  var rng = random.new(seed)
  vector = doubled(Vector.of(numbers(0, 1000)), 1000 << each(0, 6, 16, 27, 37))
  length = rng.below((vector.size() >> each(0, rng.below(40))) + 1)
  last_start = vector.size() - length
  start = [0, last_start, rng.below(last_start + 1), rng.below(last_start + 1)][rng.below(4)]
  others: List<Vector<Int>> = [
    Vector.new(),
    Vector.of(numbers(0, rng.below(1 << rng.below(13)))),
    vector.slice(0, rng.below(vector.size())),
  ]

  for other in others { expect_cheap_splice(vector, start, start + length, other) }
}

test "a long splice doesn't copy a replacement that's one wide leaf" {
  wide = slice_of_long(each(200, 6000))
  expect wide.root.height() == 0
  vector = doubled(Vector.of(numbers(0, 1000)), 1000 << each(0, 6, 16, 37))
  expect_cheap_splice(vector, vector.size() / 3, vector.size() - 100, wide)
}

type EditKind = set | insert | remove

// Returns the mean cost in bytes of some random edits, each of which keeps the version before it.
fn bytes_per_version(start: Vector<Int>, kind: EditKind, count: Int) -> Int {
  var rng = random.new(9), vector = start
  bytes = sim.bytes_allocated(
    () => for _ in 0..count {
      at = rng.below(vector.size())
      kept = vector
      vector = match kind {
        :set => vector.set(at, -1)
        :insert => vector.insert(at, -1)
        :remove => vector.remove(at)
      }

      expect kept.size() > 0
    }
  )

  bytes / count
}

// An edit copies a leaf and up to three branches. If it makes one of them longer, it moves that
// too.
test "a kept version costs about one leaf of the table's width, and its path" {
  size = each(1000, 20_000, 262_000, 300_000, 1_000_000, 5_000_000)
  var builder = Builder<Int>.new()
  builder.extend(List.filled(size, 0))
  vector = if each(false, true) { builder.finish() } else { Vector.of(builder.finish().list()) }
  kind = each(EditKind.all)
  copies = if kind is :set { 1 } else { 4 }
  expect bytes_per_version(vector, kind, 100) < copies * (8 * table_width(size) + 3 * 1700)
}

test "versions of a slice of a long vector cost little more than those of a new vector" {
  slice = slice_of_long(each(8000, 20_000))
  expect leaf_widths(slice.root).max() is some(width) and width > 4000
  kind = each(EditKind.all)
  expect bytes_per_version(slice, kind, 2000)
    < bytes_per_version(Vector.of(slice.list()), kind, 2000) + 1000
}

test "an inverse or a comparison puts a long stretch back in leaves of the usual width" {
  items = numbers(0, 20_000)
  original = Vector.of(items)
  removal = ChangeSet.of(20_000, [Edit { start: 1000, end: 9000, replacement: Vector<Int>.new() }])
  shorter = removal.apply(original)
  ways_back = [
    removal.invert(original),
    shorter.compare(original, 8000).changes,
    shorter.compare(original, 0).changes,
  ]

  for changes in ways_back {
    expect changes.edits().map(change => (change.start, change.end)) == [(1000, 1000)]
    expect_holds(changes.edits()[0].replacement, items[1000..9000], leaf_width: 32)
    expect_holds(changes.apply(shorter), items, leaf_width: 32)
  }
}

test "a set in a slice's wide leaf copies none of it, however often the slice is used again" {
  slice = slice_of_long(20_000)
  items = slice.list()
  at = each(0, 10_000, 19_999)
  expect sim.bytes_allocated(() => _ = slice.set(at, -1)) < 500
  expect slice.set(at, -1).list() == items[..at] + [-1] + items[at + 1..]
}

test "a cursor's versions of a slice of a long vector hold only the items near its edits" {
  var items = slice_of_long(6000).list()
  var cursor = slice_of_long(6000).cursor(0)
  var rng = random.new(10)
  expect cursor.base.root.height() == 0

  // An insert splits the leaf, which would hide a fault in the other edits if they were mixed.
  key = each(Key.all)
  for _ in 0..200 {
    at = 1 + rng.below(items.size - 1)
    cursor.seek(at)
    var caret = Caret { items, at }
    press(key, edit cursor, edit caret, -at)
    items = caret.items
    expect cursor.vector().patch.size <= 64 and cursor.vector().list() == items
  }
}

test "a cursor edits as usual after a cut has made a long vector short" {
  var cursor = longest().slice(0, 1 << 40).cursor(1 << 40)
  for item in numbers(0, 16_000) { cursor.insert_previous(item) }
  if each(false, true) { cursor = cursor.vector().cursor(cursor.position()) }

  cursor.seek(1 << 40)
  expect cursor.cut_to(0).size() == 1 << 40
  cursor.insert_previous(-1)
  expect cursor.next() == 0 and cursor.vector().patch.size <= 64
  expect_holds(cursor.vector(), numbers(-1, 16_001), 8192)
}

test "a cursor in a short vector edits as usual after pasting wide leaves" {
  pasted = slice_of_long(each(6000, 20_000))
  var cursor = Vector.of([-1, -2]).cursor(1)
  cursor.paste_next(pasted)
  cursor.seek(5000)

  var caret = Caret { items: [-1] + pasted.list() + [-2], at: 5000 }
  press(each(Key.all), edit cursor, edit caret, -3)
  expect cursor.vector().patch.size <= 64 and cursor.vector().list() == caret.items
}

fn set_each(size: Int, count: Int) {
  var vector = Vector.of(numbers(0, size))
  for at in 0..count { vector = vector.set(at, -1) }
}

// Each Frozen on the path gets a new header, but a copy of one leaf's Ints would alone take 256
// bytes.
test "a set copies no leaf of a version that nothing else needs" {
  for_sets =
    sim.bytes_allocated(() => set_each(5000, 5000)) - sim.bytes_allocated(() => set_each(5000, 0))
  expect for_sets / 5000 < 256
}

test "an insert copies no branch of a version that nothing else needs" {
  kept = Vector.of(numbers(0, 40_000))
  var vector = kept.insert(20_000, -1)
  when_shared = sim.bytes_allocated(() => _ = kept.insert(20_000, -1))
  when_alone = sim.bytes_allocated(() => vector = replace(edit vector, kept).insert(20_000, -2))
  expect when_shared > 1500 and when_alone < 500
}

test "a cut and a paste copy no items of a version that nothing else needs" {
  item_size = 50_000
  var cursor = Vector.of(List.filled(200, "x".repeat(item_size))).cursor(70)
  _ = cursor.next()
  (mark, side) = (each(0, 68, 190), each(Side.all))
  bytes = sim.bytes_allocated(() => {
    clipboard = cursor.cut_to(mark)
    paste(edit cursor, side, clipboard)
  })

  expect bytes < item_size
}

test "a splice copies no items of a version that nothing else needs" {
  item = "x".repeat(50_000)
  var vector = Vector.of(List.filled(200, item))
  var other = Vector.of(List.filled(each(0, 3, 70), item))
  (start, end) = (each(0, 32, 40), each(41, 160, 190, 200))
  bytes = sim.bytes_allocated(() => {
    replacement = replace(edit other, Vector.new())
    vector = replace(edit vector, Vector.new()).splice(start, end, replacement)
  })

  expect bytes < item.size
}

test "a version from a cursor shares the whole tree, and copies only what was typed" {
  var cursor = longest().slice(0, 1 << 47).cursor(123_456_789_012_345)
  for item in 0..3 { cursor.insert_previous(item) }
  expect sim.bytes_allocated(() => _ = cursor.vector()) < 100
}

unique type Ticket { number: Int }

test "items that can't be copied go in as Frozen values" {
  var tickets = Vector<Frozen<Ticket>>.new()
  for number in 0..100 { tickets = tickets.push(Frozen.of(Ticket { number })) }
  expect tickets.remove(0).get(50)?.number == 51 and tickets.get(50)?.number == 50
}
