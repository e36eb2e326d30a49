// Measures what edits allocate: first those of a version that's kept, then splices and cursors, and
// last the edits that work in place.
import random
import sim
import ./checks { doubled, leaf_widths, longest, numbers, paste, table_width, take_step }
import ./model { Key }
import ./rrb {
  Builder, Cursor, Side, Vector, expect_holds, max_size, pushed, slice_of_long, tree_in,
  with_leaves_of,
}

// The longest vector has nine levels, and a full branch takes under 1.7 KB.
test "an edit of the longest vector copies only the nodes along its path or its seam" {
  vector = longest().slice(5, max_size - 100)
  at = each(0, 123_456_789_012_345, vector.size() - 1)
  expect sim.bytes_allocated(() => _ = vector.get(at)) == 0
  expect sim.bytes_allocated(() => _ = vector.set(at, 0)) < 15_000
  expect sim.bytes_allocated(() => _ = vector.insert(at, 0)) < 30_000
  expect sim.bytes_allocated(() => _ = vector.split(at)) < 60_000

  (left, right) = vector.split(at)
  expect sim.bytes_allocated(() => _ = right.concat(left)) < 100_000
}

test "an empty slice copies nothing, even inside the patch" {
  vector = pushed(numbers(0, 2100))
  at = each(0, 1000, 2095, 2097, 2100)
  expect sim.bytes_allocated(() => _ = vector.slice(at, at))
    <= sim.bytes_allocated(() => _ = Vector<Int>.new())
}

type EditKind = set | insert | remove

// Returns the mean cost in bytes of some random edits, each of which keeps the version before it.
fn bytes_per_version(start: Vector<Int>, kind: EditKind, count: Int) -> Int {
  var rng = random.new(9), vector = start
  bytes = sim.bytes_allocated(
    () => for _ in 0..count {
      at = rng.below(vector.size())
      kept = vector
      vector = match kind {
        :set => vector.set(at, -1)
        :insert => vector.insert(at, -1)
        :remove => vector.remove(at)
      }

      expect kept.size() > 0
    }
  )

  bytes / count
}

// An edit copies a leaf and up to three branches. If it makes one of them longer, it moves that
// too.
test "a kept version costs about one leaf of the table's width, and its path" {
  size = each(1000, 20_000, 262_000, 300_000, 1_000_000, 5_000_000)
  var builder = Builder<Int>.new()
  builder.extend(List.filled(size, 0))
  vector = if each(false, true) { builder.finish() } else { Vector.of(builder.finish().list()) }
  kind = each(EditKind.all)
  copies = if kind is :set { 1 } else { 4 }
  expect bytes_per_version(vector, kind, 100) < copies * (8 * table_width(size) + 3 * 1700)
}

test "versions of a slice of a long vector cost little more than those of a new vector" {
  slice = slice_of_long(each(8000, 20_000))
  expect leaf_widths(tree_in(slice)).max() is some(width) and width > 4000
  kind = each(EditKind.all)
  expect bytes_per_version(slice, kind, 2000)
    < bytes_per_version(Vector.of(slice.list()), kind, 2000) + 1000
}

test "a set in a slice's wide leaf copies none of it, however often the slice is used again" {
  slice = slice_of_long(20_000)
  items = slice.list()
  at = each(0, 10_000, 19_999)
  expect sim.bytes_allocated(() => _ = slice.set(at, -1)) < 500
  expect slice.set(at, -1).list() == items[..at] + [-1] + items[at + 1..]
}

// Expects a splice to give what two splits and the joins do, and to allocate at most twice as much.
fn expect_cheap_splice(vector: Vector<Int>, start: Int, end: Int, other: Vector<Int>) {
  var spliced = Vector<Int>.new(), joined = Vector<Int>.new()
  to_splice = sim.bytes_allocated(() => spliced = vector.splice(start, end, other))
  to_join = sim.bytes_allocated(() => {
    (rest, after) = vector.split(end)
    joined = rest.split(start).0.concat(other).concat(after)
  })

  expect to_splice <= 2 * to_join
  expect spliced.compare(joined, 0).changes.edits().is_empty()
}

test "splicing out nearly all of a long vector, or half, costs about two splits and a join" {
  vector = doubled(Vector.of(numbers(0, 1000)), 1000 << 38)
  size = vector.size()
  ends = numbers(0, 1000) + numbers(0, 500) + numbers(500, 500) + numbers(0, 1000)
  expect_holds(vector.splice(1500, size - 1500, Vector.new()), ends, table_width(size))

  kept = each(1500, size / 4)
  expect_cheap_splice(vector, kept, size - kept, Vector.new())
}

test "any splice costs about two splits and the joins, at any size" (seed: u32) {
  var rng = random.new(seed)
  vector = doubled(Vector.of(numbers(0, 1000)), 1000 << each(0, 6, 16, 27, 37))
  length = rng.below((vector.size() >> each(0, rng.below(40))) + 1)
  last_start = vector.size() - length
  start = [0, last_start, rng.below(last_start + 1), rng.below(last_start + 1)][rng.below(4)]
  others: List<Vector<Int>> = [
    Vector.new(),
    Vector.of(numbers(0, rng.below(1 << rng.below(13)))),
    vector.slice(0, rng.below(vector.size())),
  ]

  for other in others { expect_cheap_splice(vector, start, start + length, other) }
}

test "a long splice doesn't copy a replacement that's one wide leaf" {
  wide = slice_of_long(each(200, 6000))
  expect tree_in(wide).height() == 0
  vector = doubled(Vector.of(numbers(0, 1000)), 1000 << each(0, 6, 16, 37))
  expect_cheap_splice(vector, vector.size() / 3, vector.size() - 100, wide)
}

fn bytes_to_walk(vector: Vector<Int>, is_forward: Bool, is_editing: Bool) -> Int {
  var cursor = vector.cursor(if is_forward { 0 } else { vector.size() })
  sim.bytes_allocated(
    () => while take_step(edit cursor, is_forward) is some(item) {
      if not is_editing { continue }
      if is_forward { cursor.set_previous(-item) } else { cursor.set_next(-item) }
    }
  )
}

// A patch inside a leaf is written to the tree, which copies two branches and makes one longer.
test "a walk that only reads copies no more than one path, even across a patch" {
  var cursor = Vector.of(numbers(0, 40_000)).cursor(20_010)
  is_patched = each(false, true)
  if is_patched { cursor.insert_next(-1) }
  expect bytes_to_walk(cursor.vector(), each(true, false), false)
    < if is_patched { 8000 } else { 500 }
}

// The items alone take 8 bytes each.
test "a walk that edits every item writes each leaf once" {
  expect bytes_to_walk(Vector.of(numbers(0, 40_000)), each(true, false), true) / 40_000 < 32
}

// The run of repeats starts in one leaf, so the cursor keeps looking back across that leaf's end.
test "a walk that removes repeated items doesn't copy a leaf for each of them" {
  var cursor = Vector.of(numbers(1, 31) + List.filled(10_000, 0)).iter()
  bytes = sim.bytes_allocated(
    () => while cursor.peek_next() is some(item) {
      if cursor.peek_previous() == item { cursor.remove_next() } else { _ = cursor.next() }
    }
  )

  expect cursor.vector().list() == numbers(1, 31) + [0]
  expect bytes / 10_000 < 100
}

// Presses a key in the cursor alone, so that a plain list's memory isn't counted with it.
fn press_alone(key: Key, edit cursor: Cursor<Int>) {
  match key {
    :right => _ = cursor.next()
    :left => _ = cursor.previous()
    :peek => _ = (cursor.peek_next(), cursor.peek_previous())
    :overwrite_next => cursor.set_next(-1)
    :overwrite_previous => cursor.set_previous(-1)
    :type_ahead => cursor.insert_next(-1)
    :type_behind => cursor.insert_previous(-1)
    :delete => _ = cursor.remove_next()
    :backspace => _ = cursor.remove_previous()
  }
}

type Keys = List<Key> where 1 <= it.size <= 12

test "any keys, repeated near a leaf's end, copy a few leaves and then a few items each" (
  keys: Keys,
  offset: u8,
) {
  width = each(256, 8192)
  var vector = doubled(with_leaves_of(width, numbers(0, width)), 4096 * width)
  vector = vector.concat(vector.slice(0, 100 * width))
  expect table_width(vector.size()) == width

  var cursor = vector.cursor(100 * width + Int(offset) % 7 - 3)
  presses = 3000
  bytes = sim.bytes_allocated(
    () => for done in 0..presses { press_alone(keys[done % keys.size], edit cursor) }
  )

  expect bytes / 8 < 8 * width + 16 * presses
}

test "a version from a cursor shares the whole tree, and copies only what was typed" {
  var cursor = longest().slice(0, 1 << 47).cursor(123_456_789_012_345)
  for item in 0..3 { cursor.insert_previous(item) }
  expect sim.bytes_allocated(() => _ = cursor.vector()) < 100
}

// That's a split and two joins.
test "a paste copies only the nodes along its seams, however long it is" {
  var cursor = longest().slice(5, 1 << 47).cursor(123_456_789_012_345)
  pasted = longest().slice(7, 7 + each(1, 5000, 1 << 47))
  side = each(Side.all)
  expect sim.bytes_allocated(() => paste(edit cursor, side, pasted)) < 260_000
}

test "a cut copies only the nodes along its seams, and pasting it back restores the items" {
  vector = longest().slice(5, max_size - 100)
  at = 123_456_789_012_345
  mark = each(0, at - 1, at + 5000, vector.size())
  var cursor = vector.cursor(at), clipboard = Vector<Int>.new()
  expect sim.bytes_allocated(() => clipboard = cursor.cut_to(mark)) < 120_000
  expect clipboard.size() == (mark - at).abs()

  paste(edit cursor, each(Side.all), clipboard)
  expect cursor.vector() == vector
}

fn set_each(size: Int, count: Int) {
  var vector = Vector.of(numbers(0, size))
  for at in 0..count { vector = vector.set(at, -1) }
}

// Each Frozen on the path gets a new header, but a copy of one leaf's Ints would alone take 256
// bytes.
test "a set copies no leaf of a version that nothing else needs" {
  for_sets =
    sim.bytes_allocated(() => set_each(5000, 5000)) - sim.bytes_allocated(() => set_each(5000, 0))
  expect for_sets / 5000 < 256
}

test "an insert copies no branch of a version that nothing else needs" {
  kept = Vector.of(numbers(0, 40_000))
  var vector = kept.insert(20_000, -1)
  when_shared = sim.bytes_allocated(() => _ = kept.insert(20_000, -1))
  when_alone = sim.bytes_allocated(() => vector = replace(edit vector, kept).insert(20_000, -2))
  expect when_shared > 1500 and when_alone < 500
}

test "a splice copies no items of a version that nothing else needs" {
  item = "x".repeat(50_000)
  var vector = Vector.of(List.filled(200, item))
  var other = Vector.of(List.filled(each(0, 3, 70), item))
  (start, end) = (each(0, 32, 40), each(41, 160, 190, 200))
  bytes = sim.bytes_allocated(() => {
    replacement = replace(edit other, Vector.new())
    vector = replace(edit vector, Vector.new()).splice(start, end, replacement)
  })

  expect bytes < item.size
}

test "a cut and a paste copy no items of a version that nothing else needs" {
  item_size = 50_000
  var cursor = Vector.of(List.filled(200, "x".repeat(item_size))).cursor(70)
  _ = cursor.next()
  (mark, side) = (each(0, 68, 190), each(Side.all))
  bytes = sim.bytes_allocated(() => {
    clipboard = cursor.cut_to(mark)
    paste(edit cursor, side, clipboard)
  })

  expect bytes < item_size
}
