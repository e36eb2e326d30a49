// An immutable sequence on a relaxed radix balanced tree.
//
// Every edit returns a new version and leaves the old one usable. Versions share the parts that
// they have in common, so copying a vector takes constant time.

pub module

part vector/builder, vector/cursor, vector/laws, vector/order, vector/traversal

import ./finger { Chunk, Finger, is_part }
import ./node {
  Node, is_root, items_of, leaf_of, leaf_width_for, max_leaf_width, max_width, min_width,
  size_grows_with_height,
}
import ./pack
import ./seam

// The most items that a vector holds, which is also the most that a List does. Joins share their
// parts, so doubling a vector reaches this long before memory runs out.
pub const max_size = 1 << 48

// An edit would have made a vector longer than `max_size`.
pub data TooLong {}

TooLong is Shown {
  fn text(self) -> Text { "a vector can't hold more than {max_size} items" }
}

// A position was outside a vector that has `size` items.
pub data OutOfRange { position: Int, size: Int }

OutOfRange is Shown {
  fn text(self) -> Text {
    "position {@position} is out of range for a vector of size {@size}"
  }
}

// A range ended before it started.
pub data ReversedRange { start: Int, end: Int }

ReversedRange is Shown {
  fn text(self) -> Text { "the range {@start}..{@end} ends before it starts" }
}

pub type Vector<T: Owned + Copy> {
  root: Node<T>,

  // The last few items wait here, so most pushes don't touch the tree.
  tail: Frozen<List<T>>,
}
  claim is_root(@root) and @tail.size <= max_width

// The plain list that a vector stands for. Each operation claims what it does in terms of this.
pub spec fn Vector.items(self) -> [T] { @root.items() + @tail.value }

// A vector prints as a list of its items does.
Vector<T: Shown> is Shown {
  fn text(self) -> Text { "{@list()}" }
}

pub fn Vector.new() -> Vector<T> {
  claim result.items().size == 0

  vector_of(leaf_of<T>([]))
}

pub fn Vector.of(take items: List<T>) -> Vector<T> {
  claim identical(result.items(), items)

  vector_of(pack.tree_of(pack.leaves_of(items)))
}

fn vector_of<T: Owned + Copy>(take root: Node<T>) -> Vector<T> {
  proved require is_root(root)

  Vector { root, tail: Frozen.of(List<T>()) }
}

pub fn Vector.size(self) -> Int {
  claim result == @items().size

  @root.size() + @tail.size
}

pub fn Vector.is_empty(self) -> Bool {
  claim result == (@items().size == 0)

  @size() == 0
}

// Returns the item at a position, counting from 0, or none if the position is out of range.
pub fn Vector.get(self, at: Int) -> read T? {
  claim (result is not none) == (0 <= at < @items().size)
  claim if result is some(item) { identical(item, @items()[at]) }

  if 0 <= at < @size() { @item_at(at) } else { none }
}

fn Vector.item_at(self, at: Int) -> read T {
  proved require 0 <= at < @items().size
  claim identical(result, @items()[at])

  if at < @root.size() { @root.get(at) } else { @tail[at - @root.size()] }
}

pub fn Vector.first(self) -> read T? {
  claim (result is not none) == (@items().size > 0)
  claim if result is some(item) { identical(item, @items()[0]) }

  @get(0)
}

pub fn Vector.last(self) -> read T? {
  claim (result is not none) == (@items().size > 0)
  claim if result is some(item) { identical(item, @items()[@items().size - 1]) }

  @get(@size() - 1)
}

// Returns a version in which the item at a position is replaced.
//
// This and the other edits take the vector so that they can reuse its memory if nothing else needs
// it, as in `vector = vector.set(at, item)`. A vector that's used again is left as it was.
pub fn Vector.set(take self, at: Int, take item: T) -> Vector<T> fails OutOfRange {
  claim succeeds == (0 <= at < @items().size)
  claim if succeeds { identical(result.items(), @items().with_item_at(at, item)) }

  @check_item(at)
  var root = @root, tail = @tail, spare = item
  in_tree = root.size()
  if at < in_tree {
    root.exchange(at, edit spare)
  } else {
    tail.edit_value(items => swap(edit items[at - in_tree], edit spare))
  }

  Vector { root, tail }
}

// Returns a version with an item added at the end.
pub fn Vector.push(take self, take item: T) -> Vector<T> fails TooLong {
  claim succeeds == (@items().size < max_size)
  claim if succeeds { identical(result.items(), @items() + [item]) }

  check_size(@size() + 1)
  var root = @root, tail = @tail
  if tail.size == max_width {
    root = seam.join(root, :leaf(tail))
    var room = List<T>()
    room.reserve_exact(max_width)
    tail = Frozen.of(room)
  }

  tail.edit_value(items => items.push(item))
  Vector { root, tail }
}

// Returns a version without the last item, and that item, or none if the vector is empty.
pub fn Vector.pop(take self) -> (Vector<T>, T)? {
  claim (result is not none) == (@items().size > 0)
  claim if result is some((rest, last)) { identical(rest.items() + [last], @items()) }

  var root = @root, tail = @tail
  if tail.is_empty() {
    tail = Frozen.of(copy root.last_leaf().last_items(max_width))
    root = seam.replace_range(root, root.size() - tail.size, root.size(), [])
  }

  item = try tail.edit_value(items => items.pop())
  (Vector { root, tail }, item)
}

// Returns a version with an item added before a position, or at the end if that's the size.
pub fn Vector.insert(take self, at: Int, take item: T) -> Vector<T> fails OutOfRange | TooLong {
  claim succeeds == (0 <= at <= @items().size < max_size)
  claim if succeeds {
    identical(result.items(), @items()[..at] + [item] + @items()[at..])
  }

  @check_gap(at)
  check_size(@size() + 1)
  @replaced(at, at, [item])
}

// Returns a version without the item at a position.
pub fn Vector.remove(take self, at: Int) -> Vector<T> fails OutOfRange {
  claim succeeds == (0 <= at < @items().size)
  claim if succeeds {
    identical(result.items(), @items()[..at] + @items()[at + 1..])
  }

  @check_item(at)
  @replaced(at, at + 1, [])
}

// Returns the items before a position, and the items from there on.
pub fn Vector.split(take self, at: Int) -> (Vector<T>, Vector<T>) fails OutOfRange {
  claim succeeds == (0 <= at <= @items().size)
  claim if succeeds {
    identical(result.0.items(), @items()[..at]) and identical(result.1.items(), @items()[at..])
  }

  @check_gap(at)
  (left, right) = seam.split(@into_tree(), at)
  (vector_of(left), vector_of(right))
}

// Returns the items from `start` up to, but not including, `end`.
pub fn Vector.slice(self, start: Int, end: Int) -> Vector<T> fails OutOfRange | ReversedRange {
  claim succeeds == (0 <= start <= end <= @items().size)
  claim if succeeds { identical(result.items(), @items()[start..end]) }

  @check_range(start, end)
  if start == end { return Vector.new() }
  if end <= @root.size() { return vector_of(seam.slice(@root, start, end)) }
  vector_of(seam.slice(@into_tree(), start, end))
}

// Returns a version in which the items from `start` up to `end` are replaced by another vector's.
pub fn Vector.splice(take self, start: Int, end: Int, take other: Vector<T>) -> Vector<T>
    fails OutOfRange | ReversedRange | TooLong {
  spec new_size = (old self).items().size - (end - start) + (old other).items().size
  claim succeeds == (0 <= start <= end <= @items().size and new_size <= max_size)
  claim if succeeds {
    identical(result.items(), @items()[..start] + other.items() + @items()[end..])
  }

  @check_range(start, end)
  check_size(@size() - (end - start) + other.size())
  middle = other.into_tree()
  if middle.height() == 0 { return @replaced(start, end, middle.into_items()) }

  (left, right) = @replaced(start, end, []).split(start)
  left.concat(vector_of(middle)).concat(right)
}

// Returns this vector's items followed by the other's.
pub fn Vector.concat(take self, take other: Vector<T>) -> Vector<T> fails TooLong {
  claim succeeds == (@items().size + other.items().size <= max_size)
  claim if succeeds { identical(result.items(), @items() + other.items()) }

  check_size(@size() + other.size())
  Vector { root: seam.join(@into_tree(), other.root), tail: other.tail }
}

// Copies the items into a plain list.
pub fn Vector.list(self) -> List<T> {
  claim identical(result, @items())

  var items = List<T>()
  items.reserve_exact(@size())
  @root.add_items_to(edit items)
  items.extend(@tail.value)
  items
}

// Replaces a range, which may lie in the tree, in the tail or across both.
fn Vector.replaced(take self, start: Int, end: Int, take items: List<T>) -> Vector<T> {
  proved require 0 <= start <= end <= @items().size
  claim identical(result.items(), @items()[..start] + items + @items()[end..])

  if start == end and items.is_empty() { return self }

  if end > @root.size() {
    return vector_of(seam.replace_range(@into_tree(), start, end, items))
  }

  Vector { root: seam.replace_range(@root, start, end, items), tail: @tail }
}

// Returns a tree that has the tail's items too.
fn Vector.into_tree(take self) -> Node<T> { seam.join(@root, :leaf(@tail)) }

fn Vector.check_item(self, at: Int) {
  if at < 0 or at >= @size() { fail OutOfRange { position: at, size: @size() } }
}

// There's a gap before each item, and one after the last.
fn Vector.check_gap(self, at: Int) {
  if at < 0 or at > @size() { fail OutOfRange { position: at, size: @size() } }
}

fn Vector.check_range(self, start: Int, end: Int) {
  @check_gap(start)
  @check_gap(end)
  if start > end { fail ReversedRange { start, end } }
}

fn check_size(size: Int) {
  if size > max_size { fail TooLong {} }
}
