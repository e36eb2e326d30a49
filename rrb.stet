// An immutable sequence on a relaxed radix balanced tree.
//
// Every edit returns a new version and leaves the old one usable. Versions share the parts that
// they have in common, so copying a vector takes constant time.

pub module

part vector/builder, vector/changes, vector/comparison, vector/cursor, vector/equality
part vector/laws, vector/sorting, vector/traversal, vector/widths, proofs/changes, proofs/comparison

import ./compare {
  Area, Lists, Ranges, Trees, are_apart, are_differences, are_equal, areas_of, can_merge, chosen,
  common_is_kept, differences_widen, gathered_areas, none_can_merge, pieces_add_up, span_of,
  total_of,
}
import ./draft { Draft }
import ./finger { Chunk, Finger }
import ./node {
  Node, are_leaves_at, ends_with_last_items, full_leaf, is_low, is_part, is_root, items_around,
  items_of, leaf_of, leaf_width_for, max_items, min_leaf_width, prefetch_leaves,
  size_grows_with_height,
}
import ./pack
import ./seam

// The most items that a vector holds, which is 2^48. Joins share their parts, so doubling a vector
// reaches this long before memory runs out.
pub const max_size = max_items

// An edit would have made a vector longer than `max_size`.
pub data TooLong {}

TooLong is Shown {
  fn text(self) -> Text { "a vector can't hold more than {max_size} items" }
}

// A position was outside a vector that has `size` items.
pub data OutOfRange { position: Int, size: Int }

OutOfRange is Shown {
  fn text(self) -> Text {
    "position {@position} is out of range for a vector of size {@size}"
  }
}

// A range ended before it started.
pub data ReversedRange { start: Int, end: Int }

ReversedRange is Shown {
  fn text(self) -> Text { "the range {@start}..{@end} ends before it starts" }
}

// A vector's items are those of its tree, with `patch` in place of the ones from `start` to `end`.
//
// The patch holds recent changes that aren't in the tree yet, so that a version which differs only
// in those shares the whole tree. They are the last few items that were pushed, what a cursor has
// just changed, or an item that was set in a wide leaf.
pub type Vector<T: Owned + Copy> {
  root: Node<T>,
  start: Int,
  end: Int,
  patch: Frozen<List<T>>,
  size: Int,
}
  claim is_root(@root) and 0 <= @start <= @end <= @root.items().size
  claim @size == @root.items().size - (@end - @start) + @patch.size
  claim @size <= max_size and is_patch_size(@patch.size, @size)
  claim @start == @end or is_shallow(@root.height(), @root.items().size - (@end - @start))

// A tree of this height isn't too tall for this many items.
spec fn is_shallow(height: Int, size: Int) -> Bool {
  height <= 0 or size >= 2 * (1 << (4 * height))
}

// A patch of `count` items is no longer than two of the widest leaves, and is a small part of any
// but a short vector.
spec fn is_patch_size(count: Int, size: Int) -> Bool {
  count <= 16_384 and (count <= 64 or count * 2048 <= size)
}

// The most items that a cursor drafts, and so the most that it puts in a patch.
fn max_patch(size: Int) -> Int {
  proved require size >= 0
  claim result >= 64 and is_patch_size(result, size)

  2 * leaf_width_for(size)
}

// The most items that pushes and pops keep in the patch.
const max_tail = 32

// The plain list that a vector stands for. Each operation claims what it does in terms of this.
pub spec fn Vector.items(self) -> [T] {
  @root.items()[..@start] + @patch.value + @root.items()[@end..]
}

// A vector prints as a list of its items does.
Vector<T: Shown> is Shown {
  fn text(self) -> Text { "{@list()}" }
}

pub fn Vector.new() -> Vector<T> {
  claim result.items().size == 0 and result.fits(0)

  vector_of(leaf_of<T>([]))
}

// Returns a vector of a list's items, which keeps none of the list's spare room.
pub fn Vector.of(take items: List<T>) -> Vector<T> {
  claim identical(result.items(), items)
  claim result.fits(items.size) and result.patch.size <= max_tail

  if items.size > max_tail { return vector_of(pack.tree_of(pack.leaves_of(items))) }
  items.shrink_to_fit()
  with_tail(leaf_of<T>([]), items)
}

fn vector_of<T: Owned + Copy>(take root: Node<T>) -> Vector<T> {
  proved require is_root(root)

  with_tail(root, [])
}

// Returns a vector of a tree's items and then some more.
fn with_tail<T: Owned + Copy>(take root: Node<T>, take tail: List<T>) -> Vector<T> {
  proved require is_root(root), tail.size <= max_tail, root.items().size + tail.size <= max_size

  end = root.size()
  Vector { root, start: end, end, size: end + tail.size, patch: Frozen.of(tail) }
}

// Returns a vector of a tree's items, with others in place of the ones from `start` to `end`.
fn with_patch<T: Owned + Copy>(
  take root: Node<T>,
  start: Int,
  end: Int,
  take patch: List<T>,
) -> Vector<T> {
  proved require is_root(root), 0 <= start <= end <= root.items().size
  spec size = (old root).items().size - (end - start) + (old patch).size
  proved require size <= max_size, is_patch_size(patch.size, size)
  claim identical(result.items(), root.items()[..start] + patch + root.items()[end..])
  claim every longest: Int {
    if max(size, root.items().size) <= longest and root.leaves_fit(full_leaf(longest)) {
      result.fits(longest)
    }
  }

  // A patch can't hide so many items that the tree is too tall for the rest.
  proof is_low(root)
  shown = root.size() - (end - start)
  if root.height() > 0 and shown < 2 * (1 << (4 * root.height())) {
    return vector_of(seam.replace_range(root, start, end, patch))
  }

  Vector { root, start, end, size: shown + patch.size, patch: Frozen.of(patch) }
}

pub fn Vector.size(self) -> Int {
  claim result == @items().size

  @size
}

pub fn Vector.is_empty(self) -> Bool {
  claim result == (@items().size == 0)

  @size() == 0
}

// Returns the item at a position, counting from 0, or none if the position is out of range.
pub fn Vector.get(self, at: Int) -> read T? {
  claim (result is not none) == (0 <= at < @items().size)
  claim if result is some(item) { identical(item, @items()[at]) }

  if 0 <= at < @size() { @item_at(at) } else { none }
}

fn Vector.item_at(self, at: Int) -> read T {
  proved require 0 <= at < @items().size
  claim identical(result, @items()[at])

  if @is_patched(at) { @patch[at - @start] } else { @root.get(@in_tree(at)) }
}

fn Vector.patch_end(self) -> Int { @start + @patch.size }

fn Vector.is_patched(self, at: Int) -> Bool { @start <= at < @patch_end() }

// Where the tree has the item at a position that isn't in the patch.
fn Vector.in_tree(self, at: Int) -> Int {
  proved require 0 <= at <= @items().size

  if at < @start { at } else { at - @patch_end() + @end }
}

pub fn Vector.first(self) -> read T? {
  claim (result is not none) == (@items().size > 0)
  claim if result is some(item) { identical(item, @items()[0]) }

  @get(0)
}

pub fn Vector.last(self) -> read T? {
  claim (result is not none) == (@items().size > 0)
  claim if result is some(item) { identical(item, @items()[@items().size - 1]) }

  @get(@size() - 1)
}

// Returns a version in which the item at a position is replaced.
//
// This and the other edits take the vector so that they can reuse its memory if nothing else needs
// it, as in `vector = vector.set(at, item)`. A vector that's used again is left as it was.
pub fn Vector.set(take self, at: Int, take item: T) -> Vector<T> fails OutOfRange {
  spec size = (old self).items().size
  claim succeeds == (0 <= at < size)
  claim succeeds or fails OutOfRange { position: at, size }
  claim if succeeds { identical(result.items(), @items().with_item_at(at, item)) }
  claim if succeeds { result.fits_as([self]) }

  @check_item(at)
  var vector = self, spare = item
  if vector.is_patched(at) {
    within = at - vector.start
    vector.patch.edit_value(items => swap(edit items[within], edit spare))
  } else if not vector.root.exchange(vector.in_tree(at), edit spare, leaf_width_for(vector.size)) {
    return vector.set_in_wide_leaf(at, spare)
  }

  vector
}

// A vector that was cut from a longer one still has that one's wide leaves, which would be costly
// to copy for each version. So the item goes in the patch if that's free, and otherwise the leaf is
// split into narrow ones, once.
fn Vector.set_in_wide_leaf(take self, at: Int, take item: T) -> Vector<T> {
  proved require 0 <= at < @items().size
  claim identical(result.items(), @items().with_item_at(at, item))
  claim result.fits_as([self])

  if @has_changes() { return @replaced(at, at + 1, [item]) }
  with_patch(@root, at, at + 1, [item])
}

// Returns a version with an item added at the end.
pub fn Vector.push(take self, take item: T) -> Vector<T> fails TooLong {
  claim succeeds == (@items().size < max_size)
  claim if succeeds { identical(result.items(), @items() + [item]) }
  claim if succeeds { result.fits_as([self]) }

  check_size(@size() + 1)
  has_room = @patch_end() == @size and @patch.size < max_tail
  var vector = if has_room { self } else { @with_room() }, spare = some(item)
  vector.patch.edit_value(tail => if spare.take() is some(it) { tail.push(it) })
  vector.size += 1
  vector
}

// Empties the patch, and moves it to the end.
fn Vector.with_room(take self) -> Vector<T> {
  claim identical(result.items(), @items())
    and result.patch.size == 0
    and result.start == result.size
  claim result.fits_as([self])

  var room = List<T>()
  room.reserve_exact(max_tail)
  with_tail(@into_tree(), room)
}

// Returns a version without the last item, and that item, or none if the vector is empty.
pub fn Vector.pop(take self) -> (Vector<T>, T)? {
  claim (result is not none) == (@items().size > 0)
  claim if result is some((rest, last)) { identical(rest.items() + [last], @items()) }
  claim if result is some((rest, _)) { rest.fits_as([self]) }

  has_tail = @patch_end() == @size and not @patch.is_empty()
  var vector = if has_tail { self } else { @with_last_items() }
  item = try vector.patch.edit_value(tail => tail.pop())
  vector.size -= 1
  (vector, item)
}

// Moves the last few items into the patch.
fn Vector.with_last_items(take self) -> Vector<T> {
  claim identical(result.items(), @items()) and result.start + result.patch.size == result.size
  claim (result.patch.size == 0) == (@items().size == 0)
  claim result.fits_as([self])

  root = @into_tree()
  proof ends_with_last_items(root)
  tail = copy root.last_leaf().last_items(max_tail)
  size = root.size()
  with_tail(seam.replace_range(root, size - tail.size, size, []), tail)
}

// Returns a version with an item added before a position, or at the end if that's the size.
pub fn Vector.insert(take self, at: Int, take item: T) -> Vector<T> fails OutOfRange | TooLong {
  spec size = (old self).items().size
  claim succeeds == (0 <= at <= size < max_size)
  claim if 0 <= at <= size {
    succeeds or fails TooLong {}
  } else {
    fails OutOfRange { position: at, size }
  }

  claim if succeeds {
    identical(result.items(), @items()[..at] + [item] + @items()[at..])
  }

  claim if succeeds { result.fits_as([self]) }

  check_gap(at, @size())
  check_size(@size() + 1)
  @replaced(at, at, [item])
}

// Returns a version without the item at a position.
pub fn Vector.remove(take self, at: Int) -> Vector<T> fails OutOfRange {
  spec size = (old self).items().size
  claim succeeds == (0 <= at < size)
  claim succeeds or fails OutOfRange { position: at, size }
  claim if succeeds {
    identical(result.items(), @items()[..at] + @items()[at + 1..])
  }

  claim if succeeds { result.fits_as([self]) }

  @check_item(at)
  @replaced(at, at + 1, [])
}

// Returns the items before a position, and the items from there on.
pub fn Vector.split(take self, at: Int) -> (Vector<T>, Vector<T>) fails OutOfRange {
  spec size = (old self).items().size
  claim succeeds == (0 <= at <= size)
  claim succeeds or fails OutOfRange { position: at, size }
  claim if succeeds {
    identical(result.0.items(), @items()[..at]) and identical(result.1.items(), @items()[at..])
  }

  claim if succeeds { result.0.fits_as([self]) and result.1.fits_as([self]) }

  check_gap(at, @size())
  (left, right) = seam.split(@into_tree(), at)
  (vector_of(left), vector_of(right))
}

// Returns the items from `start` up to, but not including, `end`.
pub fn Vector.slice(self, start: Int, end: Int) -> Vector<T> fails OutOfRange | ReversedRange {
  spec size = (old self).items().size
  claim succeeds == (0 <= start <= end <= size)
  claim if not (0 <= start <= size) {
    fails OutOfRange { position: start, size }
  } else if not (0 <= end <= size) {
    fails OutOfRange { position: end, size }
  } else if start > end {
    fails ReversedRange { start, end }
  }

  claim if succeeds { identical(result.items(), @items()[start..end]) }
  claim if succeeds { result.fits_as([self]) }

  check_range(start, end, @size())

  // Only a range with some of the patch's changes needs them written to the tree. An empty range
  // has none, even if it's inside the patch, where it has no position in the tree.
  if start == end { return Vector.new() }
  if end <= @start or start >= @patch_end() {
    return vector_of(seam.slice(@root, @in_tree(start), @in_tree(start) + end - start))
  }

  vector_of(seam.slice(@into_tree(), start, end))
}

// Returns a version in which the items from `start` up to `end` are replaced by another vector's.
pub fn Vector.splice(take self, start: Int, end: Int, take other: Vector<T>) -> Vector<T>
    fails OutOfRange | ReversedRange | TooLong {
  spec size = (old self).items().size
  spec new_size = size - (end - start) + (old other).items().size
  claim succeeds == (0 <= start <= end <= size and new_size <= max_size)
  claim if not (0 <= start <= size) {
    fails OutOfRange { position: start, size }
  } else if not (0 <= end <= size) {
    fails OutOfRange { position: end, size }
  } else if start > end {
    fails ReversedRange { start, end }
  } else {
    succeeds or fails TooLong {}
  }

  claim if succeeds {
    identical(result.items(), @items()[..start] + other.items() + @items()[end..])
  }

  claim if succeeds { result.fits_as([self, other]) }

  check_range(start, end, @size())
  check_size(@size() - (end - start) + other.size())
  middle = other.into_tree()
  if is_cheaper_to_copy(middle, end - start, leaf_width_for(@size())) {
    return @replaced(start, end, middle.into_items())
  }

  (left, right) = @replaced(start, end, []).split(start)
  left.concat(vector_of(middle)).concat(right)
}

// A splice can copy its replacement's items into the tree, on one way down. Or it can split the
// tree and join the replacement in, which shares that one's nodes but mends three seams.
fn is_cheaper_to_copy<T: Owned + Copy>(
  replacement: Node<T>,
  removed: Int,
  leaf_width: Int,
) -> Bool {
  // Copying more than one leaf would take linear time.
  if replacement.height() > 0 { return false }

  // A narrow leaf is cheap to copy, and suits a vector of any size.
  if replacement.size() <= min_leaf_width { return true }

  // A copy of a wider leaf is split into pieces if it's too wide for the result. That happens if it
  // came from a longer vector, or if a long removal leaves a short one.
  replacement.size() <= leaf_width and removed <= leaf_width
}

// Returns this vector's items followed by the other's.
pub fn Vector.concat(take self, take other: Vector<T>) -> Vector<T> fails TooLong {
  claim succeeds == (@items().size + other.items().size <= max_size)
  claim if succeeds { identical(result.items(), @items() + other.items()) }
  claim if succeeds { result.fits_as([self, other]) }

  check_size(@size() + other.size())
  vector_of(seam.join(@into_tree(), other.into_tree()))
}

// Copies the items into a plain list.
pub fn Vector.list(take self) -> List<T> {
  claim identical(result, @items())

  var items = List<T>()
  items.reserve_exact(@size())
  @into_tree().move_items_to(edit items)
  items
}

fn Vector.replaced(take self, start: Int, end: Int, take items: List<T>) -> Vector<T> {
  proved require 0 <= start <= end <= @items().size
  proved require @items().size - (end - start) + items.size <= max_size
  claim identical(result.items(), @items()[..start] + items + @items()[end..])
  claim result.fits_as([self])

  if start == end and items.is_empty() { return self }

  // A patch that only adds items, after the range, can stay out of the tree while it's short
  // enough.
  growth = items.size - (end - start)
  if end > @start or @start < @end or @patch.size > max_patch(@size + growth) {
    return vector_of(seam.replace_range(@into_tree(), start, end, items))
  }

  Vector {
    start: @start + growth,
    end: @end + growth,
    size: @size + growth,
    root: seam.replace_range(@root, start, end, items),
    patch: @patch,
  }
}

fn Vector.has_changes(self) -> Bool { @start < @end or not @patch.is_empty() }

// Returns a tree that has the patch's changes.
fn Vector.into_tree(take self) -> Node<T> {
  claim identical(result.items(), @items()) and is_root(result)
  claim every longest: Int {
    if @fits(longest) { result.leaves_fit(full_leaf(longest)) }
  }

  if not @has_changes() { return @root }
  if @start == @root.size() { return seam.append(@root, @patch) }
  seam.replace_range(@root, @start, @end, @patch.into_owned())
}

fn Vector.check_item(self, at: Int) {
  if at < 0 or at >= @size() { fail OutOfRange { position: at, size: @size() } }
}

// There's a gap before each item, and one after the last.
fn check_gap(at: Int, size: Int) {
  if at < 0 or at > size { fail OutOfRange { position: at, size } }
}

fn check_range(start: Int, end: Int, size: Int) {
  check_gap(start, size)
  check_gap(end, size)
  if start > end { fail ReversedRange { start, end } }
}

fn check_size(size: Int) {
  if size > max_size { fail TooLong {} }
}
