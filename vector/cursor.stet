part of rrb

// Stands in a gap between two items, or at either end, as a text editor's caret does. It moves and
// edits in both directions. Its edits go to a version of its own, which `vector` returns.
//
// It works in a window of about one leaf. Moves and edits inside that take constant time, and an
// edited window is written back to the tree, in logarithmic time, once the cursor has moved on.
pub type Cursor<T: Owned + Copy> {
  // The cursor's items are those of `base`, with `window` in place of the ones from `start` to
  // `end`.
  base: Vector<T>,
  start: Int,
  end: Int,
  window: Window<T>,

  // How many of the window's items are before the cursor.
  offset: Int,
  finger: Finger<T>,
}
  claim 0 <= @start <= @end <= @base.items().size and 0 <= @offset <= @window.items().size
  claim @window.is_over(@base.items()[@start..@end])
  claim @window is :shared(_) or not @base.has_changes()
  claim @window is :shared(_) or is_patch_size(@window.items().size, @items().size)
  claim @finger.is_in(@base.root) and @items().size <= max_size

  // A paste brings in another vector's leaves, so it claims this of both its sources.
  claim every method except [paste_next, paste_previous] { @fits_as(old self, Vector.new()) }

// A window shares its items with the vector until the first edit.
type Window<T: Owned + Copy> = shared(Frozen<List<T>>) | edited(Draft<T>)

fn Window.items(self) -> [T] {
  match self {
    :shared(items) => items.value
    :edited(draft) => draft.items
  }
}

// The window had these items before any edits.
spec fn Window.is_over(self, items: [T]) -> Bool {
  match self {
    :shared(shared) => identical(shared.value, items)
    :edited(draft) => draft.is_of(items)
  }
}

// The plain list that the cursor stands in.
pub spec fn Cursor.items(self) -> [T] {
  @base.items()[..@start] + @window.items() + @base.items()[@end..]
}

// How many of those items are before the cursor.
pub spec fn Cursor.gap(self) -> Int { @start + @offset }

// The cursor has the same items as another, and is at this position in them.
pub spec fn Cursor.has_moved(self, from: Cursor<T>, to: Int) -> Bool {
  identical(@items(), from.items()) and @gap() == to
}

// Unless there were edits to write back first, the cursor got to an item without leaving any branch
// that has it, and kept its way down to a new leaf. So a walk enters each branch once, which is why
// it takes linear time.
spec fn Cursor.has_stayed_low(self, from: Cursor<T>, item_at: Int) -> Bool {
  if from.window is :shared(_) and not from.base.has_changes() {
    @window is :shared(_)
      and not @base.has_changes()
      and @finger.stays_with(from.finger, item_at)
      and (@finger.is_above(@base.root, item_at) or (@start == from.start and @end == from.end))
  }
}

// Returns a cursor that has `at` items before it.
pub fn Vector.cursor(take self, at: Int) -> Cursor<T> fails OutOfRange {
  spec size = (old self).items().size
  claim succeeds == (0 <= at <= size)
  claim succeeds or fails OutOfRange { position: at, size }
  claim if succeeds {
    identical(result.items(), @items()) and result.position() == at
  }

  claim if succeeds { result.fits_as_source(self) }

  check_gap(at, @size())
  cursor_at(self, at)
}

// Returns a cursor at the start, as in `for item in vector.iter()`.
pub fn Vector.iter(self) -> Cursor<T> {
  claim identical(result.items(), @items()) and result.gap() == 0
  claim result.fits_as_source(self)

  cursor_at(self, 0)
}

fn cursor_at<T: Owned + Copy>(take base: Vector<T>, at: Int) -> Cursor<T> {
  proved require 0 <= at <= base.items().size

  Cursor {
    base,
    start: at,
    end: at,
    window: :shared(Frozen.of(List<T>())),
    offset: 0,
    finger: Finger.new(),
  }
}

// The number of items before the cursor.
pub fn Cursor.position(self) -> Int {
  claim result == @gap() and 0 <= result <= @items().size

  @start + @offset
}

// The number of items on both sides of the cursor.
pub fn Cursor.size(self) -> Int {
  claim result == @items().size

  @base.size() - (@end - @start) + @window.items().size
}

// Returns the version that has the cursor's edits so far. Later edits don't change it.
pub fn Cursor.vector(self) -> Vector<T> {
  claim identical(result.items(), @items())
  claim result.fits_as_source(self)

  :edited(draft) = @window else return @base
  with_patch(@base.root, @start + draft.same_before, @end - draft.same_after, copy draft.changed())
}

// Moves the cursor so that it has `at` items before it.
pub fn Cursor.seek(edit self, at: Int) fails OutOfRange {
  spec size = (old self).items().size
  claim succeeds == (0 <= at <= size)
  claim succeeds or fails OutOfRange { position: at, size }
  claim @has_moved(old self, if succeeds { at } else { (old self).gap() })

  check_gap(at, @size())
  if @start <= at <= @start + @window.items().size {
    @offset = at - @start
  } else if at < @size() {
    @move_window(at, at)
  } else {
    @move_window(at - 1, at)
  }
}

pub Cursor<T> is Iterator {
  // Steps over the next item and returns it, or returns none at the end.
  fn next(edit self) -> T? {
    spec at = (old self).gap()
    claim identical(result, @items().get(at)) and @has_moved(old self, min(at + 1, @items().size))
    claim @has_stayed_low(old self, at)

    // Most steps are in a shared window, so they get a path of their own with fewer tests.
    if @window is :shared(items) and @offset < items.size {
      @offset += 1
      return items[@offset - 1]
    }

    if not @reach_next() { return none }
    @offset += 1
    @window.items()[@offset - 1]
  }
}

// Steps back over the previous item and returns it, or returns none at the start.
pub fn Cursor.previous(edit self) -> T? {
  spec at = (old self).gap()
  claim identical(result, @items().get(at - 1)) and @has_moved(old self, max(at - 1, 0))
  claim @has_stayed_low(old self, at - 1)

  if not @reach_previous() { return none }
  @offset -= 1
  @window.items()[@offset]
}

// These return the item on one side of the cursor, without moving it.
pub fn Cursor.peek_next(edit self) -> T? {
  spec at = (old self).gap()
  claim identical(result, @items().get(at)) and @has_moved(old self, at)

  if @reach_next() { @window.items()[@offset] } else { none }
}

pub fn Cursor.peek_previous(edit self) -> T? {
  spec at = (old self).gap()
  claim identical(result, @items().get(at - 1)) and @has_moved(old self, at)

  if @reach_previous() { @window.items()[@offset - 1] } else { none }
}

// These replace the item on one side of the cursor, and fail if there's none.
pub fn Cursor.set_next(edit self, take item: T) fails OutOfRange {
  spec items = (old self).items()
  spec at = (old self).gap()
  spec size = items.size
  claim succeeds == (at < size) and @gap() == at
  claim succeeds or fails OutOfRange { position: at, size }
  claim identical(@items(), if succeeds { items.with_item_at(at, item) } else { items })

  if not @reach_next() { fail OutOfRange { position: @position(), size: @size() } }
  @set_in_window(item)
}

pub fn Cursor.set_previous(edit self, take item: T) fails OutOfRange {
  spec items = (old self).items()
  spec at = (old self).gap()
  spec size = items.size
  claim succeeds == (at > 0) and @gap() == at
  claim succeeds or fails OutOfRange { position: -1, size }
  claim identical(@items(), if succeeds { items.with_item_at(at - 1, item) } else { items })

  if not @reach_previous() { fail OutOfRange { position: -1, size: @size() } }
  @offset -= 1
  @set_in_window(item)
  @offset += 1
}

// Inserts an item just after the cursor.
pub fn Cursor.insert_next(edit self, take item: T) fails TooLong {
  spec items = (old self).items()
  spec at = (old self).gap()
  claim succeeds == (items.size < max_size) and @gap() == at
  claim identical(@items(), if succeeds { items[..at] + [item] + items[at..] } else { items })

  check_size(@size() + 1)

  // A window that has grown to twice a leaf's width is written back, so no edit moves more items.
  if @window.items().size >= max_patch(@size()) { @close_window(@position()) }
  @insert_in_window(item)
}

// Inserts an item just before the cursor, as typing does.
pub fn Cursor.insert_previous(edit self, take item: T) fails TooLong {
  spec items = (old self).items()
  spec at = (old self).gap()
  claim succeeds == (items.size < max_size) and @gap() == if succeeds { at + 1 } else { at }
  claim identical(@items(), if succeeds { items[..at] + [item] + items[at..] } else { items })

  @insert_next(item)
  @offset += 1
}

// Removes the item after the cursor and returns it, as Delete does. It fails if there's none.
pub fn Cursor.remove_next(edit self) -> ignorable T fails OutOfRange {
  spec items = (old self).items()
  spec at = (old self).gap()
  spec size = items.size
  claim succeeds == (at < size) and @gap() == at
  claim succeeds or fails OutOfRange { position: at, size }
  claim identical(@items(), if succeeds { items.without(at) } else { items })
  claim if succeeds { identical(result, items[at]) }

  if not @reach_next() { fail OutOfRange { position: @position(), size: @size() } }
  @remove_in_window()
}

// Removes the item before the cursor and returns it, as Backspace does. It fails if there's none.
pub fn Cursor.remove_previous(edit self) -> ignorable T fails OutOfRange {
  spec items = (old self).items()
  spec at = (old self).gap()
  spec size = items.size
  claim succeeds == (at > 0) and @gap() == max(at - 1, 0)
  claim succeeds or fails OutOfRange { position: -1, size }
  claim identical(@items(), if succeeds { items.without(at - 1) } else { items })
  claim if succeeds { identical(result, items[at - 1]) }

  if not @reach_previous() { fail OutOfRange { position: -1, size: @size() } }
  @offset -= 1
  @remove_in_window()
}

// Inserts a vector's items just after the cursor, in their order.
pub fn Cursor.paste_next(edit self, take other: Vector<T>) fails TooLong {
  spec items = (old self).items()
  spec at = (old self).gap()
  spec pasted = (old other).items()
  claim succeeds == (items.size + pasted.size <= max_size) and @gap() == at
  claim identical(@items(), if succeeds { items[..at] + pasted + items[at..] } else { items })
  claim @fits_as(old self, other)

  if other.is_empty() { return }
  check_size(@size() + other.size())

  position = @position()
  @close_window(position)
  @base = take_out(edit @base, edit @finger).splice(position, position, other) catch _ { never }
}

// Inserts a vector's items just before the cursor, as typing them does.
pub fn Cursor.paste_previous(edit self, take other: Vector<T>) fails TooLong {
  spec items = (old self).items()
  spec at = (old self).gap()
  spec pasted = (old other).items()
  claim succeeds == (items.size + pasted.size <= max_size)
  claim @gap() == if succeeds { at + pasted.size } else { at }
  claim identical(@items(), if succeeds { items[..at] + pasted + items[at..] } else { items })
  claim @fits_as(old self, other)

  end = @position() + other.size()
  @paste_next(other)
  @seek(end) catch _ { never }
}

// Removes the items between the cursor and a mark on either side of it, and returns them in their
// order. The cursor is left where they were.
pub fn Cursor.cut_to(edit self, mark: Int) -> ignorable Vector<T> fails OutOfRange {
  spec items = (old self).items()
  spec at = (old self).gap()
  spec size = items.size
  claim succeeds == (0 <= mark <= size)
  claim succeeds or fails OutOfRange { position: mark, size }
  claim if succeeds {
    identical(result.items(), items[min(at, mark)..max(at, mark)])
      and identical(@items(), items[..min(at, mark)] + items[max(at, mark)..])
      and @gap() == min(at, mark)
  } else {
    @has_moved(old self, at)
  }

  claim if succeeds { result.fits_as_source(old self) }

  check_gap(mark, @size())
  if mark == @position() { return Vector.new() }

  (start, end) = (min(@position(), mark), max(@position(), mark))
  @close_window(start)
  (rest, after) = take_out(edit @base, edit @finger).split(end) catch _ { never }
  (before, removed) = rest.split(start) catch _ { never }
  @base = before.concat(after) catch _ { never }
  removed
}

// These edit the window, after making a draft of it if it's shared.
fn Cursor.set_in_window(edit self, take item: T) {
  proved require @offset < @window.items().size
  claim identical(@items(), (old self).items().with_item_at(@gap(), item))
  claim @gap() == (old self).gap() and @offset < @window.items().size

  if @window is :shared(_) { @start_draft() }
  :edited(draft) = edit @window else never
  draft.set(@offset, item)
}

fn Cursor.insert_in_window(edit self, take item: T) {
  proved require @items().size < max_size, is_patch_size(@window.items().size + 1, @items().size)
  spec items = (old self).items()
  claim identical(@items(), items[..@gap()] + [item] + items[@gap()..])
  claim @gap() == (old self).gap() and @offset < @window.items().size

  if @window is :shared(_) { @start_draft() }
  :edited(draft) = edit @window else never
  draft.insert(@offset, item)
}

fn Cursor.remove_in_window(edit self) -> T {
  proved require @offset < @window.items().size
  claim identical(@items(), (old self).items().without(@gap())) and @gap() == (old self).gap()
  claim identical(result, (old self).items()[@gap()])

  if @window is :shared(_) { @start_draft() }
  :edited(draft) = edit @window else never
  draft.remove(@offset)
}

// A version from a draft has the draft's changes as its patch, so the base can't have one too.
fn Cursor.start_draft(edit self) {
  proved require @window is :shared(_)
  claim @window is :edited(_) and @has_moved(old self, (old self).gap())
  claim @window.items().size <= (old @window).items().size
  claim (@offset < @window.items().size) == (old @offset < (old @window).items().size)

  settle(edit @base, edit @finger)

  // A vector that was cut from a longer one may have a leaf that's too wide to draft whole.
  reach = max_patch(@size()) / 2
  (from, to) = (max(@offset - reach, 0), min(@offset + reach, @window.items().size))
  @window = :edited(Draft.of(@window.items()[from..to], @offset - from))
  (@start, @end, @offset) = (@start + from, @start + to, @offset - from)
}

// Takes a cursor's base out to be edited, and leaves an empty vector until the result goes back.
//
// A node is edited in place only if nothing else holds it, and both the field and the finger do. A
// plain `@base = @base.splice(…)` gives the same items, but copies every leaf and branch it
// touches.
fn take_out<T: Owned + Copy>(edit base: Vector<T>, edit finger: Finger<T>) -> Vector<T> {
  finger.lift()
  replace(edit base, Vector.new())
}

// Puts a vector's patch in its tree.
fn settle<T: Owned + Copy>(edit vector: Vector<T>, edit finger: Finger<T>) {
  proved require finger.is_in(vector.root)
  claim identical(vector.items(), (old vector).items()) and not vector.has_changes()
  claim finger.is_in(vector.root)
  claim vector.fits_as([old vector])

  if not vector.has_changes() { return }
  vector = vector_of(take_out(edit vector, edit finger).into_tree())
}

// These bring the item on one side of the cursor into the window, or return false if there's none.
fn Cursor.reach_next(edit self) -> Bool {
  claim @has_moved(old self, (old self).gap()) and result == (@gap() < @items().size)
  claim if result { @offset < @window.items().size }
  claim @has_stayed_low(old self, @gap())

  if @offset < @window.items().size { return true }
  if @position() == @size() { return false }
  if not @widen_after() { @move_window(@position(), @position()) }
  true
}

fn Cursor.reach_previous(edit self) -> Bool {
  claim @has_moved(old self, (old self).gap()) and result == (@gap() > 0)
  claim if result { @offset > 0 }
  claim @has_stayed_low(old self, @gap() - 1)

  if @offset > 0 { return true }
  if @position() == 0 { return false }
  if not @widen_before() { @move_window(@position() - 1, @position()) }
  true
}

// A cursor that steps out of a draft close to its edits may turn back, and would then copy a leaf
// at each turn. So these widen such a draft, or return false if it's time to move the window.
fn Cursor.widen_after(edit self) -> Bool {
  proved require @end < @base.items().size
  claim @has_moved(old self, (old self).gap())
  claim if result {
    old @window is :edited(_) and @offset < @window.items().size
  } else {
    identical(self, old self)
  }

  :edited(seen) = @window else return false
  room = @room_to_widen(seen.same_before)
  if room <= 0 { return false }

  chunk = @finger.seek(@base.root, @end)
  more = chunk.items[@end - chunk.start..].first_items(room)
  :edited(draft) = edit @window else never
  draft.widen_after(more)
  @end += more.size
  true
}

fn Cursor.widen_before(edit self) -> Bool {
  proved require @start > 0
  claim @has_moved(old self, (old self).gap())
  claim if result { old @window is :edited(_) and @offset > 0 } else { identical(self, old self) }

  :edited(seen) = @window else return false
  room = @room_to_widen(seen.same_after)
  if room <= 0 { return false }

  chunk = @finger.seek(@base.root, @start - 1)
  more = chunk.items[..@start - chunk.start].last_items(room)
  :edited(draft) = edit @window else never
  draft.widen_before(more)
  (@start, @offset) = (@start - more.size, @offset + more.size)
  true
}

// How many items a draft may gain at one end, if `unchanged` are as they were at the other. It
// widens until the cursor has passed a quarter of a leaf, whose steps pay for writing it back.
fn Cursor.room_to_widen(self, unchanged: Int) -> Int {
  proved require 0 <= unchanged <= @end - @start
  claim @window.items().size + result <= max_patch(@size())

  passed = @end - @start - unchanged
  min(leaf_width_for(@size()) / 4 - passed, max_patch(@size()) - @window.items().size)
}

// Writes back any edits, and leaves an empty window at a position.
fn Cursor.close_window(edit self, at: Int) {
  proved require 0 <= at <= @items().size
  claim @has_moved(old self, at) and @window is :shared(_) and @window.items().size == 0

  if replace(edit @window, :shared(Frozen.of(List<T>()))) is :edited(draft) {
    @base = take_out(edit @base, edit @finger).replaced(@start, @end, draft.into_items())
  }

  (@start, @end, @offset) = (at, at, 0)
}

// Moves the window to the leaf or the patch that has `item_at`. The cursor goes to `position`,
// which is the gap on either side of that item.
fn Cursor.move_window(edit self, item_at: Int, position: Int) {
  proved require 0 <= item_at < @items().size, item_at <= position <= item_at + 1
  claim @has_moved(old self, position) and @start <= item_at < @start + @window.items().size
  claim @has_stayed_low(old self, item_at)

  if @window is :edited(_) { @close_window(position) }
  chunk = @base.chunk_at(edit @finger, item_at) else {
    settle(edit @base, edit @finger)
    @finger.seek(@base.root, item_at)
  }

  (@start, @end, @offset) = (chunk.start, chunk.end(), position - chunk.start)
  @window = :shared(chunk.items)
}

// Returns the leaf or the patch that has a position, or none if it's in a leaf that the patch cuts
// into. The finger has to be in this vector's tree.
fn Vector.chunk_at(self, edit finger: Finger<T>, at: Int) -> Chunk<T>? {
  proved require finger.is_in(@root), 0 <= at < @items().size
  claim finger.is_in(@root) and finger.stays_with(old finger, @in_tree(at))
  claim @is_patched(at) or finger.is_above(@root, @in_tree(at))
  claim result is not none or @has_changes()
  claim if result is some(chunk) {
    is_part(chunk.items.value, @items(), chunk.start)
      and chunk.start <= at < chunk.start + chunk.items.size
  }

  if @is_patched(at) { return Chunk { items: @patch, start: @start } }

  leaf = finger.seek(@root, @in_tree(at))
  if @has_changes() and leaf.start < @end and @start < leaf.end() { return none }
  Chunk { start: leaf.start + at - @in_tree(at), items: leaf.items }
}
