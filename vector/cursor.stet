part of rrb

// Stands in a gap between two items, or at either end, as a text editor's caret does. It moves and
// edits in both directions. Its edits go to a version of its own, which `vector` returns.
//
// It works in a window of about one leaf. Moves and edits inside that take constant time, and an
// edited window is written back to the tree, in logarithmic time, when the cursor leaves it.
pub type Cursor<T: Owned + Copy> {
  // The cursor's items are those of `base`, with `window` in place of the ones from `start` to
  // `end`.
  base: Vector<T>,
  start: Int,
  end: Int,
  window: Frozen<List<T>>,
  is_edited: Bool,

  // How many of the window's items are before the cursor.
  offset: Int,
  finger: Finger<T>,
}
  claim 0 <= @start <= @end <= @base.items().size and 0 <= @offset <= @window.size
  claim @is_edited or identical(@window.value, @base.items()[@start..@end])
  claim identical(@finger.items(), @base.root.items())

// The plain list that the cursor stands in.
pub spec fn Cursor.items(self) -> [T] {
  @base.items()[..@start] + @window.value + @base.items()[@end..]
}

// How many of those items are before the cursor.
pub spec fn Cursor.gap(self) -> Int { @start + @offset }

// The cursor has the same items as another, and is at this position in them.
pub spec fn Cursor.has_moved(self, from: Cursor<T>, to: Int) -> Bool {
  identical(@items(), from.items()) and @gap() == to
}

// Returns a cursor that has `at` items before it.
pub fn Vector.cursor(self, at: Int) -> Cursor<T> fails OutOfRange {
  claim succeeds == (0 <= at <= @items().size)
  claim if succeeds {
    identical(result.items(), @items()) and result.position() == at
  }

  @check_gap(at)
  cursor_at(self, at)
}

// Returns a cursor at the start, as in `for item in vector.iter()`.
pub fn Vector.iter(self) -> Cursor<T> {
  claim identical(result.items(), @items()) and result.gap() == 0

  cursor_at(self, 0)
}

fn cursor_at<T: Owned + Copy>(take base: Vector<T>, at: Int) -> Cursor<T> {
  proved require 0 <= at <= base.items().size

  finger = Finger.new(base.root)
  Cursor {
    base,
    start: at,
    end: at,
    window: Frozen.of(List<T>()),
    is_edited: false,
    offset: 0,
    finger,
  }
}

// The number of items before the cursor.
pub fn Cursor.position(self) -> Int {
  claim result == @gap() and 0 <= result <= @items().size

  @start + @offset
}

// The number of items on both sides of the cursor.
pub fn Cursor.size(self) -> Int {
  claim result == @items().size

  @base.size() - (@end - @start) + @window.size
}

// Returns the version that has the cursor's edits so far. Later edits don't change it.
pub fn Cursor.vector(self) -> Vector<T> {
  claim identical(result.items(), @items())

  if @is_edited { @base.replaced(@start, @end, copy @window.value) } else { @base }
}

// Moves the cursor so that it has `at` items before it.
pub fn Cursor.seek(edit self, at: Int) fails OutOfRange {
  claim succeeds == (0 <= at <= @items().size)
  claim @has_moved(old self, if succeeds { at } else { (old self).gap() })

  if at < 0 or at > @size() { fail OutOfRange { position: at, size: @size() } }
  if @start <= at <= @start + @window.size { @offset = at - @start } else { @move_window(at, at) }
}

pub Cursor<T> is Iterator {
  // Steps over the next item and returns it, or returns none at the end.
  fn next(edit self) -> T? {
    spec at = (old self).gap()
    claim identical(result, @items().get(at)) and @has_moved(old self, min(at + 1, @items().size))

    if not @reach_next() { return none }
    @offset += 1
    @window[@offset - 1]
  }
}

// Steps back over the previous item and returns it, or returns none at the start.
pub fn Cursor.previous(edit self) -> T? {
  spec at = (old self).gap()
  claim identical(result, @items().get(at - 1)) and @has_moved(old self, max(at - 1, 0))

  if not @reach_previous() { return none }
  @offset -= 1
  @window[@offset]
}

// These return the item on one side of the cursor, without moving it.
pub fn Cursor.peek_next(edit self) -> T? {
  spec at = (old self).gap()
  claim identical(result, @items().get(at)) and @has_moved(old self, at)

  if @reach_next() { @window[@offset] } else { none }
}

pub fn Cursor.peek_previous(edit self) -> T? {
  spec at = (old self).gap()
  claim identical(result, @items().get(at - 1)) and @has_moved(old self, at)

  if @reach_previous() { @window[@offset - 1] } else { none }
}

// These replace the item on one side of the cursor, and fail if there's none.
pub fn Cursor.set_next(edit self, take item: T) fails OutOfRange {
  spec items = (old self).items()
  spec at = (old self).gap()
  claim succeeds == (at < items.size) and @gap() == at
  claim identical(@items(), if succeeds { items.with_item_at(at, item) } else { items })

  if not @reach_next() { fail OutOfRange { position: @position(), size: @size() } }
  @set_in_window(@offset, item)
}

pub fn Cursor.set_previous(edit self, take item: T) fails OutOfRange {
  spec items = (old self).items()
  spec at = (old self).gap()
  claim succeeds == (at > 0) and @gap() == at
  claim identical(@items(), if succeeds { items.with_item_at(at - 1, item) } else { items })

  if not @reach_previous() { fail OutOfRange { position: -1, size: @size() } }
  @set_in_window(@offset - 1, item)
}

// Inserts an item just after the cursor.
pub fn Cursor.insert_next(edit self, take item: T) fails TooLong {
  spec items = (old self).items()
  spec at = (old self).gap()
  claim succeeds == (items.size < max_size) and @gap() == at
  claim identical(@items(), if succeeds { items[..at] + [item] + items[at..] } else { items })

  check_size(@size() + 1)

  // A window that has grown to twice a leaf's width is written back, so no edit moves more items.
  if @window.size >= 2 * leaf_width_for(@size()) { self = cursor_at(@vector(), @position()) }
  offset = @offset
  @window.edit_value(items => items.insert(offset, item))
  @is_edited = true
}

// Inserts an item just before the cursor, as typing does.
pub fn Cursor.insert_previous(edit self, take item: T) fails TooLong {
  spec items = (old self).items()
  spec at = (old self).gap()
  claim succeeds == (items.size < max_size) and @gap() == if succeeds { at + 1 } else { at }
  claim identical(@items(), if succeeds { items[..at] + [item] + items[at..] } else { items })

  @insert_next(item)
  @offset += 1
}

// Removes the item after the cursor and returns it, as Delete does. It fails if there's none.
pub fn Cursor.remove_next(edit self) -> ignorable T fails OutOfRange {
  spec items = (old self).items()
  spec at = (old self).gap()
  claim succeeds == (at < items.size) and @gap() == at
  claim identical(@items(), if succeeds { items.without(at) } else { items })
  claim if succeeds { identical(result, items[at]) }

  if not @reach_next() { fail OutOfRange { position: @position(), size: @size() } }
  @remove_in_window()
}

// Removes the item before the cursor and returns it, as Backspace does. It fails if there's none.
pub fn Cursor.remove_previous(edit self) -> ignorable T fails OutOfRange {
  spec items = (old self).items()
  spec at = (old self).gap()
  claim succeeds == (at > 0) and @gap() == max(at - 1, 0)
  claim identical(@items(), if succeeds { items.without(at - 1) } else { items })
  claim if succeeds { identical(result, items[at - 1]) }

  if not @reach_previous() { fail OutOfRange { position: -1, size: @size() } }
  @offset -= 1
  @remove_in_window()
}

fn Cursor.set_in_window(edit self, at: Int, take item: T) {
  proved require 0 <= at < @window.size
  claim identical(@items(), (old self).items().with_item_at(@start + at, item))
  claim @start == old @start and @offset == old @offset

  @window.edit_value(items => items[at] = item)
  @is_edited = true
}

fn Cursor.remove_in_window(edit self) -> T {
  proved require @offset < @window.size
  claim identical(@items(), (old self).items().without(@gap())) and @gap() == (old self).gap()
  claim identical(result, (old self).items()[@gap()])

  @is_edited = true
  offset = @offset
  @window.edit_value(items => items.remove(offset))
}

// These bring the item on one side of the cursor into the window, or return false if there's none.
fn Cursor.reach_next(edit self) -> Bool {
  claim @has_moved(old self, (old self).gap()) and result == (@gap() < @items().size)
  claim if result { @offset < @window.size }

  if @offset < @window.size { return true }
  if @position() == @size() { return false }
  @move_window(@position(), @position())
  true
}

fn Cursor.reach_previous(edit self) -> Bool {
  claim @has_moved(old self, (old self).gap()) and result == (@gap() > 0)
  claim if result { @offset > 0 }

  if @offset > 0 { return true }
  if @position() == 0 { return false }
  @move_window(@position() - 1, @position())
  true
}

// Writes back any edits, and moves the window to the leaf that has `item_at`, or to the tail if
// that's the end. The cursor goes to `position`, which is the gap on either side of that item.
fn Cursor.move_window(edit self, item_at: Int, position: Int) {
  proved require 0 <= item_at <= position <= min(item_at + 1, @items().size)
  claim @has_moved(old self, position) and @start <= item_at
  claim if item_at < @items().size { item_at < @start + @window.size }

  if @is_edited { self = cursor_at(@vector(), @position()) }
  chunk = @base.chunk_at(edit @finger, item_at)
  @start = chunk.start
  @end = chunk.end()
  @window = chunk.items
  @offset = position - chunk.start
}
