part of rrb

// A window that inserts have grown to this size is written back, so that no edit moves more items.
const max_window = 2 * max_width

// Stands in a gap between two items, or at either end, as a text editor's caret does. It moves and
// edits in both directions. Its edits go to a version of its own, which `vector` returns.
//
// It works in a window of about one leaf. Moves and edits inside that take constant time, and an
// edited window is written back to the tree, in logarithmic time, when the cursor leaves it.
pub type Cursor<T: Owned + Copy> {
  // The cursor's items are those of `base`, with `window` in place of the ones from `start` to
  // `end`.
  base: Vector<T>,
  start: Int,
  end: Int,
  window: Frozen<List<T>>,
  is_edited: Bool,

  // How many of the window's items are before the cursor.
  offset: Int,
  finger: Finger<T>,
}

// Returns a cursor that has `at` items before it.
pub fn Vector.cursor(self, at: Int) -> Cursor<T> fails OutOfRange {
  @check_gap(at)
  cursor_at(self, at)
}

// Returns a cursor at the start, as in `for item in vector.iter()`.
pub fn Vector.iter(self) -> Cursor<T> { cursor_at(self, 0) }

fn cursor_at<T: Owned + Copy>(take base: Vector<T>, at: Int) -> Cursor<T> {
  finger = Finger.new(base.root)
  Cursor {
    base,
    start: at,
    end: at,
    window: Frozen.of(List<T>()),
    is_edited: false,
    offset: 0,
    finger,
  }
}

// The number of items before the cursor.
pub fn Cursor.position(self) -> Int { @start + @offset }

// The number of items on both sides of the cursor.
pub fn Cursor.size(self) -> Int { @base.size() - (@end - @start) + @window.size }

// Returns the version that has the cursor's edits so far. Later edits don't change it.
pub fn Cursor.vector(self) -> Vector<T> {
  if @is_edited { @base.replaced(@start, @end, @window.value) } else { @base }
}

// Moves the cursor so that it has `at` items before it.
pub fn Cursor.seek(edit self, at: Int) fails OutOfRange {
  if at < 0 or at > @size() { fail OutOfRange { position: at, size: @size() } }
  if @start <= at <= @start + @window.size { @offset = at - @start } else { @move_window(at, at) }
}

pub Cursor<T> is Iterator {
  // Steps over the next item and returns it, or returns none at the end.
  fn next(edit self) -> T? {
    if not @reach_next() { return none }
    @offset += 1
    @window[@offset - 1]
  }
}

// Steps back over the previous item and returns it, or returns none at the start.
pub fn Cursor.previous(edit self) -> T? {
  if not @reach_previous() { return none }
  @offset -= 1
  @window[@offset]
}

// These return the item on one side of the cursor, without moving it.
pub fn Cursor.peek_next(edit self) -> T? {
  if @reach_next() { @window[@offset] } else { none }
}

pub fn Cursor.peek_previous(edit self) -> T? {
  if @reach_previous() { @window[@offset - 1] } else { none }
}

// These replace the item on one side of the cursor, and fail if there's none.
pub fn Cursor.set_next(edit self, take item: T) fails OutOfRange {
  if not @reach_next() { fail OutOfRange { position: @position(), size: @size() } }
  @set_in_window(@offset, item)
}

pub fn Cursor.set_previous(edit self, take item: T) fails OutOfRange {
  if not @reach_previous() { fail OutOfRange { position: -1, size: @size() } }
  @set_in_window(@offset - 1, item)
}

// Inserts an item just after the cursor.
pub fn Cursor.insert_next(edit self, take item: T) fails TooLong {
  check_size(@size() + 1)
  if @window.size >= max_window { self = cursor_at(@vector(), @position()) }
  offset = @offset
  @window.edit_value(items => items.insert(offset, item))
  @is_edited = true
}

// Inserts an item just before the cursor, as typing does.
pub fn Cursor.insert_previous(edit self, take item: T) fails TooLong {
  @insert_next(item)
  @offset += 1
}

// Removes the item after the cursor and returns it, as Delete does. It fails if there's none.
pub fn Cursor.remove_next(edit self) -> ignorable T fails OutOfRange {
  if not @reach_next() { fail OutOfRange { position: @position(), size: @size() } }
  @remove_in_window()
}

// Removes the item before the cursor and returns it, as Backspace does. It fails if there's none.
pub fn Cursor.remove_previous(edit self) -> ignorable T fails OutOfRange {
  if not @reach_previous() { fail OutOfRange { position: -1, size: @size() } }
  @offset -= 1
  @remove_in_window()
}

fn Cursor.set_in_window(edit self, at: Int, take item: T) {
  @window.edit_value(items => items[at] = item)
  @is_edited = true
}

fn Cursor.remove_in_window(edit self) -> T {
  @is_edited = true
  offset = @offset
  @window.edit_value(items => items.remove(offset))
}

// These bring the item on one side of the cursor into the window, or return false if there's none.
fn Cursor.reach_next(edit self) -> Bool {
  if @offset < @window.size { return true }
  if @position() == @size() { return false }
  @move_window(@position(), @position())
  true
}

fn Cursor.reach_previous(edit self) -> Bool {
  if @offset > 0 { return true }
  if @position() == 0 { return false }
  @move_window(@position() - 1, @position())
  true
}

// Writes back any edits, and moves the window to the leaf that has `item_at`, or to the tail if
// that's the end. The cursor goes to `position`, which is the gap on either side of that item.
fn Cursor.move_window(edit self, item_at: Int, position: Int) {
  if @is_edited { self = cursor_at(@vector(), @position()) }
  chunk = @base.chunk_at(edit @finger, item_at)
  @start = chunk.start
  @end = chunk.end()
  @window = chunk.items
  @offset = position - chunk.start
}
