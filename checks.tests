// Helpers that tests share. They look at a tree from outside, and spell out its limits themselves.
// The few that need a vector's private fields are at the top of rrb.tests.
import ./node { Node, leaf_of }
import ./pack
import ./rrb { ChangeSet, Cursor, Side, Vector, max_size }

// Sizes on both sides of each point where a leaf or a level fills up.
pub const edge_sizes: List<Int> = [0, 1, 15, 16, 31, 32, 33, 47, 48, 64, 65, 2047, 2048, 2049, 2081]

pub fn numbers(start: Int, count: Int) -> List<Int> { List.filled_by(count, i => start + i) }

pub fn letters(text: Str) -> Vector<Char> { Vector.of(text.char_list()) }

pub fn text_of(vector: Vector<Char>) -> Text {
  var text = ""
  vector.each(letter => text.push_char(letter))
  text
}

pub fn read_back(changes: ChangeSet<Char>) -> List<(Int, Int, Text)> {
  changes.edits().map(change => (change.start, change.end, text_of(change.replacement)))
}

// Doubles a vector for as long as the result has at most `limit` items.
pub fn doubled<T: Owned + Copy>(take start: Vector<T>, limit: Int = max_size) -> Vector<T> {
  var vector = start
  while vector.size() <= limit / 2 { vector = vector.concat(vector) }
  vector
}

// Returns a vector of `max_size` items, which repeat the numbers below 64.
pub fn longest() -> Vector<Int> { doubled(Vector.of(numbers(0, 64))) }

// Returns a tree whose leaves have one width, apart from the last.
pub fn tree_with_leaves_of(width: Int, items: [Int]) -> Node<Int> {
  pack.tree_of(items.chunks(width).map(run => leaf_of(copy run)))
}

pub fn take_step(edit cursor: Cursor<Int>, is_forward: Bool) -> Int? {
  if is_forward { cursor.next() } else { cursor.previous() }
}

// Leaves the cursor on one side of the new items.
pub fn paste<T: Owned + Copy>(edit cursor: Cursor<T>, side: Side, take other: Vector<T>) {
  if side is :before { cursor.paste_next(other) } else { cursor.paste_previous(other) }
}

// README.md's table of widths.
pub fn table_width(size: Int) -> Int {
  var width = 32, next_size = 262_144
  while size >= next_size and width < 8192 { (width, next_size) = (2 * width, 2 * next_size) }
  width
}

// Expects leaves at one depth and no wider than `leaf_width`, nodes with at least 16 entries below
// the root, true sizes, and that each child is found at its own positions.
pub fn expect_balanced<T: Owned + Copy>(root: Node<T>, leaf_width: Int = 32) {
  expect root.width() <= if root is :leaf(_) { leaf_width } else { 64 }
  :branch(branch) = root else return
  expect branch.row.children.size >= 2
  expect branch.size == branch.row.children.sum(child => child.size())

  var start = 0
  for slot, child in branch.row.children {
    last = child.size() - 1
    expect branch.locate(start) == (slot, 0) and branch.locate(start + last) == (slot, last)
    start += child.size()
    expect child.width() >= 16 and child.height() == root.height() - 1
    expect_balanced(child, leaf_width)
  }
}

pub fn leaf_widths<T: Owned + Copy>(node: Node<T>) -> List<Int> {
  :branch(branch) = node else return [node.width()]
  branch.row.children.flat_map(child => leaf_widths(child))
}

pub data Stop { item: Int }

// Stands for a user's function that can fail.
pub fn is_small(item: Int) -> Bool {
  if item >= 40 { fail Stop { item } } else { true }
}
