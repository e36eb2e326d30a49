// Tests making, reading and editing a vector, after the helpers that need its private fields.
//
// Each file in vector/ has its tests beside it, apart from those that see the package as a user
// does, which are changes.tests, comparison.tests and clipboard.tests. series.tests runs generated
// edits beside a plain list, and costs.tests measures what edits allocate.
import sim
import ./checks {
  doubled, edge_sizes, expect_balanced, longest, numbers, table_width, tree_with_leaves_of,
}

pub fn tree_in<T: Owned + Copy>(vector: Vector<T>) -> read Node<T> { vector.root }

// Expects a vector to have these items, however it's read, and to be in good shape.
pub fn expect_holds<T: Owned + Copy + Equal>(vector: Vector<T>, items: [T], leaf_width: Int = 32) {
  expect vector.size() == items.size and vector.is_empty() == items.is_empty()
  expect vector.list() == items
  for at, item in items { expect vector.get(at) == item }
  expect vector.iter().list() == items
  expect vector.first() == items.first() and vector.last() == items.last()
  expect vector.patch.size <= 2 * leaf_width
  expect_balanced(vector.root, leaf_width)
}

// The last five items are in the patch, as after pushes.
pub fn pushed(items: [Int]) -> Vector<Int> {
  cut = max(items.size - 5, 0)
  with_tail(Vector.of(items[..cut]).into_tree(), items[cut..])
}

// Joins pieces of uneven sizes, so that the tree has size tables and leaves that aren't full.
pub fn ragged(items: [Int]) -> Vector<Int> fails TooLong {
  var vector = Vector<Int>.new()
  for piece in items.chunks(53) { vector = vector.concat(pushed(piece)) }
  vector
}

// Returns a vector whose leaves have one width, as a slice of a much longer vector's would.
pub fn with_leaves_of(width: Int, items: [Int]) -> Vector<Int> {
  vector_of(tree_with_leaves_of(width, items))
}

// Returns some of the items of a vector of 2^26, whose leaves are as wide as leaves get.
pub fn slice_of_long(size: Int) -> Vector<Int> fails OutOfRange | ReversedRange | TooLong {
  doubled(with_leaves_of(8192, numbers(0, 8192)), 1 << 26).slice(100_000, 100_000 + size)
}

test "a vector holds the items that it was made of" {
  items = numbers(0, each(edge_sizes + [131_072, 131_073, 262_143]))
  expect_holds(Vector.of(items), items)
}

test "a new vector is empty" { expect_holds(Vector<Int>.new(), []) }

// Returns the lists that have a vector's items. Moving them out keeps their room.
fn into_lists(take vector: Vector<Int>) -> List<List<Int>> {
  var lists: List<List<Int>> = [vector.patch.into_owned()], nodes: List<Node<Int>> = [vector.root]
  while nodes.pop() is some(node) {
    if node.height() == 0 {
      lists.push(node.into_items())
    } else {
      nodes.append(node.into_row().into_children())
    }
  }

  lists
}

// A list's room shows only in whether it has to allocate for more. The shortest have room for four.
fn has_spare_room(edit list: List<Int>) -> Bool {
  sim.bytes_allocated(() => list.reserve_exact(5)) == 0
}

test "no part of a vector has spare room, however much its list had" (room: u16) {
  size = each(edge_sizes + [2, 10])
  var items = numbers(0, size + room)
  items.truncate(size)
  expect room < 5 or has_spare_room(edit items)

  var lists = into_lists(Vector.of(items))
  expect lists.sum(list => list.size) == size
  for edit list in lists { expect not has_spare_room(edit list) }
}

test "there's no item at a position that's out of range" {
  size = each(0, 5, 100)
  at = each(Int.min_value(), -1, size, size + 1, Int.max_value())
  expect Vector.of(numbers(0, size)).get(at) is none
}

test "joining two vectors gives the items of one and then the other" {
  sizes = edge_sizes + [132_000]
  left = numbers(0, each(sizes))
  right = numbers(left.size, each(sizes))
  joined = Vector.of(left).concat(Vector.of(right))
  expect joined.list() == left + right
  expect_balanced(joined.root, table_width(joined.size()))
}

test "many small joins at either end keep the tree balanced" {
  piece_size = each(1, 17, 33)
  is_at_front = each(false, true)
  var vector = Vector<Int>.new(), items = List<Int>()
  while items.size < 4000 {
    piece = numbers(items.size, piece_size)
    vector = if is_at_front {
      Vector.of(piece).concat(vector)
    } else {
      vector.concat(Vector.of(piece))
    }

    items = if is_at_front { piece + items } else { items + piece }
  }

  expect_holds(vector, items)
}

test "the longest vector can be indexed, but can't be joined to more" {
  vector = longest()
  expect vector.size() == 1 << 48
  at = each(0, 123_456_789_012_345, max_size - 1)
  expect vector.get(at) == at % 64
  expect vector.concat(Vector.new()).size() == max_size
  expect vector.concat(Vector.of([1])) fails TooLong {}
}

test "splitting anywhere and joining the halves restores the items" {
  items = numbers(0, each(0, 3, 70, 2100))
  vector = pushed(items)
  for at in 0..=items.size {
    (left, right) = vector.split(at)
    whole = left.concat(right)
    expect left.list() == items[..at] and right.list() == items[at..] and whole.list() == items
    for part in [left, right, whole] { expect_balanced(part.root) }
  }
}

test "an item can be inserted or removed anywhere" {
  items = numbers(0, each(0, 3, 70, 2053))
  vector = pushed(items)
  for at in 0..=items.size {
    longer = vector.insert(at, -1)
    expect longer.list() == items[..at] + [-1] + items[at..]
    expect_balanced(longer.root)
    if at == items.size { break }

    shorter = vector.remove(at)
    expect shorter.list() == items[..at] + items[at + 1..]
    expect_balanced(shorter.root)
  }
}

test "a range can be sliced out or replaced" {
  items = numbers(0, 2100)
  ends = [0, 1, 32, 500, 1599, 1600, 1601, 2094, 2095, 2097, 2100]
  start = each(ends)
  end = each(ends.filter(end => end >= start))
  expect_holds(pushed(items).slice(start, end), items[start..end])
  spliced = pushed(items).splice(start, end, pushed(numbers(-40, 40)))
  expect_holds(spliced, items[..start] + numbers(-40, 40) + items[end..])
}

test "a short slice of a deep tree is shallow, even across the root's children" {
  vector = longest()
  :branch(root) = vector.root else panic("the longest vector has branches")
  middle = root.row.children[0].size()
  pair = vector.slice(middle - 1, middle + 1)
  expect pair.list() == [(middle - 1) % 64, middle % 64] and pair.root.height() == 0
}

test "cuts and inserts that are out of range are refused" {
  vector = pushed(numbers(0, 40))
  at = each(Int.min_value(), -1, 41, Int.max_value())
  expect vector.split(at) fails OutOfRange { position: at, size: 40 }
  expect vector.insert(at, 0) fails OutOfRange { position: at, size: 40 }
  expect vector.remove(at) fails OutOfRange { position: at, size: 40 }
  expect vector.slice(0, at) fails OutOfRange { position: at, size: 40 }
  expect vector.splice(at, 40, vector) fails OutOfRange { position: at, size: 40 }
  expect vector.remove(40) fails OutOfRange { position: 40, size: 40 }
  expect vector.slice(3, 2) fails ReversedRange { start: 3, end: 2 }
  expect vector.splice(3, 2, vector) fails ReversedRange { start: 3, end: 2 }
}

test "the longest vector takes only the edits that don't lengthen it" {
  vector = longest()
  expect vector.insert(7, 0) fails TooLong {}
  expect vector.splice(7, 8, Vector.of([1, 2])) fails TooLong {}
  expect vector.splice(7, 9, Vector.of([1, 2])).get(8) == 2
  expect vector.remove(7).insert(7, -1).get(7) == -1
}

test "a refusal says what was wrong" {
  expect "{OutOfRange { position: 9, size: 3 }}"
    == "position 9 is out of range for a vector of size 3"
  expect "{ReversedRange { start: 3, end: 2 }}" == "the range 3..2 ends before it starts"
  expect "{TooLong {}}" == "a vector can't hold more than 281474976710656 items"
}

test "setting an item changes only that item, and only in the new version" {
  items = numbers(0, 2100)
  vector = pushed(items[..500]).concat(pushed(items[500..]))
  for at in 0..items.size {
    expect vector.set(at, -1).list() == items[..at] + [-1] + items[at + 1..]
  }

  expect_holds(vector, items)
  for at in [Int.min_value(), -1, 2100, Int.max_value()] {
    expect vector.set(at, 0) fails OutOfRange { position: at, size: 2100 }
  }
}

test "every version that pushes and pops pass through is kept" {
  var versions: List<Vector<Int>> = [Vector.new()]
  for n in 0..2200 { versions.push(versions[n].push(n)) }

  var vector = versions[2200]
  for n in reverse 0..2200 {
    (rest, last) = try vector.pop()
    expect last == n and rest.list() == numbers(0, n)
    expect_balanced(rest.root)
    vector = rest
  }

  expect vector.pop() is none
  for n, version in versions { expect version.list() == numbers(0, n) }
}

test "pops and pushes keep the size tables of a ragged tree right" {
  items = numbers(0, 3000)
  var vector = ragged(items)
  for size in reverse 1000..3000 {
    vector = (try vector.pop()).0
    if size % 100 == 0 { expect_holds(vector, items[..size]) }
  }

  for item in items[1000..] {
    if item % 100 == 0 { expect_holds(vector, items[..item]) }
    vector = vector.push(item)
  }
}

test "nothing can be pushed onto the longest vector" {
  expect longest().push(0) fails TooLong {}
  (rest, last) = try longest().pop()
  expect last == 63 and rest.push(-1).last() == -1
}

test "a vector prints as a list" {
  expect "{Vector.of([1, 2]).concat(Vector.of([3]))}" == "[1, 2, 3]"
  expect "{Vector<Int>.new()}" == "[]"
  expect "{Vector.of([Vector.of([1, 2]), Vector<Int>.new()])}" == "[[1, 2], []]"
}

unique type Ticket { number: Int }

test "items that can't be copied go in as Frozen values" {
  var tickets = Vector<Frozen<Ticket>>.new()
  for number in 0..100 { tickets = tickets.push(Frozen.of(Ticket { number })) }
  expect tickets.remove(0).get(50)?.number == 51 and tickets.get(50)?.number == 50
}
