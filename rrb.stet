// An immutable sequence on a relaxed radix balanced tree.
//
// Every edit returns a new version and leaves the old one usable. Versions share the parts that
// they have in common, so copying a vector takes constant time.

pub module

import ./tree/node { Node, leaf_of }
import ./tree/pack
import ./tree/seam

// The most items that a vector holds, which is also the most that a List does. Joins share their
// parts, so doubling a vector reaches this long before memory runs out.
pub const max_size = 1 << 48

// An edit would have made a vector longer than `max_size`.
pub data TooLong {}

TooLong is Shown {
  fn text(self) -> Text { "a vector can't hold more than {max_size} items" }
}

pub type Vector<T: Owned + Copy> {
  root: Node<T>,

  // The last few items wait here until they fill a leaf, so most pushes don't touch the tree.
  tail: Frozen<List<T>>,
}

pub fn Vector.new() -> Vector<T> { vector_of(leaf_of<T>([])) }

pub fn Vector.of(take items: List<T>) -> Vector<T> {
  vector_of(pack.root_of(pack.leaves_of(items)))
}

fn vector_of<T: Owned + Copy>(take root: Node<T>) -> Vector<T> {
  Vector { root, tail: Frozen.of(List<T>()) }
}

pub fn Vector.size(self) -> Int { @root.size() + @tail.size }

pub fn Vector.is_empty(self) -> Bool { @size() == 0 }

// Returns the item at a position, counting from 0, or none if the position is out of range.
pub fn Vector.get(self, at: Int) -> read T? {
  if at < 0 { return none }
  if at < @root.size() { @root.get(at) } else { @tail.get(at - @root.size()) }
}

pub fn Vector.first(self) -> read T? { @get(0) }

pub fn Vector.last(self) -> read T? { @get(@size() - 1) }

// Returns this vector's items followed by the other's.
pub fn Vector.concat(self, other: Vector<T>) -> Vector<T> fails TooLong {
  if @size() + other.size() > max_size { fail TooLong {} }
  Vector { root: seam.join(@root, @tail.value, other.root), tail: other.tail }
}

// Copies the items into a plain list.
pub fn Vector.list(self) -> List<T> {
  var items = List<T>()
  items.reserve_exact(@size())
  @root.add_items_to(edit items)
  items.extend(@tail.value)
  items
}
