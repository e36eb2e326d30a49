// Finds a tree's leaves by position, starting from wherever the last search ended.
//
// A search climbs only as far as the nearest node that has the position. So visiting the leaves in
// order, in either direction, enters each node once.
import ./node { Node }

// A leaf's items, and the position of the first of them.
pub data Chunk<T: Owned + Copy> { items: Frozen<List<T>>, start: Int }

pub fn Chunk.end(self) -> Int { @start + @items.size }

// Returns the items from one position up to another, both of which have to be in the chunk.
pub fn Chunk.between(self, start: Int, end: Int) -> [T] { @items[start - @start..end - @start] }

// A node, and the position of its first item.
type Frame<T: Owned + Copy> { node: Node<T>, start: Int }

// The path leads from the root down to the last leaf that was found.
pub type Finger<T: Owned + Copy> { path: List<Frame<T>> }

pub fn Finger.new(take root: Node<T>) -> Finger<T> {
  Finger { path: [Frame { node: root, start: 0 }] }
}

// Returns the leaf that has a position, which has to be in the tree.
pub fn Finger.seek(edit self, at: Int) -> Chunk<T> {
  while not @path[@path.size - 1].has(at) { @path.pop() }
  loop {
    frame = @path[@path.size - 1]
    match frame.node {
      :leaf(items) => return Chunk { items, start: frame.start }
      :branch(branch) => {
        (slot, within) = branch.locate(at - frame.start)
        child = Frame { node: branch.children[slot], start: at - within }
        @path.push(child)
      }
    }
  }
}

fn Frame.has(self, at: Int) -> Bool { @start <= at < @start + @node.size() }
