// Finds a tree's leaves by position, starting from wherever the last search ended.
//
// A search climbs only as far as the nearest node that has the position. So visiting the leaves in
// order, in either direction, enters each node once.
import ./node { Node, items_around }

// A leaf's items, and the position of the first of them.
internal data Chunk<T: Owned + Copy> { items: Frozen<List<T>>, start: Int }

internal fn Chunk.end(self) -> Int { @start + @items.size }

// Returns the items from one position up to another, both of which have to be in the chunk.
internal fn Chunk.between(self, start: Int, end: Int) -> [T] {
  @items[start - @start..end - @start]
}

// A node, and the position of its first item.
type Frame<T: Owned + Copy> { node: Node<T>, start: Int }

// The path leads from the root down to the last leaf that was found.
internal type Finger<T: Owned + Copy> { path: List<Frame<T>> }
  claim @path.size >= 1 and @path[0].start == 0
  claim every frame in @path {
    is_part(frame.node.items(), @path[0].node.items(), frame.start)
  }

// The items of the tree that the finger is in.
internal spec fn Finger.items(self) -> [T] { @path[0].node.items() }

// The whole has these items, from `start` on.
internal spec fn is_part<T: Owned + Copy>(items: [T], whole: [T], start: Int) -> Bool {
  0 <= start <= whole.size - items.size and identical(items, whole[start..start + items.size])
}

internal fn Finger.new(take root: Node<T>) -> Finger<T> {
  claim identical(result.items(), root.items())

  Finger { path: [Frame { node: root, start: 0 }] }
}

// Returns the leaf that has a position, which has to be in the tree.
internal fn Finger.seek(edit self, at: Int) -> Chunk<T> {
  proved require 0 <= at < @items().size
  claim identical(@items(), (old self).items())
  claim is_part(result.items.value, @items(), result.start)
    and result.start <= at < result.start + result.items.size

  while not @path[@path.size - 1].has(at) {
    invariant 1 <= @path.size <= (old @path).size and identical(@path, (old @path)[..@path.size])

    @path.pop()
  }

  loop {
    invariant @path.size >= 1
      and identical(@path[0], (old @path)[0])
      and @path[@path.size - 1].has(at)

    frame = @path[@path.size - 1]
    match frame.node {
      :leaf(items) => return Chunk { items, start: frame.start }
      :branch(branch) => {
        (slot, within) = branch.locate(at - frame.start)
        child = Frame { node: branch.row.children[slot], start: at - within }
        proof items_around(branch.row.children, slot)
        @path.push(child)
      }
    }
  }
}

fn Frame.has(self, at: Int) -> Bool { @start <= at < @start + @node.size() }
