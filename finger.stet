// Finds a tree's leaves by position, starting from wherever the last search ended.
//
// A search climbs only as far as the nearest node that has the position. So visiting the leaves in
// order, in either direction, enters each node once.
import ./node { Node, is_part, prefetch_leaves }

// A leaf's items, and the position of the first of them.
internal data Chunk<T: Owned + Copy> { items: Frozen<List<T>>, start: Size }

internal fn Chunk.end(self) -> Int { @start + @items.size }

// A node, and the position of its first item.
type Frame<T: Owned + Copy> { node: Node<T>, start: Size }

// The path leads from a tree's root down to the parent of the last leaf that was found. It's empty
// before the first search.
internal type Finger<T: Owned + Copy> { path: List<Frame<T>> }
  claim every frame in @path { frame.node.height() > 0 }

// The finger can be used in this tree, and its path skips no level.
internal spec fn Finger.is_in(self, root: Node<T>) -> Bool {
  every depth, frame in @path {
    is_part(frame.node.items(), root.items(), frame.start)
      and frame.node.height() == root.height() - depth
  }
}

// The path goes all the way down to the parent of the leaf that has a position.
internal spec fn Finger.is_above(self, root: Node<T>, at: Int) -> Bool {
  @path.size == root.height() and (@path.size == 0 or @path[@path.size - 1].has(at))
}

// The finger has left none of an earlier one's nodes that have a position.
internal spec fn Finger.stays_with(self, earlier: Finger<T>, at: Int) -> Bool {
  every depth, frame in earlier.path {
    if frame.start <= at < frame.start + frame.node.items().size {
      depth < @path.size and identical(@path[depth], frame)
    }
  }
}

internal fn Finger.new() -> Finger<T> { Finger { path: [] } }

// Lets go of the tree's nodes, so that they can be edited in place.
internal fn Finger.lift(edit self) { @path.clear() }

// Returns the leaf that has a position.
internal fn Finger.seek(edit self, root: Node<T>, at: Int) -> Chunk<T> {
  proved require @is_in(root), 0 <= at < root.items().size
  claim @is_in(root) and @stays_with(old self, at) and @is_above(root, at)
  claim is_part(result.items.value, root.items(), result.start)
    and result.start <= at < result.start + result.items.size

  @climb(at)
  spec kept = @path
  var frame = @path.pop() else Frame { node: root, start: 0 }
  loop {
    invariant every depth, earlier in kept {
      identical(earlier, if depth < @path.size { @path[depth] } else { frame })
    }

    decreases frame.node.height()

    match frame.node {
      :leaf(items) => return Chunk { items, start: frame.start }
      :branch(branch) => {
        (slot, within) = branch.locate(at - frame.start)
        prefetch_leaves(branch.row.children[slot + 1..])
        child = Frame { node: branch.row.children[slot], start: at - within }
        @path.push(replace(edit frame, child))
      }
    }
  }
}

// Leaves nodes until it reaches one that has a position.
fn Finger.climb(edit self, at: Int) {
  claim @path.size <= (old @path).size and identical(@path, (old @path)[..@path.size])
  claim @stays_with(old self, at) and (@path.size == 0 or @path[@path.size - 1].has(at))

  while @path.last() is some(frame) and not frame.has(at) { @path.pop() }
}

fn Frame.has(self, at: Int) -> Bool { @start <= at < @start + @node.size() }
