// The children of a branch, with their table of sizes. An edit takes the row out of a branch, moves
// children around in it, and makes a branch of it again.
import ./node { Node, items_of }
import ./seam

internal type Row<T: Owned + Copy> {
  // The height of the children.
  internal readonly level: Int,
  internal readonly children: List<Node<T>> = [],

  // How many items there are up to the end of each child.
  internal readonly ends: List<Int> = [],
}
  claim @level >= 0 and every child in @children { child.height() == @level }
  claim are_ends(@ends, @children)

spec fn are_ends<T: Owned + Copy>(ends: [Int], children: [Node<T>]) -> Bool {
  ends.size == children.size
    and every slot, end in ends { end == items_of(children[..slot + 1]).size }
}

internal spec fn Row.items(self) -> [T] { items_of(@children) }

// Returns an empty row with room for some children.
internal fn Row.new(level: Int, room: Int) -> Row<T> {
  var row = Row<T> { level }
  row.children.reserve_exact(room)
  row.ends.reserve_exact(room)
  row
}

internal fn Row.width(self) -> Int { @children.size }

// The number of items before a child, or in all of them if `slot` is the width.
internal fn Row.start_of(self, slot: Int) -> Int {
  if slot == 0 { 0 } else { @ends[slot - 1] }
}

internal fn Row.size(self) -> Int { @start_of(@width()) }

internal fn Row.into_children(take self) -> List<Node<T>> { @children }

// Starts to load a child's first items into the cache, if there's such a child and it's a leaf.
// Items may have any size, so the stride is a cache line's worth of middling ones.
internal fn Row.prefetch(self, slot: Int) {
  :leaf(items) = @children.get(slot) else return
  for line in 0..8 { items.prefetch(line * 16) }
}

internal fn Row.push(edit self, take child: Node<T>) {
  @ends.push(@size() + child.size())
  @children.push(child)
}

internal fn Row.insert(edit self, slot: Int, take child: Node<T>) {
  @ends.insert(slot, @start_of(slot))
  shift(edit @ends[slot..], child.size())
  @children.insert(slot, child)
}

internal fn Row.remove(edit self, slot: Int) -> Node<T> {
  child = @children.remove(slot)
  @ends.remove(slot)
  shift(edit @ends[slot..], -child.size())
  child
}

internal fn Row.remove_range(edit self, start: Int, end: Int) {
  count = @start_of(end) - @start_of(start)
  @children.remove_range(start, end)
  @ends.remove_range(start, end)
  shift(edit @ends[start..], -count)
}

// Adds a range of another row's children, which are then shared.
internal fn Row.extend(edit self, other: Row<T>, start: Int, end: Int) {
  (width, offset) = (@width(), @size() - other.start_of(start))
  @children.extend(other.children[start..end])
  @ends.extend(other.ends[start..end])
  shift(edit @ends[width..], offset)
}

internal fn Row.append(edit self, take other: Row<T>) {
  (width, offset) = (@width(), @size())
  @ends.extend(other.ends)
  shift(edit @ends[width..], offset)
  @children.append(other.children)
}

// Removes and returns the children from a slot on.
internal fn Row.split_off(edit self, slot: Int) -> Row<T> {
  var ends = @ends.split_off(slot)
  shift(edit ends, -@start_of(slot))
  Row { level: @level, children: @children.split_off(slot), ends }
}

// Exchanges an item with the one at a position in a child.
internal fn Row.exchange(edit self, slot: Int, at: Int, edit item: T) {
  @children[slot].exchange(at, edit item)
}

// Replaces a range of one child's items, which may leave that child too wide or too thin.
internal fn Row.replace_in(
  edit self,
  slot: Int,
  start: Int,
  end: Int,
  take items: List<T>,
  leaf_width: Int,
) {
  shift(edit @ends[slot..], items.size - (end - start))

  // The child is moved out and back. Assigning to it in place would share it during the call, and
  // so copy everything on the way down.
  child = seam.replaced(@children.swap_remove(slot), start, end, items, leaf_width)
  @children.push(child)
  @children.swap(slot, @children.size - 1)
}

fn shift(edit ends: [Int], by: Int) {
  for edit end in ends { end += by }
}
