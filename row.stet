// The children of a branch, with their table of sizes. An edit takes the row out of a branch, moves
// children around in it, and makes a branch of it again.
import ./node { Node, items_of }
import ./seam

internal type Row<T: Owned + Copy> {
  // The height of the children.
  internal readonly level: Int,
  internal readonly children: List<Node<T>>,

  // How many items there are before each child, and then how many there are in all.
  internal readonly starts: List<Int>,
}
  claim @level >= 0 and every child in @children { child.height() == @level }
  claim are_starts(@starts, @children)

spec fn are_starts<T: Owned + Copy>(starts: [Int], children: [Node<T>]) -> Bool {
  starts.size == children.size + 1
    and every slot, start in starts { start == items_of(children[..slot]).size }
}

internal spec fn Row.items(self) -> [T] { items_of(@children) }

// Returns an empty row with room for some children.
internal fn Row.new(level: Int, room: Int) -> Row<T> {
  var children = List<Node<T>>(), starts = List<Int>()
  children.reserve_exact(room)
  starts.reserve_exact(room + 1)
  starts.push(0)
  Row { level, children, starts }
}

internal fn Row.width(self) -> Int { @children.size }

internal fn Row.size(self) -> Int { @starts[@starts.size - 1] }

internal fn Row.into_children(take self) -> List<Node<T>> { @children }

// Starts to load the leaves after a slot into the cache, for a walk that will soon reach them.
// Items may have any size, so the stride is a cache line's worth of middling ones.
internal fn Row.prefetch_after(self, slot: Int) {
  :leaf(next) = @children.get(slot + 1) else return
  for line in 0..16 { next.prefetch(line * 16) }
  if @children.get(slot + 2) is :leaf(later) { later.prefetch(0) }
}

internal fn Row.push(edit self, take child: Node<T>) {
  @starts.push(@size() + child.size())
  @children.push(child)
}

internal fn Row.insert(edit self, slot: Int, take child: Node<T>) {
  @starts.insert(slot + 1, @starts[slot])
  shift(edit @starts[slot + 1..], child.size())
  @children.insert(slot, child)
}

internal fn Row.remove(edit self, slot: Int) -> Node<T> {
  count = @starts.remove(slot + 1) - @starts[slot]
  shift(edit @starts[slot + 1..], -count)
  @children.remove(slot)
}

internal fn Row.remove_range(edit self, start: Int, end: Int) {
  count = @starts[end] - @starts[start]
  @starts.remove_range(start + 1, end + 1)
  shift(edit @starts[start + 1..], -count)
  @children.remove_range(start, end)
}

// Adds a range of another row's children, which are then shared.
internal fn Row.extend(edit self, other: Row<T>, start: Int, end: Int) {
  offset = @size() - other.starts[start]
  @starts.extend(other.starts[start + 1..=end])
  shift(edit @starts[@width() + 1..], offset)
  @children.extend(other.children[start..end])
}

internal fn Row.append(edit self, take other: Row<T>) {
  offset = @size()
  @starts.extend(other.starts[1..])
  shift(edit @starts[@width() + 1..], offset)
  @children.append(other.children)
}

// Removes and returns the children from a slot on.
internal fn Row.split_off(edit self, slot: Int) -> Row<T> {
  var starts = copy @starts[slot..]
  shift(edit starts, -@starts[slot])
  @starts.truncate(slot + 1)
  Row { level: @level, children: @children.split_off(slot), starts }
}

// Exchanges an item with the one at a position in a child.
internal fn Row.exchange(edit self, slot: Int, at: Int, edit item: T) {
  @children[slot].exchange(at, edit item)
}

// Replaces a range of one child's items, which may leave that child too wide or too thin.
internal fn Row.replace_in(
  edit self,
  slot: Int,
  start: Int,
  end: Int,
  take items: List<T>,
  leaf_width: Int,
) {
  shift(edit @starts[slot + 1..], items.size - (end - start))
  seam.replace_in(edit @children[slot], start, end, items, leaf_width)
}

fn shift(edit starts: [Int], by: Int) {
  for edit start in starts { start += by }
}
