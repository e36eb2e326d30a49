// The children of a branch, with their table of sizes. An edit takes the row out of a branch, moves
// children around in it, and makes a branch of it again.
part proofs/row

import ./node { Node, is_leaf_width, items_around, items_of, max_items }
import ./seam

internal type Row<T: Owned + Copy> {
  // The height of the branch, which is one more than its children's.
  internal readonly height: Int,
  internal readonly children: List<Node<T>>,

  // How many items there are before each child, and then how many there are in all.
  internal readonly starts: List<Int>,
}
  claim @height >= 1 and every child in @children { child.height() == @height - 1 }
  claim @starts.size == @children.size + 1 and @starts[0] == 0
  claim every slot, child in @children { @starts[slot + 1] == @starts[slot] + child.items().size }
  claim @total() <= max_items

// How many items the table says that there are.
internal spec fn Row.total(self) -> Int { @starts[@children.size] }

internal spec fn Row.items(self) -> [T] { items_of(@children) }

// The row is the same as another, apart from the child in one slot.
internal spec fn Row.differs_at(self, other: Row<T>, slot: Int) -> Bool {
  @height == other.height
    and @children.size == other.children.size
    and every i, child in @children { i == slot or identical(child, other.children[i]) }
}

// Returns an empty row with room for some children.
internal fn Row.new(height: Int, room: Size) -> Row<T> {
  proved require height >= 1
  claim result.height == height and result.children.size == 0

  var children = List<Node<T>>(), starts = List<Int>()
  children.reserve_exact(room)
  starts.reserve_exact(room + 1)
  starts.push(0)
  Row { height, children, starts }
}

internal fn Row.width(self) -> Int { @children.size }

internal fn Row.size(self) -> Int {
  claim result == @items().size == @total()

  proof starts_add_up(self, @children.size)
  @starts[@starts.size - 1]
}

internal fn Row.into_children(take self) -> List<Node<T>> { @children }

internal fn Row.push(edit self, take child: Node<T>) {
  proved require child.height() == @height - 1, @total() + child.items().size <= max_items
  claim @height == old @height and identical(@children, old @children + [child])
  claim @total() == (old self).total() + child.items().size

  @starts.push(@size() + child.size())
  @children.push(child)
}

internal fn Row.insert(edit self, slot: Int, take child: Node<T>) {
  proved require child.height() == @height - 1, 0 <= slot <= @children.size
  proved require @total() + child.items().size <= max_items
  claim @total() == (old self).total() + child.items().size
  claim @height == old @height
    and identical(@children, (old @children)[..slot] + [child] + (old @children)[slot..])

  proof starts_rise(self)
  @starts.insert(slot + 1, @starts[slot])
  shift(edit @starts[slot + 1..], child.size())
  @children.insert(slot, child)
}

internal fn Row.remove(edit self, slot: Int) -> Node<T> {
  proved require 0 <= slot < @children.size
  claim @height == old @height and identical(@children, (old @children).without(slot))
  claim identical(result, (old @children)[slot])
  claim @total() == (old self).total() - result.items().size

  proof starts_rise(self)
  count = @starts.remove(slot + 1) - @starts[slot]
  shift(edit @starts[slot + 1..], -count)
  @children.remove(slot)
}

internal fn Row.remove_range(edit self, start: Int, end: Int) {
  proved require 0 <= start <= end <= @children.size
  claim @height == old @height
    and identical(@children, (old @children)[..start] + (old @children)[end..])
  claim @total() == (old self).total() - ((old @starts)[end] - (old @starts)[start])

  proof starts_rise(self)
  count = @starts[end] - @starts[start]
  @starts.remove_range(start + 1, end + 1)
  shift(edit @starts[start + 1..], -count)
  @children.remove_range(start, end)
}

// Adds a range of another row's children, which are then shared.
internal fn Row.extend(edit self, other: Row<T>, start: Int, end: Int) {
  proved require other.height == @height, 0 <= start <= end <= other.children.size
  proved require @total() + other.starts[end] - other.starts[start] <= max_items
  claim @total() == (old self).total() + other.starts[end] - other.starts[start]
  claim @height == old @height and identical(@children, old @children + other.children[start..end])

  proof starts_rise(other)
  offset = @size() - other.starts[start]
  @starts.extend(other.starts[start + 1..=end])
  shift(edit @starts[@children.size + 1..], offset)
  @children.extend(other.children[start..end])
}

internal fn Row.append(edit self, take other: Row<T>) {
  proved require other.height == @height, @total() + other.total() <= max_items
  claim @height == old @height and identical(@children, old @children + other.children)

  proof starts_rise(other)
  offset = @size()
  @starts.extend(other.starts[1..])
  shift(edit @starts[@children.size + 1..], offset)
  @children.append(other.children)
}

// Removes and returns the children from a slot on.
internal fn Row.split_off(edit self, slot: Int) -> Row<T> {
  proved require 0 <= slot <= @children.size
  claim @height == old @height and identical(@children, (old @children)[..slot])
  claim result.height == @height and identical(result.children, (old @children)[slot..])
  claim @total() + result.total() == (old self).total()

  proof starts_rise(self)
  var starts = copy @starts[slot..]
  shift(edit starts, -@starts[slot])
  @starts.truncate(slot + 1)
  Row { height: @height, children: @children.split_off(slot), starts }
}

// Exchanges an item with the one at a position in a child, as `Node.exchange` does.
internal fn Row.exchange(edit self, slot: Int, at: Int, edit item: T, leaf_width: Int) -> Bool {
  proved require 0 <= slot < @children.size, 0 <= at < @children[slot].items().size
  claim @differs_at(old self, slot) and @children[slot].width() == (old @children)[slot].width()
  spec before = (old @children)[slot].items()
  claim identical(
    @children[slot].items(),
    if result { before.with_item_at(at, old item) } else { before },
  )
  claim result or (identical(item, old item) and not (old @children)[slot].leaves_fit(leaf_width))
  claim every limit: Int {
    if (old @children)[slot].leaves_fit(limit) { @children[slot].leaves_fit(limit) }
  }

  @children[slot].exchange(at, edit item, leaf_width)
}

// Replaces a range of one child's items, which may leave that child too wide or too thin.
internal fn Row.replace_in(
  edit self,
  slot: Int,
  start: Int,
  end: Int,
  take items: List<T>,
  leaf_width: Int,
) {
  proved require 0 <= slot < @children.size, 0 <= start <= end <= @children[slot].items().size
  proved require is_leaf_width(leaf_width), @total() - (end - start) + items.size <= max_items
  decreases (@height, 0)
  claim terminates
  spec before = (old @children)[slot].items()
  claim @differs_at(old self, slot) and @total() == (old self).total() - (end - start) + items.size
  claim identical(@children[slot].items(), before[..start] + items + before[end..])
  claim every limit: Int {
    if limit >= leaf_width and (old @children)[slot].leaves_fit(limit) {
      @children[slot].leaves_fit_below(limit)
    }
  }

  proof starts_rise(self)
  shift(edit @starts[slot + 1..], items.size - (end - start))

  seam.replace_in(edit @children[slot], start, end, items, leaf_width)
}

fn shift(edit starts: [Int], by: Int) {
  proved require every start in starts { 0 <= start + by <= max_items }
  claim starts.size == old starts.size
  claim every i, start in starts { start == (old starts)[i] + by }

  for edit start in starts { start += by }
}
