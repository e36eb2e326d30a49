// The nodes of a relaxed radix balanced tree, and how a position is found in one.
//
// All leaves are at the same depth, and a node that has a sibling has at least 16 entries. An only
// child may be thinner. That lets a cut or a join pass a few items up through any number of levels,
// until there's a sibling to merge them with or they become the root.
//
// Keep the functions of this module, and of those built on it, `internal`. A `proved require` on a
// `pub` function would be proved again in the release of every program that uses the package.

part proofs/node

import ./row { Row, child_replaced, starts_add_up }

// The most items below a node, which is also the most that a List holds. Users know it as
// `rrb.max_size`.
internal const max_items = 1 << 48

// The most children of a branch.
internal const max_width = 64

// The fewest items or children of a node that has a sibling.
internal const min_width = 16

// A leaf is meant to hold a number of items in this range, which `leaf_width_for` picks.
internal const min_leaf_width = 2 * min_width
internal const max_leaf_width = 8192

// How many items a leaf should hold in a vector of some size.
//
// Wide leaves keep a long vector's branches few enough to stay in the processor's cache. Narrow
// ones are cheap to copy, which matters when items are large. Generic code can't ask how large an
// item is, but only small ones fit in memory by the million, so the width goes by their number.
internal fn leaf_width_for(size: Int) -> Int {
  proved require size >= 0
  claim result == full_leaf(size) and is_leaf_width(result)

  (1 << (size >> 13).bit_width()).clamp(min_leaf_width, max_leaf_width)
}

// README.md's table of widths.
internal spec fn full_leaf(size: Int) -> Int {
  match size {
    0..262_144 => 32
    262_144..524_288 => 64
    524_288..1_048_576 => 128
    1_048_576..2_097_152 => 256
    2_097_152..4_194_304 => 512
    4_194_304..8_388_608 => 1024
    8_388_608..16_777_216 => 2048
    16_777_216..33_554_432 => 4096
    else => 8192
  }
}

internal spec fn is_leaf_width(width: Int) -> Bool { min_leaf_width <= width <= max_leaf_width }

internal type Node<T: Owned + Copy> = leaf(Frozen<List<T>>) | branch(Frozen<Branch<T>>)

// A branch can be too wide for a moment, but not while it's a child or a root.
internal type Branch<T: Owned + Copy> {
  internal readonly row: Row<T>,
  internal readonly size: Int,

  // The radix is the mean size of the children before the last, and this is 2^64 divided by it. It
  // only says where a search of the size table starts, so no answer depends on it.
  inverse_radix: u64,
}
  claim @row.children.size >= 1 and @size == @row.items().size <= max_items
  claim are_mended(@row.children)

// The items below a node, in order. Every claim about contents comes down to this.
internal spec fn Node.items(self) -> [T] {
  match self {
    :leaf(items) => items.value
    :branch(branch) => branch.row.children.flat_map(child => child.items())
  }
}

internal spec fn items_of<T: Owned + Copy>(nodes: [Node<T>]) -> [T] {
  nodes.flat_map(node => node.items())
}

// The whole has these items, from `start` on.
internal spec fn is_part<T: Owned + Copy>(items: [T], whole: [T], start: Int) -> Bool {
  0 <= start <= whole.size - items.size and identical(items, whole[start..start + items.size])
}

// The nodes are leaves that aren't empty, and the whole has their items from `start` on.
internal spec fn are_leaves_at<T: Owned + Copy>(nodes: [Node<T>], whole: [T], start: Int) -> Bool {
  is_part(items_of(nodes), whole, start)
    and every node in nodes { node.height() == 0 and node.width() > 0 }
}

// No leaf has more than `limit` items.
internal spec fn Node.leaves_fit(self, limit: Int) -> Bool {
  match self {
    :leaf(items) => items.size <= limit
    :branch(branch) => every child in branch.row.children { child.leaves_fit(limit) }
  }
}

internal spec fn all_leaves_fit<T: Owned + Copy>(nodes: [Node<T>], limit: Int) -> Bool {
  every node in nodes { node.leaves_fit(limit) }
}

// Those leaves are within the limit, except that one node may itself be a leaf that's wider.
internal spec fn all_leaves_fit_but<T: Owned + Copy>(
  nodes: [Node<T>],
  slot: Int,
  limit: Int,
) -> Bool {
  every i, node in nodes { node.leaves_fit(limit) or (i == slot and node.height() == 0) }
}

// The same, of a node alone.
internal spec fn Node.leaves_fit_below(self, limit: Int) -> Bool {
  @height() == 0 or @leaves_fit(limit)
}

internal fn Node.is_narrow(self) -> Bool { @width() <= @room(max_leaf_width) }

// The node is neither too thin nor too wide to have siblings.
internal fn Node.is_well_sized(self) -> Bool { @width() >= min_width and @is_narrow() }

// Each node is well sized, except that an only child may be thin.
internal spec fn are_mended<T: Owned + Copy>(nodes: [Node<T>]) -> Bool {
  every node in nodes {
    node.is_narrow() and (nodes.size == 1 or node.width() >= min_width)
  }
}

// Each node is well sized, except perhaps those from `start` up to `end`.
internal spec fn are_well_sized_outside<T: Owned + Copy>(
  nodes: [Node<T>],
  start: Int,
  end: Int,
) -> Bool {
  every slot, node in nodes { start <= slot < end or node.is_well_sized() }
}

// A root can be thin, but it doesn't waste a level on an only child.
internal spec fn is_root<T: Owned + Copy>(node: Node<T>) -> Bool {
  node.is_narrow() and (node.height() == 0 or node.width() >= 2)
}

// The items of the last leaf below a node.
internal spec fn Node.last_items(self) -> [T] {
  match self {
    :leaf(items) => items.value
    :branch(branch) => branch.row.children[branch.row.children.size - 1].last_items()
  }
}

internal fn leaf_of<T: Owned + Copy>(take items: List<T>) -> Node<T> { :leaf(Frozen.of(items)) }

internal fn branch_of<T: Owned + Copy>(take row: Row<T>) -> Node<T> {
  proved require row.children.size >= 1, are_mended(row.children)
  claim result is :branch(branch) and identical(branch.row, row)

  :branch(Frozen.of(Branch { size: row.size(), inverse_radix: inverse_radix(row.starts), row }))
}

// These two open a node to edit it. They copy its entries only if another version shares them.
internal fn Node.into_items(take self) -> List<T> {
  proved require @height() == 0
  claim identical(result, @items()) and result.size == @width()

  :leaf(items) = take self else never
  items.into_owned()
}

internal fn Node.into_row(take self) -> Row<T> {
  proved require @height() > 0
  claim self is :branch(branch) and identical(result, branch.row)
  claim result.total() == @items().size

  :branch(branch) = take self else never
  proof starts_add_up(branch.row, branch.row.children.size)
  branch.into_owned().row
}

// Edits a branch's row in place, after copying it if another version shares it.
internal inline fn edit_row<T: Owned + Copy>(
  edit branch: Frozen<Branch<T>>,
  change: nonblocking fn(edit Row<T>),
) {
  branch.edit_value(it => {
    change(edit it.row)
    it.size = it.row.size()
    it.inverse_radix = inverse_radix(it.row.starts)
  })
}

fn inverse_radix(starts: [Int]) -> u64 {
  last = starts.size - 2
  if last < 1 { 0 } else { u64.max_value() / u64(max(starts[last] / last, 1)) }
}

// The number of items below this node.
internal fn Node.size(self) -> Int {
  claim result == @items().size <= max_items

  match self {
    :leaf(items) => items.size
    :branch(branch) => branch.size
  }
}

// The number of levels below this node.
internal fn Node.height(self) -> Int {
  match self {
    :leaf(_) => 0
    :branch(branch) => branch.row.height
  }
}

// The number of a leaf's items, or of a branch's children.
internal fn Node.width(self) -> Int {
  match self {
    :leaf(items) => items.size
    :branch(branch) => branch.row.width()
  }
}

// The most entries that this node should have, in a vector whose leaves should have `leaf_width`.
internal fn Node.room(self, leaf_width: Int) -> Int {
  if self is :leaf(_) { leaf_width } else { max_width }
}

// Returns the slot of the child that has a position, and the position within that child.
internal fn Branch.locate(self, at: Int) -> (Int, Int) {
  proved require 0 <= at < @size
  claim 0 <= result.0 < @row.children.size and 0 <= result.1 < @row.children[result.0].items().size
  claim at - result.1 == @row.starts[result.0] == items_of(@row.children[..result.0]).size

  starts = @row.starts
  var slot = @likely_slot(at)
  proof starts_add_up(@row, @row.children.size)
  while starts[slot + 1] <= at { slot += 1 }

  while starts[slot] > at { slot -= 1 }

  (slot, at - starts[slot])
}

// Divides a position by the radix. That's the right slot if the children before the last have one
// size, and is usually next to it if they don't.
internal fn Branch.likely_slot(self, at: Int) -> Int {
  proved require 0 <= at < @size

  min(Int(u64(at + 1).mul_high(@inverse_radix)), @row.starts.size - 2)
}

// Like `locate`, but for the gap before a position, which may also be the end of the branch.
internal fn Branch.locate_gap(self, at: Int) -> (Int, Int) {
  proved require 0 <= at <= @size
  claim 0 <= result.0 < @row.children.size and 0 <= result.1 <= @row.children[result.0].items().size
  claim at - result.1 == @row.starts[result.0] == items_of(@row.children[..result.0]).size

  last = @row.children.size - 1
  proof starts_add_up(@row, last)
  if at == @size { (last, @row.children[last].size()) } else { @locate(at) }
}

internal fn Node.get(self, at: Int) -> read T {
  proved require 0 <= at < @items().size
  claim identical(result, @items()[at])

  match self {
    :leaf(items) => items[at]
    :branch(branch) => {
      (slot, within) = branch.locate(at)
      branch.row.children[slot].get(within)
    }
  }
}

// Exchanges an item with the one at a position. It copies only those nodes on its way that another
// version shares. If the leaf is wider than `leaf_width`, it leaves that alone and returns false.
internal fn Node.exchange(edit self, at: Int, edit item: T, leaf_width: Int) -> Bool {
  proved require 0 <= at < @items().size
  spec before = (old self).items()
  claim identical(@items(), if result { before.with_item_at(at, old item) } else { before })
  claim result or (identical(item, old item) and not (old self).leaves_fit(leaf_width))
  claim every limit: Int {
    if (old self).leaves_fit(limit) { @leaves_fit(limit) }
  }

  claim @height() == (old self).height() and @width() == (old self).width()

  match edit self {
    :leaf(leaf) => {
      if leaf.size > leaf_width { return false }
      leaf.edit_value(items => swap(edit items[at], edit item))
      true
    }
    :branch(branch) => {
      (slot, within) = branch.locate(at)
      spec row = branch.row
      branch.edit_value(it => {
        is_done = it.row.exchange(slot, within, edit item, leaf_width)
        proof child_replaced(row, it.row, slot)
        is_done
      })
    }
  }
}

internal fn Node.last_leaf(self) -> [T] {
  claim identical(result, @last_items())

  match self {
    :leaf(items) => items.value
    :branch(branch) => branch.row.children[branch.row.width() - 1].last_leaf()
  }
}

// Moves the items to the end of a list, or copies those that another version shares.
internal fn Node.move_items_to(take self, edit out: List<T>) {
  decreases @height()
  claim terminates
  claim identical(out, old out + @items())

  if self is :leaf(_) { return out.append(@into_items()) }

  children = @into_row().into_children()
  spec all = children
  for slot, child in take children {
    invariant identical(out, old out + items_of(all[..slot]))

    // allow(deep-input): it goes one level down the tree each time, and a tree has at most 12.
    child.move_items_to(edit out)
  }
}

// Returns the items from a position to the end of its leaf, and that leaf's later siblings.
internal fn Node.run_at(self, at: Int) -> ([T], [Node<T>]) {
  proved require 0 <= at < @items().size
  claim result.0.size > 0 and is_part(result.0, @items(), at)
  claim are_leaves_at(result.1, @items(), at + result.0.size)

  match self {
    :leaf(items) => (items[at..], [])
    :branch(branch) => {
      (slot, within) = branch.locate(at)
      children = branch.row.children
      :leaf(items) = children[slot] else return children[slot].run_at(within)
      (items[within..], children[slot + 1..])
    }
  }
}

// Returns a tree of the same shape, of what `convert` makes of each item.
internal fn Node.map<T: Owned + Copy, U: Owned + Copy, E>(
  self,
  convert: fn(T) -> U fails E,
) -> Node<U> fails E {
  claim if succeeds { result.height() == @height() and result.width() == @width() }
  claim if succeeds { result.items().size == @items().size }
  claim if succeeds {
    every limit: Int {
      if @leaves_fit(limit) { result.leaves_fit(limit) }
    }
  }

  claim if succeeds { identical(result.items(), @items().map(convert)) }

  match self {
    :leaf(items) => leaf_of(map_run(items.value, convert))
    :branch(branch) => {
      var row = Row<U>.new(branch.row.height, branch.row.width())
      for slot, child in branch.row.children {
        invariant row.height == branch.row.height and row.children.size == slot
        invariant every i, mapped in row.children {
          mapped.width() == branch.row.children[i].width()
        }

        invariant identical(row.items(), items_of(branch.row.children[..slot]).map(convert))
        invariant every limit: Int {
          if @leaves_fit(limit) { all_leaves_fit(row.children, limit) }
        }

        invariant row.total() == items_of(branch.row.children[..slot]).size

        prefetch_leaves(branch.row.children[slot + 1..])
        row.push(child.map(convert))
      }

      branch_of(row)
    }
  }
}

// Starts to load the first of some leaves into the cache, for a walk that will soon reach them.
// Items may have any size, so the stride is a cache line's worth of middling ones.
internal fn prefetch_leaves<T: Owned + Copy>(nodes: [Node<T>]) {
  :leaf(next) = nodes.get(0) else return
  for line in 0..16 { next.prefetch(line * 16) }
  if nodes.get(1) is :leaf(later) { later.prefetch(0) }
}

simd fn map_run<T, U, E>(run: [T], convert: fn(T) -> U fails E) -> List<U> fails E {
  claim if succeeds { identical(result, run.map(convert)) }

  run.map(convert)
}
