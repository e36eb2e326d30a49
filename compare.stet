// Finds whether two trees differ, and where. vector/comparison.stet makes a change set of that.
//
// A difference is one stretch that differs: a range of the left tree's items, and the range of the
// right's that replaces it. The code holds one as `Ranges`, and a claim as an `Area`. Those two
// types also stand for any other pair of ranges, such as the one that's being searched.
//
// A comparison goes through the files in compare/ in this order:
// - matching.stet counts the items that match at an end, and is the only one that reads the trees.
// - search.stet finds the differences that remove and insert the fewest items.
// - scraps.stet merges the scraps, which are neighboring differences that could be one.
//
// area.stet says what all that means for plain lists, and only claims use it.

part compare/area, compare/matching, compare/scraps, compare/search
part proofs/area, proofs/scraps, proofs/search

import ./node { Node, items_around, items_of, max_items }

internal type Direction = forward | backward

// A range of the left tree's items and one of the right's.
internal data Ranges { left_at: Size, left_size: Size, right_at: Size, right_size: Size }

internal spec fn Ranges.area(self) -> Area {
  Area { left_at: @left_at, left_size: @left_size, right_at: @right_at, right_size: @right_size }
}

internal fn Ranges.left_end(self) -> Int { @left_at + @left_size }
internal fn Ranges.right_end(self) -> Int { @right_at + @right_size }
internal fn Ranges.total(self) -> Int { @left_size + @right_size }
internal fn Ranges.shorter(self) -> Int { min(@left_size, @right_size) }

// What's left after passing some items of each range.
internal fn Ranges.past(self, direction: Direction, left: Int, right: Int) -> Ranges {
  proved require 0 <= left <= @left_size, 0 <= right <= @right_size
  proved require @left_end() <= max_items, @right_end() <= max_items

  Ranges {
    left_at: if direction is :forward { @left_at + left } else { @left_at },
    left_size: @left_size - left,
    right_at: if direction is :forward { @right_at + right } else { @right_at },
    right_size: @right_size - right,
  }
}

internal data Trees<T: Owned + Copy + Equal> { left: Node<T>, right: Node<T> }

internal spec fn Trees.lists(self) -> Lists<T> {
  Lists { left: @left.items(), right: @right.items() }
}

internal spec fn Trees.has(self, ranges: Ranges) -> Bool {
  ranges.area().is_in(@lists().whole()) and @left.size() <= max_items and @right.size() <= max_items
}
