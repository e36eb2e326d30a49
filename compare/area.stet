// Says what comparing two plain lists means. Only claims use this.

part of compare

internal spec data Lists<T: Owned + Copy + Equal> { left: [T], right: [T] }

// A range of each list. It's the twin of `Ranges` that a proof can build without limits on its
// numbers.
internal spec data Area { left_at: Int, left_size: Int, right_at: Int, right_size: Int }

internal spec fn Area.left_end(self) -> Int { @left_at + @left_size }
internal spec fn Area.right_end(self) -> Int { @right_at + @right_size }
internal spec fn Area.total(self) -> Int { @left_size + @right_size }
internal spec fn Area.shorter(self) -> Int { min(@left_size, @right_size) }

// The first few items of each range, going from one end.
internal spec fn Area.corner(self, direction: Direction, left: Int, right: Int) -> Area {
  Area {
    left_at: if direction is :forward { @left_at } else { @left_end() - left },
    left_size: left,
    right_at: if direction is :forward { @right_at } else { @right_end() - right },
    right_size: right,
  }
}

// The items other than those.
internal spec fn Area.past(self, direction: Direction, left: Int, right: Int) -> Area {
  Area {
    left_at: if direction is :forward { @left_at + left } else { @left_at },
    left_size: @left_size - left,
    right_at: if direction is :forward { @right_at + right } else { @right_at },
    right_size: @right_size - right,
  }
}

internal spec fn Lists.whole(self) -> Area {
  Area { left_at: 0, left_size: @left.size, right_at: 0, right_size: @right.size }
}

internal spec fn Area.is_in(self, outer: Area) -> Bool {
  outer.left_at <= @left_at <= @left_end() <= outer.left_end()
    and outer.right_at <= @right_at <= @right_end() <= outer.right_end()
}

internal spec fn Lists.match_at(self, left_at: Int, right_at: Int) -> Bool {
  0 <= left_at < @left.size and 0 <= right_at < @right.size and @left[left_at] == @right[right_at]
}

// The next two items match, after passing some of each range.
internal spec fn Lists.match_past(
  self,
  area: Area,
  direction: Direction,
  left: Int,
  right: Int,
) -> Bool {
  if direction is :forward {
    @match_at(area.left_at + left, area.right_at + right)
  } else {
    @match_at(area.left_end() - 1 - left, area.right_end() - 1 - right)
  }
}

// The length of the longest common subsequence.
internal spec fn Lists.most_kept(self, area: Area) -> Int {
  decreases max(area.total(), 0)
  claim 0 <= result <= max(area.shorter(), 0)

  if area.shorter() <= 0 { return 0 }
  both = @most_kept(area.past(:backward, 1, 1)) + Int(@match_past(area, :backward, 0, 0))
  max(both, max(@most_kept(area.past(:backward, 1, 0)), @most_kept(area.past(:backward, 0, 1))))
}

// The fewest removals and insertions that turn the left range into the right.
internal spec fn Lists.fewest(self, area: Area) -> Int { area.total() - 2 * @most_kept(area) }

// Exactly this many items match, going from one end.
internal spec fn Lists.is_common(self, area: Area, direction: Direction, count: Int) -> Bool {
  0 <= count <= area.shorter()
    and @are_same(area.corner(direction, count, count))
    and (count == area.shorter() or not @match_past(area, direction, count, count))
}

// The two ranges have equal items.
internal spec fn Lists.are_same(self, area: Area) -> Bool {
  area.is_in(@whole())
    and area.left_size == area.right_size
    and @left[area.left_at..area.left_end()] == @right[area.right_at..area.right_end()]
}

// How many items match, going from one end, given that the first `done` do.
internal spec fn Lists.common(self, area: Area, direction: Direction, done: Int) -> Int {
  decreases max(area.shorter() - done, 0)
  claim result >= done
  claim result >= area.shorter() or not @match_past(area, direction, result, result)

  if done >= area.shorter() or not @match_past(area, direction, done, done) { return done }
  @common(area, direction, done + 1)
}

// What's left without the longest common start, and then the longest common end.
internal spec fn Lists.trimmed(self, area: Area) -> Area {
  at_start = @common(area, :forward, 0)
  rest = area.past(:forward, at_start, at_start)
  at_end = @common(rest, :backward, 0)
  rest.past(:backward, at_end, at_end)
}

spec fn area_between(left_at: Int, right_at: Int, left_end: Int, right_end: Int) -> Area {
  Area { left_at, left_size: left_end - left_at, right_at, right_size: right_end - right_at }
}

internal spec fn Lists.start_alike(self, outer: Area, inner: Area) -> Bool {
  @are_same(area_between(outer.left_at, outer.right_at, inner.left_at, inner.right_at))
}

internal spec fn Lists.end_alike(self, outer: Area, inner: Area) -> Bool {
  @are_same(area_between(inner.left_end(), inner.right_end(), outer.left_end(), outer.right_end()))
}
