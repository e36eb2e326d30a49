part of compare

// The longest common subsequence can be worked out from the start too.
proof fn kept_from_start<T: Owned + Copy + Equal>(lists: Lists<T>, area: Area) {
  require area.shorter() > 0
  decreases area.total()
  claim lists.most_kept(area) == max(
    lists.most_kept(area.past(:forward, 1, 1)) + Int(lists.match_past(area, :forward, 0, 0)),
    max(lists.most_kept(area.past(:forward, 1, 0)), lists.most_kept(area.past(:forward, 0, 1))),
  )

  if area.left_size > 1 { kept_from_start(lists, area.past(:backward, 1, 0)) }
  if area.right_size > 1 { kept_from_start(lists, area.past(:backward, 0, 1)) }
  if area.shorter() > 1 { kept_from_start(lists, area.past(:backward, 1, 1)) }
}

internal spec fn Lists.kept_in(self, area: Area, direction: Direction, x: Int, y: Int) -> Int {
  @most_kept(area.corner(direction, x, y))
}

proof fn corner_step<T: Owned + Copy + Equal>(
  lists: Lists<T>,
  area: Area,
  direction: Direction,
  x: Int,
  y: Int,
) {
  require x > 0, y > 0
  claim lists.kept_in(area, direction, x, y) == max(
    lists.kept_in(area, direction, x - 1, y - 1)
      + Int(lists.match_past(area, direction, x - 1, y - 1)),
    max(lists.kept_in(area, direction, x - 1, y), lists.kept_in(area, direction, x, y - 1)),
  )

  if direction is :backward { kept_from_start(lists, area.corner(:backward, x, y)) }
}

// One more item of each range lets at most one more be kept.
proof fn keeps_one_more<T: Owned + Copy + Equal>(
  lists: Lists<T>,
  area: Area,
  direction: Direction,
  x: Int,
  y: Int,
) {
  require x >= 0, y >= 0
  decreases x + y
  claim lists.kept_in(area, direction, x, y) <= lists.kept_in(area, direction, x - 1, y - 1) + 1

  if x > 0 and y > 0 {
    corner_step(lists, area, direction, x, y)
    keeps_one_more(lists, area, direction, x - 1, y)
    keeps_one_more(lists, area, direction, x, y - 1)
    if x > 1 and y > 1 { corner_step(lists, area, direction, x - 1, y - 1) }
  }
}

// What two pieces of an area keep, the whole can keep.
internal proof fn pieces_add_up<T: Owned + Copy + Equal>(
  lists: Lists<T>,
  area: Area,
  x: Int,
  y: Int,
) {
  require 0 <= x <= area.left_size, 0 <= y <= area.right_size
  decreases area.total()
  claim lists.kept_in(area, :forward, x, y) + lists.most_kept(area.past(:forward, x, y))
    <= lists.most_kept(area)

  if x < area.left_size { pieces_add_up(lists, area.past(:backward, 1, 0), x, y) }
  if y < area.right_size { pieces_add_up(lists, area.past(:backward, 0, 1), x, y) }
  if x < area.left_size and y < area.right_size {
    pieces_add_up(lists, area.past(:backward, 1, 1), x, y)
  }
}

proof fn common_is_unique<T: Owned + Copy + Equal>(
  lists: Lists<T>,
  area: Area,
  direction: Direction,
  count: Int,
  done: Int,
) {
  require lists.is_common(area, direction, count), 0 <= done <= count
  decreases count - done
  claim lists.common(area, direction, done) == count

  if done < count { common_is_unique(lists, area, direction, count, done + 1) }
}

// It never costs anything to keep the items that match at an end.
internal proof fn common_is_kept<T: Owned + Copy + Equal>(
  lists: Lists<T>,
  area: Area,
  direction: Direction,
  count: Int,
  done: Int,
) {
  require lists.is_common(area, direction, count), 0 <= done <= count
  decreases done
  claim lists.most_kept(area) == done + lists.most_kept(area.past(direction, done, done))

  if done > 0 {
    spec opposite: Direction = if direction is :forward { :backward } else { :forward }
    common_is_kept(lists, area, direction, count, done - 1)
    corner_step(lists, area, opposite, area.left_size - done + 1, area.right_size - done + 1)
    keeps_one_more(lists, area, opposite, area.left_size - done + 1, area.right_size - done + 1)
  }
}

// Ranges that differ at both ends need two changes, so both halves of a search are cheaper.
proof fn ends_cost_two<T: Owned + Copy + Equal>(lists: Lists<T>, area: Area) {
  claim if area.shorter() > 0
      and not lists.match_past(area, :forward, 0, 0)
      and not lists.match_past(area, :backward, 0, 0) {
    lists.fewest(area) >= 2
  }

  if area.past(:backward, 1, 0).shorter() > 0 { kept_from_start(lists, area.past(:backward, 1, 0)) }
  if area.past(:backward, 0, 1).shorter() > 0 { kept_from_start(lists, area.past(:backward, 0, 1)) }
}
