part of compare

// The most items that a search from one end can keep, with this many removals and insertions.
spec fn furthest<T: Owned + Copy + Equal>(
  lists: Lists<T>,
  area: Area,
  direction: Direction,
  removed: Int,
  inserted: Int,
) -> Int {
  furthest_up_to(
    lists,
    area,
    direction,
    removed,
    inserted,
    area.past(direction, removed, inserted).shorter(),
  )
}

spec fn furthest_up_to<T: Owned + Copy + Equal>(
  lists: Lists<T>,
  area: Area,
  direction: Direction,
  x: Int,
  y: Int,
  most: Int,
) -> Int {
  decreases max(most, 0)
  claim 0 <= result <= max(most, 0)
    and lists.kept_in(area, direction, x + result, y + result) >= result

  if most <= 0 { return 0 }
  if lists.kept_in(area, direction, x + most, y + most) >= most { return most }
  furthest_up_to(lists, area, direction, x, y, most - 1)
}

// A search can keep any number of items up to the furthest, and no more.
proof fn keeps_up_to_furthest<T: Owned + Copy + Equal>(
  lists: Lists<T>,
  area: Area,
  direction: Direction,
  x: Int,
  y: Int,
  kept: Int,
  most: Int,
) {
  require x >= 0, y >= 0, 0 <= kept <= most
  decreases most
  claim (lists.kept_in(area, direction, x + kept, y + kept) >= kept)
    == (kept <= furthest_up_to(lists, area, direction, x, y, most))

  if kept < most {
    keeps_up_to_furthest(lists, area, direction, x, y, kept, most - 1)
    keeps_one_more(lists, area, direction, x + most, y + most)
  }
}

proof fn can_keep<T: Owned + Copy + Equal>(
  lists: Lists<T>,
  area: Area,
  direction: Direction,
  x: Int,
  y: Int,
  kept: Int,
) {
  spec most = area.past(direction, x, y).shorter()
  claim if x >= 0 and y >= 0 and 0 <= kept <= most {
    (lists.kept_in(area, direction, x + kept, y + kept) >= kept)
      == (kept <= furthest(lists, area, direction, x, y))
  }

  if x >= 0 and y >= 0 and 0 <= kept <= most {
    keeps_up_to_furthest(lists, area, direction, x, y, kept, most)
  }
}

proof fn matches_are_kept<T: Owned + Copy + Equal>(
  lists: Lists<T>,
  area: Area,
  direction: Direction,
  x: Int,
  y: Int,
  count: Int,
  done: Int,
) {
  require x >= 0,
    y >= 0,
    0 <= done <= count,
    lists.is_common(area.past(direction, x, y), direction, count)
  decreases done
  claim lists.kept_in(area, direction, x + done, y + done)
    >= lists.kept_in(area, direction, x, y) + done

  if done > 0 {
    matches_are_kept(lists, area, direction, x, y, count, done - 1)
    corner_step(lists, area, direction, x + done, y + done)
  }
}

// Myers's step: go on from the better of the two cheaper searches, for as long as items match.
proof fn furthest_step<T: Owned + Copy + Equal>(
  lists: Lists<T>,
  area: Area,
  direction: Direction,
  x: Int,
  y: Int,
  known: Int,
  count: Int,
) {
  spec most = area.past(direction, x, y).shorter()
  spec by_removing = if x > 0 { furthest(lists, area, direction, x - 1, y) } else { 0 }
  spec by_inserting = if y > 0 { furthest(lists, area, direction, x, y - 1) } else { 0 }

  require x >= 0, y >= 0, most >= 0, known == min(max(by_removing, by_inserting), most)
  require lists.is_common(area.past(direction, x + known, y + known), direction, count)

  claim furthest(lists, area, direction, x, y) == known + count

  spec kept = known + count
  can_keep(lists, area, direction, x - 1, y, known)
  can_keep(lists, area, direction, x, y - 1, known)
  if known > 0 { corner_step(lists, area, direction, x + known, y + known) }
  matches_are_kept(lists, area, direction, x + known, y + known, count, count)
  can_keep(lists, area, direction, x, y, kept)

  corner_step(lists, area, direction, x + kept + 1, y + kept + 1)
  if x + kept > 0 { corner_step(lists, area, direction, x + kept, y + kept + 1) }
  can_keep(lists, area, direction, x - 1, y, kept + 1)
  can_keep(lists, area, direction, x, y - 1, kept + 1)
  can_keep(lists, area, direction, x, y, kept + 1)
}

// The forward search's share of the cost of keeping this many items.
spec fn half_cost(area: Area, kept: Int) -> Int { area.total() - area.total() / 2 - kept }

// The two searches keep enough between them, if the forward one makes this many removals.
spec fn meet<T: Owned + Copy + Equal>(
  lists: Lists<T>,
  area: Area,
  kept: Int,
  removed: Int,
) -> Bool {
  inserted = half_cost(area, kept) - removed
  rest = area.past(:forward, kept + removed, kept + inserted)
  min(removed, inserted) >= 0
    and rest.shorter() >= 0
    and furthest(lists, area, :forward, removed, inserted)
        + furthest(lists, area, :backward, rest.left_size, rest.right_size)
      >= kept
}

// The fewest removals, below `end`, with which they meet, or else `end`.
spec fn first_meeting<T: Owned + Copy + Equal>(
  lists: Lists<T>,
  area: Area,
  kept: Int,
  end: Int,
) -> Int {
  decreases max(end, 0)
  claim min(end, 0) <= result <= end and (result == end or meet(lists, area, kept, result))
  claim every removed in 0..result { not meet(lists, area, kept, removed) }

  if end <= 0 { return end }
  earlier = first_meeting(lists, area, kept, end - 1)
  if meet(lists, area, kept, earlier) { earlier } else { end }
}

// The area that the forward search has covered by then.
spec fn half_at<T: Owned + Copy + Equal>(
  lists: Lists<T>,
  area: Area,
  kept: Int,
  removed: Int,
) -> Area {
  inserted = half_cost(area, kept) - removed
  ahead = furthest(lists, area, :forward, removed, inserted)
  area.corner(:forward, removed + ahead, inserted + ahead)
}

spec fn first_half<T: Owned + Copy + Equal>(lists: Lists<T>, area: Area) -> Area {
  kept = lists.most_kept(area)
  half_at(lists, area, kept, first_meeting(lists, area, kept, area.left_size + 1))
}

proof fn meeting_halves_the_cost<T: Owned + Copy + Equal>(
  lists: Lists<T>,
  area: Area,
  kept: Int,
  removed: Int,
) {
  require lists.most_kept(area) <= kept, meet(lists, area, kept, removed)

  spec first = half_at(lists, area, kept, removed)
  claim lists.most_kept(area) == kept
    and first.is_in(area)
    and lists.fewest(first) == half_cost(area, kept)
  claim lists.fewest(first) + lists.fewest(area.past(:forward, first.left_size, first.right_size))
    == lists.fewest(area)

  spec inserted = half_cost(area, kept) - removed
  spec ahead = furthest(lists, area, :forward, removed, inserted)
  spec rest = area.past(:forward, kept + removed, kept + inserted)
  pieces_add_up(lists, area, first.left_size, first.right_size)
  can_keep(lists, area, :backward, rest.left_size, rest.right_size, kept - ahead)
}

// Walks back along a cheapest way, from a point on it, to where it has spent half of its cost.
proof fn searches_meet<T: Owned + Copy + Equal>(lists: Lists<T>, area: Area, x: Int, y: Int) {
  spec kept = lists.most_kept(area)
  spec ahead = lists.kept_in(area, :forward, x, y)

  require 0 <= x <= area.left_size,
    0 <= y <= area.right_size,
    x + y - 2 * ahead >= half_cost(area, kept)
  require ahead + lists.kept_in(area, :backward, area.left_size - x, area.right_size - y) >= kept
  decreases x + y

  claim first_meeting(lists, area, kept, area.left_size + 1) <= area.left_size

  spec rest = area.past(:forward, x, y)
  if x + y - 2 * ahead == half_cost(area, kept) {
    can_keep(lists, area, :forward, x - ahead, y - ahead, ahead)
    can_keep(
      lists,
      area,
      :backward,
      rest.left_size - kept + ahead,
      rest.right_size - kept + ahead,
      kept - ahead,
    )
  } else if x > 0 and lists.kept_in(area, :forward, x - 1, y) == ahead {
    if rest.right_size > 0 {
      corner_step(lists, area, :backward, rest.left_size + 1, rest.right_size)
    }

    searches_meet(lists, area, x - 1, y)
  } else if y > 0 and lists.kept_in(area, :forward, x, y - 1) == ahead {
    if rest.left_size > 0 {
      corner_step(lists, area, :backward, rest.left_size, rest.right_size + 1)
    }

    searches_meet(lists, area, x, y - 1)
  } else {
    corner_step(lists, area, :backward, rest.left_size + 1, rest.right_size + 1)
    searches_meet(lists, area, x - 1, y - 1)
  }
}

proof fn no_meeting<T: Owned + Copy + Equal>(lists: Lists<T>, area: Area, kept: Int) {
  require area.shorter() >= 0,
    every removed in 0..area.left_size + 1 { not meet(lists, area, kept, removed) }
  claim lists.most_kept(area) != kept

  searches_meet(lists, area, area.left_size, area.right_size)
}

spec fn joined_areas(before: [Area], after: [Area]) -> [Area] {
  if before.size == 0 or after.size == 0 or before[before.size - 1].left_end() != after[0].left_at {
    return before + after
  }

  last = before[before.size - 1]
  merged = last.corner(
    :forward,
    last.left_size + after[0].left_size,
    last.right_size + after[0].right_size,
  )
  before[..before.size - 1] + [merged] + after[1..]
}

internal proof fn differences_widen<T: Owned + Copy + Equal>(
  lists: Lists<T>,
  outer: Area,
  inner: Area,
  differences: [Area],
) {
  require are_differences(lists, inner, differences),
    lists.start_alike(outer, inner),
    lists.end_alike(outer, inner)
  claim are_differences(lists, outer, differences)
}

proof fn costs_join(before: [Area], after: [Area]) {
  claim total_of(joined_areas(before, after)) == total_of(before) + total_of(after)
}

proof fn differences_join<T: Owned + Copy + Equal>(
  lists: Lists<T>,
  area: Area,
  x: Int,
  y: Int,
  before: [Area],
  after: [Area],
) {
  spec first = area.corner(:forward, x, y)
  spec second = area.past(:forward, x, y)

  require area.is_in(lists.whole()), first.is_in(area)
  require are_differences(lists, first, before), are_differences(lists, second, after)

  claim are_differences(lists, area, joined_areas(before, after))
}
