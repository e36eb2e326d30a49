// Finds the fewest removals and insertions that turn one range into another.
//
// This is Myers's algorithm in linear space. It searches from both ends until they meet, which
// splits the cost in half, and then solves each half. It learns of the items only by
// `Trees.common`, so its answer can't depend on a tree's shape.

part of compare

internal spec fn areas_of(differences: [Ranges]) -> [Area] {
  differences.map(difference => difference.area())
}

internal spec fn total_of(differences: [Area]) -> Int {
  differences.sum(difference => difference.total())
}

// There are items between two differences, and they match.
internal spec fn are_apart<T: Owned + Copy + Equal>(
  lists: Lists<T>,
  first: Area,
  next: Area,
) -> Bool {
  first.left_end() < next.left_at
    and lists.are_same(
      area_between(first.left_end(), first.right_end(), next.left_at, next.right_at)
    )
}

// The differences are in order, none is empty, no two touch, and all of the area's other items
// match.
internal spec fn are_differences<T: Owned + Copy + Equal>(
  lists: Lists<T>,
  area: Area,
  differences: [Area],
) -> Bool {
  if differences.size == 0 { return lists.are_same(area) }
  lists.start_alike(area, differences[0])
    and lists.end_alike(area, differences[differences.size - 1])
    and every difference in differences { difference.is_in(area) and difference.total() > 0 }
    and every at in 1..differences.size { are_apart(lists, differences[at - 1], differences[at]) }
}

// Which of the cheapest answers the search gives. It's defined on plain lists, which is the proof
// that a tree's shape has no say.
internal spec fn chosen<T: Owned + Copy + Equal>(lists: Lists<T>, area: Area, cost: Int) -> [Area] {
  decreases max(cost, 0)

  rest = lists.trimmed(area)
  if rest.total() == 0 { return [] }
  if rest.shorter() == 0 or cost < 2 { return [rest] }

  first = first_half(lists, rest)
  second = rest.past(:forward, first.left_size, first.right_size)
  joined_areas(chosen(lists, first, cost - cost / 2), chosen(lists, second, cost / 2))
}

spec fn is_answer<T: Owned + Copy + Equal>(
  lists: Lists<T>,
  area: Area,
  differences: [Area],
) -> Bool {
  are_differences(lists, area, differences)
    and total_of(differences) == lists.fewest(area)
    and differences == chosen(lists, area, lists.fewest(area))
}

// Returns the differences between two ranges, in order, or none if they'd have more than `limit`
// items in all.
internal fn find_differences<T: Owned + Copy + Equal>(
  trees: Trees<T>,
  ranges: Ranges,
  limit: Int,
) -> List<Ranges>? {
  proved require trees.has(ranges), limit >= 0
  claim (result is none) == (trees.lists().fewest(ranges.area()) > limit)
  claim if result is some(differences) {
    is_answer(trees.lists(), ranges.area(), areas_of(differences))
  }

  // A search that can afford little more than the difference in size has few choices. So this
  // starts with a low limit, or a long paste would take the square of its size.
  var extra = 2
  loop {
    invariant 2 <= extra <= 1 << 52
    decreases (1 << 52) - extra

    budget = min((ranges.left_size - ranges.right_size).abs() + extra, limit)
    found = differences_within(trees, ranges, budget)
    if found is not none or budget == limit { return found }
    extra *= 4
  }
}

fn differences_within<T: Owned + Copy + Equal>(
  trees: Trees<T>,
  ranges: Ranges,
  limit: Int,
) -> List<Ranges>? {
  proved require trees.has(ranges), limit >= 0
  decreases limit
  claim terminates
  claim (result is none) == (trees.lists().fewest(ranges.area()) > limit)
  claim if result is some(differences) {
    is_answer(trees.lists(), ranges.area(), areas_of(differences))
  }

  rest = trees.trimmed(ranges)
  if rest.total() == 0 { return [] }
  if rest.shorter() == 0 {
    return if rest.total() <= limit { [rest] } else { none }
  }

  middle = try middle_of(trees, rest, min(limit, rest.total()))
  first = Ranges { ..rest, left_size: middle.left, right_size: middle.right }
  second = rest.past(:forward, middle.left, middle.right)

  // allow(deep-input): each level halves the cost, which starts at no more than 2^49.
  before = try differences_within(trees, first, middle.cost - middle.cost / 2)
  after = try differences_within(trees, second, middle.cost / 2)
  proof costs_join(areas_of(before), areas_of(after))
  proof differences_join(
    trees.lists(),
    rest.area(),
    middle.left,
    middle.right,
    areas_of(before),
    areas_of(after),
  )
  proof differences_widen(
    trees.lists(),
    ranges.area(),
    rest.area(),
    joined_areas(areas_of(before), areas_of(after)),
  )
  joined(before, after)
}

// Joins two lists of differences, and merges the two at the seam if they touch.
fn joined(before: [Ranges], after: [Ranges]) -> List<Ranges> {
  proved require every difference in areas_of(before) + areas_of(after) {
    max(difference.left_size, difference.right_size) <= max_items
  }

  claim areas_of(result) == joined_areas(areas_of(before), areas_of(after))

  if before.last() is some(last)
      and after.first() is some(next)
      and last.left_end() == next.left_at {
    merged = Ranges {
      ..last,
      left_size: last.left_size + next.left_size,
      right_size: last.right_size + next.right_size,
    }

    return before[..before.size - 1] + [merged] + after[1..]
  }

  before + after
}

// The cheapest way through two ranges has spent half of its cost after this many items of each.
data Middle { left: Int, right: Int, cost: Int }

fn middle_of<T: Owned + Copy + Equal>(trees: Trees<T>, ranges: Ranges, limit: Int) -> Middle? {
  proved require trees.has(ranges), 0 <= limit <= ranges.area().total()
  spec lists = trees.lists()
  spec area = ranges.area()
  claim (result is none) == (lists.fewest(area) > limit)
  claim if result is some(middle) {
    first = area.corner(:forward, middle.left, middle.right)
    first == first_half(lists, area)
      and first.is_in(area)
      and middle.cost == lists.fewest(area)
      and lists.fewest(first) == middle.cost - middle.cost / 2
      and lists.fewest(area.past(:forward, middle.left, middle.right)) == middle.cost / 2
  }

  least_kept = (ranges.total() - limit + 1) / 2
  if least_kept > ranges.shorter() { return none }

  var forward = Frontier { direction: :forward, least_kept }
  var backward = Frontier { direction: :backward, least_kept }
  for kept in reverse least_kept..ranges.shorter() + 1 {
    invariant lists.most_kept(area) < kept
    invariant forward.is_of(lists, area, :forward, least_kept)
      and forward.cost <= half_cost(area, kept)
    invariant backward.is_of(lists, area, :backward, least_kept)
      and backward.cost <= area.total() / 2 - kept

    (removals, insertions) = (ranges.left_size - kept, ranges.right_size - kept)
    cost = removals + insertions
    half = cost - cost / 2
    prove half == half_cost(area, kept)
    while forward.cost < half {
      invariant forward.is_of(lists, area, :forward, least_kept) and forward.cost <= half

      forward.advance(trees, ranges)
    }

    while backward.cost < cost - half {
      invariant backward.is_of(lists, area, :backward, least_kept) and backward.cost <= cost - half

      backward.advance(trees, ranges)
    }

    for removed in max(half - insertions, 0)..min(half, removals) + 1 {
      invariant every fewer in 0..removed { not meet(lists, area, kept, fewer) }

      ahead = forward.kept[removed]
      prove ahead == furthest(lists, area, :forward, removed, half - removed)
      prove backward.kept[removals - removed]
        == furthest(lists, area, :backward, removals - removed, insertions - (half - removed))
      if ahead + backward.kept[removals - removed] >= kept {
        proof meeting_halves_the_cost(lists, area, kept, removed)
        prove first_meeting(lists, area, kept, area.left_size + 1) == removed
        return Middle { left: removed + ahead, right: half - removed + ahead, cost }
      }
    }

    proof no_meeting(lists, area, kept)
  }

  none
}

// How far a search from one end can get for a cost, which is its removals plus its insertions.
type Frontier {
  direction: Direction,
  cost: Int = -1,

  // The most items that it can keep on the way, for each number of removals.
  kept: List<Int> = [],

  // It leaves out the ways that remove or insert too many items to keep this many.
  least_kept: Int,
}

spec fn Frontier.is_of<T: Owned + Copy + Equal>(
  self,
  lists: Lists<T>,
  area: Area,
  direction: Direction,
  least_kept: Int,
) -> Bool {
  @direction == direction
    and @least_kept == least_kept
    and 0 <= least_kept <= area.shorter()
    and @cost >= -1
    and @kept.size == min(@cost, area.left_size - least_kept) + 1
    and every removed, kept in @kept {
      if @cost - removed <= area.right_size - least_kept {
        kept == furthest(lists, area, direction, removed, @cost - removed)
      }
    }
}

// Allows one more removal or insertion.
fn Frontier.advance<T: Owned + Copy + Equal>(edit self, trees: Trees<T>, ranges: Ranges) {
  spec lists = trees.lists()
  spec area = ranges.area()
  proved require trees.has(ranges),
    @is_of(lists, area, @direction, @least_kept),
    @cost < area.total() - 2 * @least_kept
  claim @is_of(lists, area, old @direction, old @least_kept) and @cost == old @cost + 1

  @cost += 1
  if @cost <= ranges.left_size - @least_kept { @kept.push(0) }
  for removed in reverse max(@cost - (ranges.right_size - @least_kept), 0)..@kept.size {
    invariant @kept.size == min(@cost, area.left_size - @least_kept) + 1
    invariant every at, kept in @kept {
      kept
        == if at >= removed {
          furthest(lists, area, @direction, at, @cost - at)
        } else if at < @cost {
          (old @kept)[at]
        } else {
          0
        }
    }

    rest = ranges.past(@direction, removed, @cost - removed)
    known = min(max(@kept[removed], @kept[max(removed - 1, 0)]), rest.shorter())
    more = trees.common(rest.past(@direction, known, known), @direction)
    proof furthest_step(lists, area, @direction, removed, @cost - removed, known, more)
    @kept[removed] = known + more
  }
}
