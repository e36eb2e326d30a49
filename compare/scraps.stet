// Gathers the scraps that a search leaves.
//
// A search keeps an item wherever it first finds a match, even inside a removal or an insertion,
// and so breaks that up. If as many items match at the two outer ends of some neighbors as there
// are between them, those can be kept instead. That makes one difference of two, at the same cost.

part of compare

// Two differences and the items between them.
internal spec fn span_of(first: Area, next: Area) -> Area {
  area_between(first.left_at, first.right_at, next.left_end(), next.right_end())
}

internal spec fn can_merge<T: Owned + Copy + Equal>(
  lists: Lists<T>,
  first: Area,
  next: Area,
) -> Bool {
  span = span_of(first, next)
  lists.common(span, :forward, 0) + lists.common(span, :backward, 0)
    >= next.left_at - first.left_end()
}

internal spec fn none_can_merge<T: Owned + Copy + Equal>(
  lists: Lists<T>,
  differences: [Area],
) -> Bool {
  every at in 1..differences.size { not can_merge(lists, differences[at - 1], differences[at]) }
}

// Returns the same differences, with neighbors merged until no more can be.
internal fn gathered<T: Owned + Copy + Equal>(
  trees: Trees<T>,
  differences: [Ranges],
) -> List<Ranges> {
  spec lists = trees.lists()
  spec given = areas_of(differences)
  proved require are_differences(lists, lists.whole(), given)
  claim are_differences(lists, lists.whole(), areas_of(result))
  claim none_can_merge(lists, areas_of(result)) and total_of(areas_of(result)) == total_of(given)
  claim areas_of(result) == gathered_areas(lists, given)

  var done = List<Ranges>()
  for at, difference in differences {
    invariant are_differences(lists, lists.whole(), areas_of(done) + given[at..])
    invariant none_can_merge(lists, areas_of(done))
    invariant total_of(areas_of(done)) == total_of(given[..at])
    invariant areas_of(done) == gathered_areas(lists, given[..at])

    // What two differences merge into may in turn merge with the one before them.
    var next = difference
    while done.last() is some(last) and merged(trees, last, next) is some(both) {
      invariant are_differences(
        lists,
        lists.whole(),
        areas_of(done) + [next.area()] + given[at + 1..],
      )
      invariant none_can_merge(lists, areas_of(done))
      invariant total_of(areas_of(done)) + next.total() == total_of(given[..at + 1])
      invariant added(lists, areas_of(done), next.area()) == gathered_areas(lists, given[..at + 1])
      decreases done.size

      proof merge_keeps_differences(lists, areas_of(done), next.area(), given[at + 1..])
      done.pop()
      next = both
    }

    done.push(next)
  }

  done
}

// Returns one difference that does the work of two neighbors and has as many items, if there is
// one.
fn merged<T: Owned + Copy + Equal>(trees: Trees<T>, first: Ranges, next: Ranges) -> Ranges? {
  spec lists = trees.lists()
  proved require trees.has(first), trees.has(next), are_apart(lists, first.area(), next.area())
  claim (result is not none) == can_merge(lists, first.area(), next.area())
  claim if result is some(both) {
    both.area() == merged_area(lists, first.area(), next.area())
      and stands_for(lists, both.area(), first.area(), next.area())
  }

  between = next.left_at - first.left_end()
  span = Ranges {
    ..first,
    left_size: next.left_end() - first.left_at,
    right_size: next.right_end() - first.right_at,
  }

  at_start = trees.common(span, :forward)
  at_end = trees.common(span, :backward)
  proof common_is_unique(lists, span.area(), :forward, at_start, 0)
  proof common_is_unique(lists, span.area(), :backward, at_end, 0)
  if at_start + at_end < between { return none }

  before = min(at_start, between)
  span.past(:forward, before, before).past(:backward, between - before, between - before)
}
