part of compare

// What gathering gives. It's defined on plain lists, which is the proof that a tree's shape has no
// say.
internal spec fn gathered_areas<T: Owned + Copy + Equal>(
  lists: Lists<T>,
  differences: [Area],
) -> [Area] {
  last = differences.last() else return []
  added(lists, gathered_areas(lists, differences[..differences.size - 1]), last)
}

spec fn added<T: Owned + Copy + Equal>(lists: Lists<T>, done: [Area], next: Area) -> [Area] {
  decreases done.size

  if done.size == 0 or not can_merge(lists, done[done.size - 1], next) { return done + [next] }
  added(lists, done[..done.size - 1], merged_area(lists, done[done.size - 1], next))
}

spec fn merged_area<T: Owned + Copy + Equal>(lists: Lists<T>, first: Area, next: Area) -> Area {
  span = span_of(first, next)
  between = next.left_at - first.left_end()
  before = min(lists.common(span, :forward, 0), between)
  span.past(:forward, before, before).past(:backward, between - before, between - before)
}

// One difference has as many items as two, and the rest of their span matches.
spec fn stands_for<T: Owned + Copy + Equal>(
  lists: Lists<T>,
  both: Area,
  first: Area,
  next: Area,
) -> Bool {
  span = span_of(first, next)
  both.is_in(span)
    and lists.start_alike(span, both)
    and lists.end_alike(span, both)
    and both.total() == first.total() + next.total()
}

proof fn merge_keeps_differences<T: Owned + Copy + Equal>(
  lists: Lists<T>,
  done: [Area],
  next: Area,
  rest: [Area],
) {
  require done.size > 0, are_differences(lists, lists.whole(), done + [next] + rest)

  spec both = merged_area(lists, done[done.size - 1], next)

  require stands_for(lists, both, done[done.size - 1], next)

  claim are_differences(lists, lists.whole(), done[..done.size - 1] + [both] + rest)
}
