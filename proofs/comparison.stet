part of rrb

proof fn edits_are_in_order<T: Owned + Copy + Equal>(
  lists: Lists<T>,
  differences: [Area],
  edits: [Edit<T>],
  count: Int,
) {
  require are_differences(lists, lists.whole(), differences),
    are_edits_for(lists, differences, edits),
    0 <= count <= edits.size
  decreases count
  claim every at in 0..count {
    every earlier in 0..at { edits[earlier].end < edits[at].start }
  }

  if count > 0 { edits_are_in_order(lists, differences, edits, count - 1) }
}

proof fn edits_lead_to_prefix<T: Owned + Copy + Equal>(
  lists: Lists<T>,
  differences: [Area],
  edits: [Edit<T>],
  count: Int,
) {
  require are_differences(lists, lists.whole(), differences),
    are_edits_for(lists, differences, edits),
    0 <= count <= edits.size
  require are_in_order(edits, lists.left.size)
  decreases count

  spec end = if count > 0 { differences[count - 1].right_end() } else { 0 }
  claim end_of(edits, count) + growth_of(edits[..count]) == end
  claim cost_of(edits[..count]) == total_of(differences[..count])
  claim if equal_themselves(lists.right) {
    edited_part(lists.left, edits, count) == lists.right[..end]
  }

  if count > 0 {
    edits_lead_to_prefix(lists, differences, edits, count - 1)
    grows_by_one(edits, count - 1)
  }
}

proof fn edits_lead_to_right<T: Owned + Copy + Equal>(
  lists: Lists<T>,
  differences: [Area],
  edits: [Edit<T>],
) {
  require are_differences(lists, lists.whole(), differences),
    are_edits_for(lists, differences, edits)
  claim are_in_order(edits, lists.left.size)
    and lists.left.size + growth_of(edits) == lists.right.size
  claim are_separate(edits) and cost_of(edits) == total_of(differences)
  claim if equal_themselves(lists.right) { with_edits(lists.left, edits) == lists.right }

  edits_are_in_order(lists, differences, edits, edits.size)
  edits_lead_to_prefix(lists, differences, edits, edits.size)
}

// A single edit has to cover the first item that two neighbors change, and the last.
proof fn one_edit_costs_more<T: Owned + Copy + Equal>(
  lists: Lists<T>,
  differences: [Area],
  pair: [Edit<T>],
  single: Edit<T>,
) {
  require pair.size == 2,
    are_edits_for(lists, differences, pair),
    are_apart(lists, differences[0], differences[1])
  require not can_merge(lists, differences[0], differences[1])
  claim not single.can_replace(lists.left, pair)

  if single.can_replace(lists.left, pair) {
    spec span = span_of(differences[0], differences[1])
    spec (before, after) = (lists.left[..span.left_at], lists.left[span.left_end()..])
    spec edited = before + lists.right[span.right_at..span.right_end()] + after
    prove with_edits(lists.left, pair) == edited
    prove edited
      == lists.left[..single.start] + single.replacement.items() + lists.left[single.end..]

    // So it keeps no more than what matches at the span's two ends, which is too little.
    prove single.start <= span.left_at + lists.common(span, :forward, 0)
      and single.end >= span.left_end() - lists.common(span, :backward, 0)
  }
}

proof fn edits_have_no_scraps<T: Owned + Copy + Equal>(
  lists: Lists<T>,
  differences: [Area],
  edits: [Edit<T>],
) {
  require are_differences(lists, lists.whole(), differences),
    are_edits_for(lists, differences, edits)
  require none_can_merge(lists, differences)
  claim has_no_scraps(lists.left, edits)

  prove every at in 1..edits.size {
    every single: Edit<T> {
      not single.can_replace(lists.left, [edits[at - 1], edits[at]])
    }
  } by {
    one_edit_costs_more(
      lists,
      [differences[at - 1], differences[at]],
      [edits[at - 1], edits[at]],
      single,
    )
  }
}

// Edits that lead to the start of the right list cost at least the fewest for that prefix.
proof fn edits_cost_the_fewest<T: Owned + Copy + Equal>(
  lists: Lists<T>,
  edits: [Edit<T>],
  count: Int,
  area: Area,
) {
  require are_in_order(edits, lists.left.size), 0 <= count <= edits.size
  require area.left_at == area.right_at == 0,
    area.is_in(lists.whole()),
    end_of(edits, count) <= area.left_size

  spec done = edited_part(lists.left, edits, count)

  require done + lists.left[end_of(edits, count)..area.left_size] == lists.right[..area.right_size]
  decreases count

  claim cost_of(edits[..count]) >= lists.fewest(area)

  spec same = area.past(:forward, end_of(edits, count), done.size)
  common_is_kept(lists, same, :forward, same.left_size, same.left_size)
  pieces_add_up(lists, area, end_of(edits, count), done.size)
  if count > 0 {
    spec last = edits[count - 1]
    spec earlier = area.corner(:forward, last.start, done.size - last.replacement.size)
    edits_cost_the_fewest(lists, edits, count - 1, earlier)
    pieces_add_up(
      lists,
      area.corner(:forward, last.end, done.size),
      earlier.left_size,
      earlier.right_size,
    )
  }
}
