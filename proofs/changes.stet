part of rrb

proof fn reordered<T: Owned + Copy>(edits: [Edit<T>], order: [Int]) {
  require is_permutation(order, range_list(0, edits.size)),
    every index in order { 0 <= index < edits.size }
  claim growth_of(order.map(index => edits[index])) == growth_of(edits)
}

proof fn none_overlap<T: Owned + Copy>(edits: [Edit<T>], order: [Int]) {
  require is_permutation(order, range_list(0, edits.size)),
    every index in order { 0 <= index < edits.size }
  require every j in 0..order.size {
    every i in 0..j { edits[order[i]].end <= edits[order[j]].start }
  }

  claim every j in 0..edits.size {
    every i in 0..j { not edits[i].overlaps(edits[j]) }
  }
}

proof fn grows_by_one<T: Owned + Copy>(edits: [Edit<T>], at: Int) {
  require 0 <= at < edits.size
  claim growth_of(edits[..at + 1])
    == growth_of(edits[..at]) + edits[at].replacement.size - (edits[at].end - edits[at].start)
}

// The edits keep their order in the result.
proof fn ends_rise<T: Owned + Copy>(edits: [Edit<T>], size: Int, fewer: Int, more: Int) {
  require are_in_order(edits, size), 0 <= fewer <= more <= edits.size
  decreases more
  claim end_of(edits, fewer) + growth_of(edits[..fewer])
    <= end_of(edits, more) + growth_of(edits[..more])

  if fewer < more { ends_rise(edits, size, fewer, more - 1) }
}

// An edit's new items, and the kept ones before them, are inside the result.
proof fn lands_in_result<T: Owned + Copy>(edits: [Edit<T>], size: Int, at: Int) {
  require size >= 0, are_in_order(edits, size), 0 <= at <= edits.size

  spec shift = growth_of(edits[..at])
  claim 0 <= end_of(edits, at) + shift <= size + growth_of(edits)
  claim if at < edits.size {
    end_of(edits, at) <= edits[at].start
      and edits[at].start + shift + edits[at].replacement.size
        == edits[at].end + growth_of(edits[..at + 1])
        <= size + growth_of(edits)
  }

  ends_rise(edits, size, 0, at)
  if at < edits.size { ends_rise(edits, size, at + 1, edits.size) }
}

proof fn only_first_shift<T: Owned + Copy>(edits: [Edit<T>], count: Int, at: Int, side: Side) {
  require 0 <= count <= edits.size,
    every i, change in edits { change.shifts_caret(at, side) == (i < count) }
  decreases edits.size
  claim identical(edits.filter(change => change.shifts_caret(at, side)), edits[..count])

  if edits.size > 0 {
    only_first_shift(edits[..edits.size - 1], min(count, edits.size - 1), at, side)
  }
}

proof fn edited_size<T: Owned + Copy>(items: [T], edits: [Edit<T>], count: Int) {
  require are_in_order(edits, items.size), 0 <= count <= edits.size
  decreases count
  claim edited_part(items, edits, count).size == end_of(edits, count) + growth_of(edits[..count])

  if count > 0 { edited_size(items, edits, count - 1) }
}

spec fn is_inverse<T: Owned + Copy>(items: [T], edits: [Edit<T>], inverse: [Edit<T>]) -> Bool {
  are_in_order(edits, items.size)
    and inverse.size == edits.size
    and every at, change in inverse { change.undoes(items, edits, at) }
}

proof fn inverse_is_in_order<T: Owned + Copy>(items: [T], edits: [Edit<T>], inverse: [Edit<T>]) {
  require is_inverse(items, edits, inverse)
  claim are_in_order(inverse, items.size + growth_of(edits))

  prove every at, change in inverse { change.is_within(items.size + growth_of(edits)) } by {
    lands_in_result(edits, items.size, at)
  }
}

proof fn inverse_restores_part<T: Owned + Copy>(
  items: [T],
  edits: [Edit<T>],
  inverse: [Edit<T>],
  edited: [T],
  count: Int,
) {
  require is_inverse(items, edits, inverse), 0 <= count <= edits.size
  require are_in_order(inverse, edited.size), is_part(edited_part(items, edits, count), edited, 0)
  decreases count
  claim growth_of(inverse[..count]) == -growth_of(edits[..count])
  claim identical(edited_part(edited, inverse, count), items[..end_of(edits, count)])

  if count > 0 {
    spec at = count - 1
    inverse_restores_part(items, edits, inverse, edited, at)
    edited_size(items, edits, at)
    prove end_of(inverse, at) == edited_part(items, edits, at).size
  }
}

proof fn inverse_leads_back<T: Owned + Copy>(items: [T], edits: [Edit<T>], inverse: [Edit<T>]) {
  require is_inverse(items, edits, inverse)
  claim with_edits(items, edits).size == items.size + growth_of(edits)
  claim are_in_order(inverse, items.size + growth_of(edits))
    and growth_of(inverse) == -growth_of(edits)
  claim identical(with_edits(with_edits(items, edits), inverse), items)

  edited_size(items, edits, edits.size)
  inverse_is_in_order(items, edits, inverse)
  inverse_restores_part(items, edits, inverse, with_edits(items, edits), edits.size)
}
