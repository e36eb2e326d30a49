part of rrb

// Hands out a vector's items in order, a leaf's at a time. It goes down from the root only once for
// all the leaves of a branch, and allocates nothing.
type Runs<T: Owned + Copy> {
  vector: read Vector<T>,
  done: Size = 0,

  // The leaves that come next in the tree, as far as they're known.
  leaves: [Node<T>] = [],
}
  claim 0 <= @done <= @vector.items().size
  claim @leaves.size == 0
    or (not @vector.is_patched(@done)
      and are_leaves_at(@leaves, @vector.root.items(), @vector.in_tree(@done)))

fn Runs.next(edit self) -> [T]? {
  spec items = (old self).vector.items()
  claim identical(@vector, old @vector) and (result is none) == (old @done == items.size)
  claim if result is some(run) {
    old @done < @done and identical(run, items[old @done..@done])
  } else {
    @done == old @done
  }

  vector = @vector
  if @done == vector.size { return none }
  if vector.is_patched(@done) {
    run = vector.patch[@done - vector.start..]
    @done += run.size
    return run
  }

  (run, leaves) = if @leaves.get(0) is :leaf(next) {
    proof items_around(@leaves, 0)
    (next.value[..], @leaves[1..])
  } else {
    vector.root.run_at(vector.in_tree(@done))
  }

  if @done < vector.start <= @done + run.size {
    count = vector.start - @done
    (@done, @leaves) = (vector.start, [])
    return run[..count]
  }

  prefetch_leaves(leaves)
  (@done, @leaves) = (@done + run.size, leaves)
  run
}

// Calls `visit` with each item in order, and stops at the first call that fails.
pub fn Vector.each<T: Owned + Copy, E>(self, visit: fn(T) fails E) fails E {
  var runs = Runs { vector: self }
  while runs.next() is some(run) {
    for item in run { visit(item) }
  }
}

// Combines the items from first to last. Each call of `combine` gets what the one before returned.
pub simd fn Vector.fold<T: Owned + Copy, A: Owned, E>(
  self,
  take initial: A,
  combine: fn(take A, T) -> A fails E,
) -> A fails E {
  // `totals` is what each call returned.
  claim if succeeds {
    any totals: List<A> {
      totals.size == @items().size
        and identical(result, total_after(totals.size, initial, totals))
        and every at, item in @items() {
          identical(totals[at], combine(total_after(at, initial, totals), item))
        }
    }
  }

  spec var totals: List<A> = []
  var runs = Runs { vector: self }, total = initial
  while runs.next() is some(run) {
    invariant identical(runs.vector, self) and totals.size == runs.done
    invariant identical(total, total_after(totals.size, old initial, totals))
    invariant every at, next in totals {
      identical(next, combine(total_after(at, old initial, totals), @items()[at]))
    }

    for done, item in run {
      invariant totals.size == runs.done - run.size + done
      invariant identical(total, total_after(totals.size, old initial, totals))
      invariant every at, next in totals {
        identical(next, combine(total_after(at, old initial, totals), @items()[at]))
      }

      total = combine(total, item)
      spec totals += [total]
    }
  }

  total
}

// The total after some calls, given what each of them returned.
spec fn total_after<A: Owned>(calls: Int, initial: A, totals: [A]) -> A {
  if 0 < calls <= totals.size { totals[calls - 1] } else { initial }
}

// Returns a vector of what `convert` makes of each item.
pub fn Vector.map<T: Owned + Copy, U: Owned + Copy, E>(
  self,
  convert: fn(T) -> U fails E,
) -> Vector<U> fails E {
  claim if succeeds { identical(result.items(), @items().map(convert)) }
  claim if succeeds { result.fits_as_source(self) }

  vector_of(@into_tree().map(convert))
}

// Returns a vector of the items that pass a test.
pub fn Vector.filter<T: Owned + Copy, E>(self, keep: fn(T) -> Bool fails E) -> Vector<T> fails E {
  claim if succeeds { identical(result.items(), @items().filter(keep)) }
  claim if succeeds { result.fits(result.items().size) }

  var runs = Runs { vector: self }, builder = Builder<T>.new()
  while runs.next() is some(run) {
    invariant identical(builder.items(), @items()[..runs.done].filter(keep))

    spec start = runs.done - run.size
    for at, item in run {
      invariant identical(builder.items(), @items()[..start + at].filter(keep))

      if keep(item) { builder.push(item) }
    }
  }

  builder.finish()
}

// Returns the position of the first item that passes a test, and tests none after it.
pub fn Vector.find_where<T: Owned + Copy, E>(self, matches: fn(T) -> Bool fails E) -> Int? fails E {
  claim if succeeds { result == @items().find_where(matches) }

  var runs = Runs { vector: self }
  while runs.next() is some(run) {
    invariant every item in @items()[..runs.done] { not matches(item) }

    if find_in_run(run, matches) is some(at) { return runs.done - run.size + at }
  }

  none
}

simd fn find_in_run<T, E>(run: [T], matches: fn(T) -> Bool fails E) -> Size? fails E {
  claim if succeeds { result == run.find_where(matches) }

  for at, item in run {
    if matches(item) { return at }
  }

  none
}

// Returns the position of the first item that fails a test, or the size if all of them pass. It's a
// binary search, so the items that pass have to come before the rest.
pub fn Vector.partition_point<T: Owned + Copy, E>(self, is_before: fn(T) -> Bool fails E) -> Int
    fails E {
  claim if succeeds { 0 <= result <= @items().size }
  claim if succeeds and @items().is_partitioned(is_before) {
    every at, item in @items() { is_before(item) == (at < result) }
  }

  var low = 0, high = @size()
  while low < high {
    invariant 0 <= low <= high <= @items().size
    invariant if @items().is_partitioned(is_before) {
      every at, item in @items() { low <= at < high or is_before(item) == (at < low) }
    }

    middle = low + (high - low) / 2
    if is_before(@item_at(middle)) { low = middle + 1 } else { high = middle }
  }

  low
}
