part of rrb

// Returns the leaf or the patch that has a position, or none if it's in a leaf that the patch cuts
// into. The finger has to be in this vector's tree.
fn Vector.chunk_at(self, edit finger: Finger<T>, at: Int) -> Chunk<T>? {
  proved require finger.is_in(@root.items()), 0 <= at < @items().size
  claim finger.is_in(@root.items()) and finger.stays_with(old finger, @in_tree(at))
  claim result is not none or @has_changes()
  claim if result is some(chunk) {
    is_part(chunk.items.value, @items(), chunk.start)
      and chunk.start <= at < chunk.start + chunk.items.size
  }

  if @is_patched(at) { return Chunk { items: @patch, start: @start } }

  leaf = finger.seek(@root, @in_tree(at))
  if @has_changes() and leaf.start < @end and @start < leaf.end() { return none }
  Chunk { start: leaf.start + at - @in_tree(at), items: leaf.items }
}

// Calls `visit` with the items in order, a leaf's at a time, for as long as it returns true.
fn Vector.each_run<T: Owned + Copy, E>(self, visit: fn([T]) -> Bool fails E) fails E {
  _ = @root.all_runs(0, @start, visit)
    and visit(@patch.value)
    and @root.all_runs(@end, @root.size(), visit)
}

// Calls `visit` with each item in order, and stops at the first call that fails.
pub fn Vector.each<T: Owned + Copy, E>(self, visit: fn(T) fails E) fails E {
  @each_run(run => {
    for item in run { visit(item) }
    true
  })
}

// Combines the items from first to last. Each call of `combine` gets what the one before returned.
pub fn Vector.fold<T: Owned + Copy, A: Owned, E>(
  self,
  take initial: A,
  combine: fn(take A, T) -> A fails E,
) -> A fails E {
  var total: A? = some(initial)
  @each_run(run => {
    total = some(fold_run(run, total.take() else panic("each run leaves a total"), combine))
    true
  })

  total else panic("each run leaves a total")
}

simd fn fold_run<T, A: Owned, E>(
  run: [T],
  take initial: A,
  combine: fn(take A, T) -> A fails E,
) -> A fails E {
  var total = initial
  for item in run { total = combine(total, item) }
  total
}

// Returns a vector of what `convert` makes of each item.
pub fn Vector.map<T: Owned + Copy, U: Owned + Copy, E>(
  self,
  convert: fn(T) -> U fails E,
) -> Vector<U> fails E {
  vector_of(@into_tree().map(convert))
}

// Returns a vector of the items that pass a test.
pub fn Vector.filter<T: Owned + Copy, E>(self, keep: fn(T) -> Bool fails E) -> Vector<T> fails E {
  var builder = Builder<T>.new()
  @each(item => if keep(item) { builder.push(item) })
  builder.finish()
}

// Returns the position of the first item that passes a test, and tests none after it.
pub fn Vector.find_where<T: Owned + Copy, E>(self, matches: fn(T) -> Bool fails E) -> Int? fails E {
  var skipped = 0
  @each_run(run => {
    found = find_in_run(run, matches)
    skipped += found else run.size
    found is none
  })

  if skipped < @size { skipped } else { none }
}

simd fn find_in_run<T, E>(run: [T], matches: fn(T) -> Bool fails E) -> Int? fails E {
  for at, item in run {
    if matches(item) { return at }
  }

  none
}

// Returns the position of the first item that fails a test, or the size if all of them pass. It's a
// binary search, so the items that pass have to come before the rest.
pub fn Vector.partition_point<T: Owned + Copy, E>(self, is_before: fn(T) -> Bool fails E) -> Int
    fails E {
  var low = 0, high = @size()
  while low < high {
    middle = low + (high - low) / 2
    if is_before(@item_at(middle)) { low = middle + 1 } else { high = middle }
  }

  low
}
