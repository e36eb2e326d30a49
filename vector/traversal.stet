part of rrb

// Returns the leaf or the tail that has a position. The finger has to be in this vector's tree.
fn Vector.chunk_at(self, edit finger: Finger<T>, at: Int) -> Chunk<T> {
  proved require identical(finger.items(), @root.items()), 0 <= at <= @items().size
  claim identical(finger.items(), @root.items())
    and is_part(result.items.value, @items(), result.start)
  claim result.start <= at <= result.start + result.items.size
  claim if at < @items().size { at < result.start + result.items.size }

  if at < @root.size() { finger.seek(at) } else { Chunk { items: @tail, start: @root.size() } }
}

// Calls `visit` with each item in order, and stops at the first call that fails.
pub fn Vector.each<T: Owned + Copy, E>(self, visit: fn(T) fails E) fails E {
  var finger = Finger.new(@root), done = 0
  while done < @size() {
    chunk = @chunk_at(edit finger, done)
    for item in chunk.items { visit(item) }
    done = chunk.end()
  }
}

// Combines the items from first to last. Each call of `combine` gets what the one before returned.
pub fn Vector.fold<T: Owned + Copy, A: Owned, E>(
  self,
  take initial: A,
  combine: fn(take A, T) -> A fails E,
) -> A fails E {
  var finger = Finger.new(@root), done = 0, total = initial
  while done < @size() {
    chunk = @chunk_at(edit finger, done)
    for item in chunk.items { total = combine(total, item) }
    done = chunk.end()
  }

  total
}

// Returns a vector of what `convert` makes of each item.
pub fn Vector.map<T: Owned + Copy, U: Owned + Copy, E>(
  self,
  convert: fn(T) -> U fails E,
) -> Vector<U> fails E {
  var builder = Builder<U>.new()
  @each(item => builder.push(convert(item)))
  builder.finish()
}

// Returns a vector of the items that pass a test.
pub fn Vector.filter<T: Owned + Copy, E>(self, keep: fn(T) -> Bool fails E) -> Vector<T> fails E {
  var builder = Builder<T>.new()
  @each(item => if keep(item) { builder.push(item) })
  builder.finish()
}

// Returns the position of the first item that passes a test, and tests none after it.
pub fn Vector.find_where<T: Owned + Copy, E>(self, matches: fn(T) -> Bool fails E) -> Int? fails E {
  var finger = Finger.new(@root), done = 0
  while done < @size() {
    chunk = @chunk_at(edit finger, done)
    if chunk.items.find_where(matches) is some(at) { return done + at }
    done = chunk.end()
  }

  none
}

// Returns the position of the first item that fails a test, or the size if all of them pass. It's a
// binary search, so the items that pass have to come before the rest.
pub fn Vector.partition_point<T: Owned + Copy, E>(self, is_before: fn(T) -> Bool fails E) -> Int
    fails E {
  var low = 0, high = @size()
  while low < high {
    middle = low + (high - low) / 2
    if is_before(@item_at(middle)) { low = middle + 1 } else { high = middle }
  }

  low
}
