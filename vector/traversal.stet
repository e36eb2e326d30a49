part of rrb

// Returns the leaf or the patch that has a position, or none if it's in a leaf that the patch cuts
// into. The finger has to be in this vector's tree.
fn Vector.chunk_at(self, edit finger: Finger<T>, at: Int) -> Chunk<T>? {
  if @is_patched(at) { return Chunk { items: @patch, start: @start } }

  leaf = finger.seek(@root, @in_tree(at))
  if @has_changes() and leaf.start < @end and @start < leaf.end() { return none }
  Chunk { start: leaf.start + at - @in_tree(at), items: leaf.items }
}

// Calls `visit` with each item in order, and stops at the first call that fails.
pub fn Vector.each<T: Owned + Copy, E>(self, visit: fn(T) fails E) fails E {
  root = @into_tree()
  var finger = Finger<T>.new(), done = 0
  while done < @size() {
    chunk = finger.seek(root, done)
    for item in chunk.items { visit(item) }
    done = chunk.end()
  }
}

// Combines the items from first to last. Each call of `combine` gets what the one before returned.
pub fn Vector.fold<T: Owned + Copy, A: Owned, E>(
  self,
  take initial: A,
  combine: fn(take A, T) -> A fails E,
) -> A fails E {
  root = @into_tree()
  var finger = Finger<T>.new(), done = 0, total = initial
  while done < @size() {
    chunk = finger.seek(root, done)
    for item in chunk.items { total = combine(total, item) }
    done = chunk.end()
  }

  total
}

// Returns a vector of what `convert` makes of each item.
pub fn Vector.map<T: Owned + Copy, U: Owned + Copy, E>(
  self,
  convert: fn(T) -> U fails E,
) -> Vector<U> fails E {
  var builder = Builder<U>.new()
  @each(item => builder.push(convert(item)))
  builder.finish()
}

// Returns a vector of the items that pass a test.
pub fn Vector.filter<T: Owned + Copy, E>(self, keep: fn(T) -> Bool fails E) -> Vector<T> fails E {
  var builder = Builder<T>.new()
  @each(item => if keep(item) { builder.push(item) })
  builder.finish()
}

// Returns the position of the first item that passes a test, and tests none after it.
pub fn Vector.find_where<T: Owned + Copy, E>(self, matches: fn(T) -> Bool fails E) -> Int? fails E {
  root = @into_tree()
  var finger = Finger<T>.new(), done = 0
  while done < @size() {
    chunk = finger.seek(root, done)
    if chunk.items.find_where(matches) is some(at) { return done + at }
    done = chunk.end()
  }

  none
}

// Returns the position of the first item that fails a test, or the size if all of them pass. It's a
// binary search, so the items that pass have to come before the rest.
pub fn Vector.partition_point<T: Owned + Copy, E>(self, is_before: fn(T) -> Bool fails E) -> Int
    fails E {
  var low = 0, high = @size()
  while low < high {
    middle = low + (high - low) / 2
    if is_before(@item_at(middle)) { low = middle + 1 } else { high = middle }
  }

  low
}
