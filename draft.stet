// A copy of some items that's being edited, and that knows how many at each end are as they were.
internal type Draft<T: Owned + Copy> {
  internal readonly items: List<T>,
  internal readonly same_before: Int,
  internal readonly same_after: Int,
}
  claim 0 <= @same_before and 0 <= @same_after and @same_before + @same_after <= @items.size

// The draft starts and ends as the original does.
internal spec fn Draft.is_of(self, original: [T]) -> Bool {
  @same_before + @same_after <= original.size
    and identical(@items[..@same_before], original[..@same_before])
    and identical(@items[@items.size - @same_after..], original[original.size - @same_after..])
}

// The draft counts no more items as unchanged than an earlier one did, and those are the same.
internal spec fn Draft.keeps(self, earlier: Draft<T>) -> Bool {
  @same_before <= earlier.same_before
    and @same_after <= earlier.same_after
    and @is_of(earlier.items)
}

// Starts a draft whose first edit will be next to the gap `at`.
internal fn Draft.of(original: [T], at: Int) -> Draft<T> {
  proved require 0 <= at <= original.size
  claim identical(result.items, original) and result.is_of(original)

  Draft { items: original, same_before: at, same_after: original.size - at }
}

// The items from the first that has changed to the last.
internal fn Draft.changed(self) -> [T] { @items[@same_before..@items.size - @same_after] }

internal fn Draft.set(edit self, at: Int, take item: T) {
  proved require 0 <= at < @items.size
  claim identical(@items, (old @items).with_item_at(at, item)) and @keeps(old self)

  @mark(at, at + 1)
  @items[at] = item
}

internal fn Draft.insert(edit self, at: Int, take item: T) {
  proved require 0 <= at <= @items.size
  claim identical(@items, (old @items)[..at] + [item] + (old @items)[at..]) and @keeps(old self)

  @mark(at, at)
  @items.insert(at, item)
}

internal fn Draft.remove(edit self, at: Int) -> T {
  proved require 0 <= at < @items.size
  claim identical(@items, (old @items).without(at)) and @keeps(old self)
  claim identical(result, (old @items)[at])

  @mark(at, at + 1)
  @items.remove(at)
}

// These take in more of the original's items, at one end.
internal fn Draft.widen_after(edit self, more: [T]) {
  claim identical(@items, old @items + more)
  claim @same_before == old @same_before and @same_after == old @same_after + more.size

  @items.extend(more)
  @same_after += more.size
}

internal fn Draft.widen_before(edit self, more: [T]) {
  claim identical(@items, more + old @items)
  claim @same_before == old @same_before + more.size and @same_after == old @same_after

  @items.replace_range(0, 0, copy more)
  @same_before += more.size
}

// Counts the items from `start` up to `end` as changed.
fn Draft.mark(edit self, start: Int, end: Int) {
  proved require 0 <= start <= end <= @items.size

  @same_before = min(@same_before, start)
  @same_after = min(@same_after, @items.size - end)
}

// Returns the items with no room to spare, since old versions may keep them for long.
internal fn Draft.into_items(take self) -> List<T> {
  var items = @items
  items.shrink_to_fit()
  items
}
