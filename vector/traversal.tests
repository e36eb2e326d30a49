import sim
import ../checks { Stop, edge_sizes, is_small, longest, numbers }

test "mapping, filtering and folding go through the items in order" {
  items = numbers(0, each(edge_sizes + [3000]))
  vector = ragged(items)
  expect vector.map(n => "{n}").list() == items.map(n => "{n}")
  expect_holds(vector.filter(n => n % 3 != 0), items.filter(n => n % 3 != 0))
  expect vector.fold("start", (text, n) => "{text} {n}")
    == (["start"] + items.map(n => "{n}")).join(" ")
}

test "the user's function is called once for each item, from first to last" {
  items = numbers(0, each(0, 3, 5000))
  vector = ragged(items).splice(items.size / 2, items.size, pushed(items[items.size / 2..]))
  var calls = List<Int>()
  vector.each(n => calls.push(n))
  _ = vector.map(n => calls.push(n))
  _ = vector.fold((), (_, n) => calls.push(n))
  _ = vector.filter(n => {
    calls.push(n)
    n % 2 == 0
  })

  expect calls == items.repeat(4)
}

test "a traversal allocates nothing of its own" {
  vector = ragged(numbers(0, 5000))
  expect sim.bytes_allocated(() => _ = vector.fold(0, (sum, n) => sum + n)) == 0
  expect sim.bytes_allocated(() => _ = vector.find_where(n => n < 0)) == 0
}

test "traversals see a cursor's edits, wherever its patch is" {
  var items = numbers(0, 2200), at = each(0, 31, 1000, 2197)
  var cursor = Vector.of(items).cursor(at)
  for _ in 0..3 { cursor.remove_next() }
  typed = numbers(-5, each(0, 1, 5))
  for item in typed { cursor.insert_previous(item) }
  items.replace_range(at, at + 3, typed)

  vector = cursor.vector()
  expect vector.fold(List<Int>(), (seen, n) => seen + [n]) == items
  expect vector.map(n => -n).list() == items.map(n => -n)
  expect vector.filter(n => n % 2 == 0).list() == items.filter(n => n % 2 == 0)
  for wanted in [-5, 0, at, at + 3, 2199] {
    expect vector.find_where(n => n == wanted) == items.find(wanted)
  }

  var walker = vector.cursor(items.size)
  for item in reverse items { expect walker.previous() == item }
}

test "a search finds the first match, and looks no further" {
  vector = ragged(numbers(0, 2200))
  for wanted in 0..=2200 {
    var tested = 0
    found = vector.find_where(n => {
      tested += 1
      n >= wanted
    })

    expect found == (if wanted < 2200 { wanted } else { none }) and tested == min(wanted + 1, 2200)
    expect vector.partition_point(n => n < wanted) == wanted
  }
}

test "a binary search of an empty vector gives 0, and tests nothing" {
  var tested = 0
  found = Vector<Int>.new().partition_point(_ => {
    tested += 1
    true
  })

  expect found == 0 and tested == 0
}

test "a binary search of the longest vector takes 49 tests" {
  var tested = 0
  _ = longest().partition_point(_ => {
    tested += 1
    false
  })

  expect tested == 49
}

test "a failure of the user's function ends the traversal, and reaches the caller" {
  vector = ragged(numbers(0, 100))
  expect vector.each(n => _ = is_small(n)) fails Stop { item: 40 }
  expect vector.map(is_small) fails Stop { item: 40 }
  expect vector.filter(is_small) fails Stop { item: 40 }
  expect vector.fold(true, (_, n) => is_small(n)) fails Stop { item: 40 }
  expect vector.find_where(n => not is_small(n)) fails Stop { item: 40 }
  expect vector.partition_point(is_small) fails Stop { item: 50 }
}
