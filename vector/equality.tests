import sim
import ../checks { edge_sizes, longest, numbers }
import ../model { Place, Steps, Version, gap }

test "equality goes by the items, and not by the tree's shape" {
  items = numbers(0, each(edge_sizes))
  vector = ragged(items)
  expect vector == Vector.of(items) and Vector.of(items) == vector and vector == pushed(items)
  expect vector != Vector.of(items + [0]) and Vector.of(items + [0]) != vector
  for at in 0..items.size { expect vector != Vector.of(items).set(at, -1) }
}

test "equality skips what two versions share" {
  vector = longest().slice(0, 1 << 47)
  at = each(0, 123_456_789_012_345, (1 << 47) - 1)
  item = at % 64
  expect vector == vector.remove(at).insert(at, item) and vector != vector.set(at, -1)

  var cursor = vector.cursor(at)
  cursor.insert_previous(item)
  cursor.remove_next()
  expect cursor.vector() == vector and cursor.vector().set(at, -1) != vector
}

test "a vector that holds a NaN isn't equal to itself, as a list isn't" {
  items = List.filled_by(each(3, 2000), at => if at == 1 { 0.0 / 0.0 } else { F64(at) })
  vector = Vector.of(items)
  expect vector != vector.push(1.0).slice(0, items.size)
    and vector != vector.set(items.size - 1, F64(items.size - 1))
}

test "vectors inside vectors are compared by their items too" {
  items = numbers(0, 200)
  expect Vector.of([ragged(items)]) == Vector.of([Vector.of(items)])
  expect Vector.of([ragged(items)]) != Vector.of([Vector.of(items[1..])])
}

data Outline { number: Int, sections: Vector<Outline> }

// Each level has 33 sections, which is enough for a branch, and the first holds the next level.
fn nested(depth: Int, innermost: Int) -> Outline {
  var outline = Outline { number: innermost, sections: Vector.new() }
  for _ in 0..depth {
    others = List.filled(32, Outline { number: 0, sections: Vector.new() })
    outline = Outline { number: 0, sections: Vector.of([outline] + others) }
  }

  outline
}

test "comparing nested vectors doesn't take twice as long for each level" {
  expect nested(50, 1) == nested(50, 1)
  expect nested(50, 1) != nested(50, 2)
}

// `==` can have no effects, so what it allocates is the only way to count an item's comparisons.
type Costly { number: Int, bytes_to_compare: Size = 0 }

Costly is Equal {
  fn equals(self, other: Self) -> Bool {
    "x".repeat(@bytes_to_compare).size == other.bytes_to_compare and @number == other.number
  }
}

test "equality compares no item twice, whatever the two shapes are" (
  steps: Steps,
  watched: Place,
  cut: Place,
) {
  var version = Version.of(numbers(0, each(33, 5000)))
  for step in steps {
    version = version.after(step, [Version.of(numbers(0, 70))], 0)
  }

  (at, cost) = (gap(watched, version.items.size), 100_000)
  vector = version.vector
    .map(number => Costly { number })
    .insert(at, Costly { number: 0, bytes_to_compare: cost })
  (left, right) = vector.split(gap(cut, vector.size()))
  for same in [vector, left.concat(right), Vector.of(vector.list())] {
    different = same.set(at, Costly { number: 1, bytes_to_compare: cost })
    expect sim.bytes_allocated(() => expect vector == same) / cost <= 1
    expect sim.bytes_allocated(() => expect vector != different) / cost == 1
  }
}
