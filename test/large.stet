// Runs the package on vectors that are too long to compare with a plain list. An operation that
// took linear time would never finish here.
import random
import rrb { Builder, Vector, max_size }

data Mismatch { what: Text }

fn verify(is_right: Bool, what: Str) {
  if not is_right { fail Mismatch { what } }
}

// A prime, so that the items never line up with the leaves.
const period = 10_007

fn counting(size: Int) -> Vector<Int> {
  var builder = Builder<Int>.new()
  for n in 0..size { builder.push(n) }
  builder.finish()
}

// Rotates a vector of nearly the largest size over and over. Each item's value is known from how
// far the vector has turned.
fn rotate_the_longest() {
  var vector = counting(period), turned = 0, rng = random.new(1)
  while vector.size() <= max_size / 2 { vector = vector.concat(vector) }

  size = vector.size()
  for _ in 0..5000 {
    cut = rng.below(size + 1)
    (left, right) = vector.split(cut)
    vector = right.concat(left)
    turned = (turned + cut) % period

    at = rng.below(size)
    item = (at + turned) % period
    verify(vector.get(at) == item, "get")
    verify(vector.set(at, -1).get(at) == -1, "set")
    vector = vector.remove(at).insert(at, item)

    var cursor = vector.cursor(at + 1)
    verify(cursor.previous() == item, "cursor")
  }
}

fn walk_ten_million() {
  size = 10_000_000
  (left, right) = counting(size).split(size / 3)
  var cursor = right.concat(left).iter(), total = 0
  while cursor.next() is some(n) {
    total += n
    cursor.set_previous(size - 1 - n)
  }

  while cursor.previous() is some(n) { total -= n }
  verify(total == 0 and cursor.vector().sorted() == counting(size), "walk")
}

fn main() {
  rotate_the_longest()
  walk_ten_million()
}
