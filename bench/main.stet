// Times each operation on vectors of several sizes, and prints what one call or one item costs.
import random
import rrb { Builder, Vector }

const calls = 100_000

// Prints the work's answer too, so that the compiler can't leave the work out.
fn time<E>(name: Str, count: Int, work: fn() -> Int fails E) fails E {
  start = Clock.monotonic()
  answer = work()
  nanoseconds = F64((Clock.monotonic() - start).micros()) * 1000.0 / F64(count)
  Console.print("  {name.pad_end(28)}{nanoseconds.to_fixed(1).pad_start(9)} ns  ({answer})")
}

fn counting(size: Int) -> Vector<Int> {
  var builder = Builder<Int>.new()
  for n in 0..size { builder.push(n) }
  builder.finish()
}

fn rotated(vector: Vector<Int>, positions: [Int]) -> Vector<Int> {
  var turned = vector
  for at in positions {
    (left, right) = turned.split(at)
    turned = right.concat(left)
  }

  turned
}

fn time_calls(dense: Vector<Int>, positions: [Int]) {
  relaxed = rotated(dense, positions)
  time("get", calls, () => positions.sum(at => dense.get(at) else panic("it's in range")))
  time(
    "get, after many joins",
    calls,
    () => positions.sum(at => relaxed.get(at) else panic("it's in range")),
  )
  time("set, keeping the old version", calls, () => positions.sum(at => dense.set(at, 0).size()))
  time("set, reusing it", calls, () => {
    var vector = dense
    for at in positions { vector = vector.set(at, 0) }
    vector.size()
  })

  time("insert", calls, () => positions.sum(at => relaxed.insert(at, 0).size()))
  time("remove", calls, () => positions.sum(at => relaxed.remove(at).size()))
  time("split", calls, () => positions.sum(at => relaxed.split(at).0.size()))
  time("split and concat", calls, () => rotated(dense, positions).size())
}

fn time_items(vector: Vector<Int>) {
  size = vector.size()
  time("build", size, () => counting(size).size())
  time("push", size, () => {
    var pushed = Vector<Int>.new()
    for n in 0..size { pushed = pushed.push(n) }
    pushed.size()
  })

  time("pop", size, () => {
    var rest = vector, total = 0
    loop {
      (shorter, last) = rest.pop() else return total
      rest = shorter
      total += last
    }
  })

  time("fold", size, () => vector.fold(0, (total, n) => total + n))
  time("map", size, () => vector.map(n => n + 1).size())
  time("sort", size, () => vector.sorted_by(n => n * 7919 % 10_007).size())
  time("cursor walk", size, () => {
    var total = 0
    for n in vector.iter() { total += n }
    total
  })

  time("cursor walk, editing", size, () => {
    var cursor = vector.iter()
    while cursor.next() is some(n) { cursor.set_previous(n + 1) }
    cursor.vector().size()
  })
}

fn main() {
  var rng = random.new(1)
  for size in [10_000, 1_000_000, 50_000_000] {
    Console.print("{size.with_commas()} items")
    vector = counting(size)
    time_calls(vector, List.filled_by(calls, _ => rng.below(size)))
    time_items(vector)
  }
}
