// Measures the memory that vectors hold. It's a program of its own, so that nothing else adds to
// the count.
import rrb { Vector }
import runtime
import tasks

data HeldTooMuch { size: Int, bytes: Int }
data WrongItems { size: Int }

// The runtime takes a sample about every 10 ms.
fn bytes_in_use() -> Int {
  _ = tasks.sleep(100ms)
  runtime.read(:memory) else panic("a native program knows its memory")
}

fn keep_vectors_of_truncated_lists(size: Int) {
  before = bytes_in_use()
  var kept = List<Vector<Int>>()
  for _ in 0..200 {
    var items = List.filled_by(1_000_000, n => n)
    items.truncate(size)
    kept.push(Vector.of(items))
  }

  bytes = bytes_in_use() - before
  if bytes >= 1_000_000 { fail HeldTooMuch { size, bytes } }
  if kept.any(vector => vector.list() != List.filled_by(size, n => n)) { fail WrongItems { size } }
}

fn main() {
  for size in [0, 10, 32, 33] { keep_vectors_of_truncated_lists(size) }
}
