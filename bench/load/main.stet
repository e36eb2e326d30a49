// Times three callers: an editor, a genome tool and a table. Name some of them to run only those.
//
// The answers go to standard output and the times to standard error, so two builds can be compared.
import random { Rng }
import rrb { Builder, Vector }

type Stopwatch { start: MonotonicTime }

fn Stopwatch.new() -> Stopwatch { Stopwatch { start: Clock.monotonic() } }

// Reports the work since the last lap.
fn Stopwatch.lap(edit self, name: Str, answer: Int) {
  Log.line("{(Clock.monotonic() - @start).ms()} ms for {name}")
  Console.print("{name}: {answer}")
  @start = Clock.monotonic()
}

// A checksum that depends on the order of the numbers.
fn mix(sum: Int, n: Int) -> Int { sum *% 31 +% n }

fn any_letter(edit rng: Rng) -> Char { Char(u8(97 + rng.below(26))) }

const screen_size = 3000

fn editor() {
  var rng = random.new(1), watch = Stopwatch.new(), history = List<Vector<Char>>()
  history.push(Vector.of(List.filled_by(2_000_000, _ => any_letter(edit rng))))
  watch.lap("editor: open", history[0].size())

  var cursor = history[0].cursor(0)
  for stroke in 0..500_000 {
    if stroke % 25 == 0 { cursor.seek(rng.below(cursor.size() + 1)) }
    if rng.below(6) > 0 {
      cursor.insert_previous(any_letter(edit rng))
    } else if cursor.position() > 0 {
      cursor.remove_previous()
    }

    history.push(cursor.vector())
  }

  watch.lap("editor: type", cursor.size())

  // There are two natural ways to read a screen, so each gets half of them.
  watch.lap("editor: slice screens", read_screens(history, edit rng, read_by_slice))
  watch.lap("editor: walk screens", read_screens(history, edit rng, read_by_cursor))
  watch.lap("editor: compare", count_unchanged(history, edit rng))
}

fn read_screens<E>(
  history: [Vector<Char>],
  edit rng: Rng,
  read_screen: fn(Vector<Char>, Int) -> Int fails E,
) -> Int fails E {
  var sum = 0
  for _ in 0..50_000 {
    version = history[rng.below(history.size)]
    sum = mix(sum, read_screen(version, rng.below(version.size() - screen_size)))
  }

  sum
}

fn read_by_slice(text: Vector<Char>, top: Int) -> Int {
  text.slice(top, top + screen_size).fold(0, (sum, letter) => sum + Int(letter))
}

fn read_by_cursor(text: Vector<Char>, top: Int) -> Int {
  var cursor = text.cursor(top), sum = 0
  for _ in 0..screen_size { sum += Int(cursor.next() else panic("the screen fits")) }
  sum
}

// Sizes that differ would settle a comparison at once, so each pair has the same size.
fn count_unchanged(history: [Vector<Char>], edit rng: Rng) -> Int {
  var compared = 0, unchanged = 0
  while compared < 1000 {
    at = rng.below(history.size - 8)
    later = at + 2 + 2 * rng.below(4)
    if history[at].size() != history[later].size() { continue }
    compared += 1
    if history[at] == history[later] { unchanged += 1 }
  }

  unchanged
}

type Base = a | c | g | t | unknown

table complement(base: Base) -> Base {
  :a       => :t
  :c       => :g
  :g       => :c
  :t       => :a
  :unknown => :unknown
}

fn any_base(edit rng: Rng) -> Base { Base.all[rng.below(4)] }

fn genome_tool() {
  size = 250_000_000
  var rng = random.new(2), watch = Stopwatch.new(), builder = Builder<Base>.new()
  blocks = List.filled_by(16, _ => List.filled_by(50_000, _ => any_base(edit rng)))
  while builder.size() < size { builder.extend(blocks[rng.below(blocks.size)]) }
  var genome = builder.finish()
  watch.lap("genome: build", genome.size())

  for _ in 0..100_000 {
    count = 1 + rng.below(100_000)
    start = rng.below(size - count + 1)
    stretch = genome.slice(start, start + count)
    rest = genome.splice(start, start + count, Vector.new())
    (left, right) = rest.split(rng.below(size - count + 1))
    genome = left.concat(stretch).concat(right)
  }

  watch.lap("genome: move", genome.size())

  for _ in 0..1_000_000 { genome = genome.set(rng.below(size), any_base(edit rng)) }
  watch.lap("genome: set", genome.size())

  var sum = 0
  for _ in 0..5_000_000 {
    sum = mix(sum, Int(genome.get(rng.below(size)) else panic("it's in range")))
  }

  watch.lap("genome: get", sum)
  watch.lap("genome: fold", genome.fold(0, (count, base) => count + Int(base is :c | :g)))
  watch.lap("genome: map", Int(genome.map(complement).last() else panic("it has bases")))
  watch.lap("genome: search", genome.find_where(base => base is :unknown) else -1)
}

// What a table needs of its rows.
trait Row: Owned + Copy + Ordered {
  any(edit rng: Rng) -> Self
  key(self) -> Int
  changed(take self) -> Self
}

Int is Row {
  fn any(edit rng: Rng) -> Int { rng.below(1_000_000_000) }
  fn key(self) -> Int { self % 1_000_003 }
  fn changed(take self) -> Int { self + 1 }
}

Text is Row {
  fn any(edit rng: Rng) -> Text {
    "{rng.below(1_000_000_000)} is a line of the table, with {rng.below(100_000)} more to come"
  }

  fn key(self) -> Int { Int(self[1]) * 256 + Int(self[2]) }
  fn changed(take self) -> Text { self + "!" }
}

fn sample<T: Row>(rows: Vector<T>) -> Int {
  var sum = rows.size()
  for at in 0..rows.size() by 1009 {
    sum = mix(sum, Row.key(rows.get(at) else panic("it's in range")))
  }

  sum
}

fn table_of<T: Row>(name: Str, size: Int, edits: Int) {
  var rng = random.new(3), watch = Stopwatch.new(), rows = Vector<T>.new()
  for _ in 0..size { rows = rows.push(T.any(edit rng)) }
  watch.lap("{name}: push", sample(rows))

  rows = rows.sorted_by(row => row.key())
  watch.lap("{name}: sort by a key", sample(rows))
  rows = rows.sorted_with((a, b) => a > b)
  watch.lap("{name}: sort by a comparison", sample(rows))
  rows = rows.filter(row => row.key() % 4 != 0)
  watch.lap("{name}: filter", sample(rows))

  var cursor = rows.cursor(0)
  while cursor.next() is some(row) { cursor.set_previous(row.changed()) }
  while cursor.previous() is some(row) { cursor.set_next(row.changed()) }
  rows = cursor.vector()
  watch.lap("{name}: walk", sample(rows))

  for _ in 0..edits {
    rows = rows.insert(rng.below(rows.size() + 1), T.any(edit rng))
    rows = rows.remove(rng.below(rows.size()))
  }

  watch.lap("{name}: insert and remove", sample(rows))

  var sum = 0
  loop {
    (rest, last) = rows.pop() else break
    rows = rest
    sum = mix(sum, last.key())
  }

  watch.lap("{name}: pop", sum)
}

fn main() {
  callers = Env.args()
  if callers.is_empty() or callers.has("editor") { editor() }
  if callers.is_empty() or callers.has("genome") { genome_tool() }
  if callers.is_empty() or callers.has("table") {
    table_of<Int>("integers", 5_000_000, 1_000_000)
    table_of<Text>("lines", 200_000, 100_000)
  }
}
