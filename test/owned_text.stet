// Edits vectors of Text in place, on one thread and on several. An optimized build moves more
// values than a test's does, and a Text owns memory, so it shows a wrong move where an Int
// wouldn't.
import parallel
import random
import rrb { Vector }
import ./verify { verify }

fn line(number: Int) -> Text { "this line, which is on the heap, is number {number}" }

// There are enough lines for leaves of two widths.
fn edit_text_in_place() {
  var rng = random.new(3), kept = List<(Vector<Text>, List<Int>)>()
  var numbers = List.filled_by(270_000, n => n), vector = Vector.of(numbers.map(line))
  for round in 0..2000 {
    at = rng.below(numbers.size - 100)
    end = at + rng.below(40)
    vector = vector.splice(at, end, Vector.of([line(round)])).insert(at, line(-round))
    numbers.replace_range(at, end, [-round, round])

    cut = rng.below(numbers.size)
    (left, right) = vector.set(cut, line(at)).split(cut)
    vector = right.concat(left).remove(at)
    numbers[cut] = at
    numbers.rotate_left(cut)
    numbers.remove(at)

    var cursor = vector.cursor(at)
    verify(cursor.remove_next() == line(numbers.remove(at)), "removed text")
    (rest, last) = cursor.vector().pop() else panic("it has items")
    vector = rest.push(last)
    if round % 500 == 0 { kept.push((vector, numbers)) }
  }

  kept.push((vector, numbers))
  for (version, expected) in take kept { verify(version.list() == expected.map(line), "text") }
}

fn cut_and_paste_text_in_place() {
  var rng = random.new(7), kept = List<(Vector<Text>, List<Int>)>()
  var numbers = List.filled_by(270_000, n => n), cursor = Vector.of(numbers.map(line)).cursor(0)
  for round in 0..2000 {
    at = cursor.position()
    cursor.insert_next(line(-round))
    numbers.insert(at, -round)

    reach = 1 << rng.below(18)
    mark = (at - reach + rng.below(2 * reach + 1)).clamp(0, numbers.size)
    clipboard = cursor.cut_to(mark)
    moved = copy numbers[min(at, mark)..max(at, mark)]
    numbers.remove_range(min(at, mark), max(at, mark))
    if round % 500 == 0 {
      kept.extend([(clipboard, moved), (cursor.vector(), copy numbers)])
    }

    to = rng.below(numbers.size + 1)
    cursor.seek(to)
    cursor.paste_next(clipboard)
    numbers.replace_range(to, to, moved)
  }

  kept.push((cursor.vector(), numbers))
  for (version, expected) in take kept {
    verify(version.list() == expected.map(line), "moved text")
  }
}

// A prime, so that the edits are spread over all the leaves.
const stride = 10_007

// Returns whether some edits of a vector agree with the same edits of a list.
fn edits_agree(start: Vector<Text>, seed: Int) -> Bool {
  var vector = start, items = start.list()
  for round in 0..2000 {
    at = (seed + round) * stride % items.size
    (left, right) = vector.set(at, line(-seed)).insert(at, line(round)).split(at)
    vector = right.concat(left)
    items.replace_range(at, at + 1, [line(round), line(-seed)])
    items.rotate_left(at)
  }

  vector.list() == items
}

// An edit works in place if it finds a node unshared, while other threads share and drop that node.
fn edit_on_many_threads() {
  items = List.filled_by(5000, line)
  start = Vector.of(items)
  verify(not parallel.filled_by(32, seed => edits_agree(start, seed)).has(false), "threads")
  verify(start.list() == items, "the version that the threads shared")
}

fn main() {
  cut_and_paste_text_in_place()
  edit_on_many_threads()
  edit_text_in_place()
}
