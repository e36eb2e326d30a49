// Runs the package on very long vectors. An operation that took linear time would never finish
// here.
import random
import rrb { Builder, ChangeSet, Edit, Vector, max_size }
import ./verify { verify }

// A prime, so that the items never line up with the leaves.
const period = 10_007

fn counting(size: Int) -> Vector<Int> {
  var builder = Builder<Int>.new()
  for n in 0..size { builder.push(n) }
  builder.finish()
}

// Returns over 2^47 items, which repeat the numbers below `period`. A script can't use the tests'
// `doubled`.
fn nearly_longest() -> Vector<Int> {
  var vector = counting(period)
  while vector.size() <= max_size / 2 { vector = vector.concat(vector) }
  vector
}

// Rotates a vector of nearly the largest size over and over. Each item's value is known from how
// far the vector has turned.
fn rotate_the_longest() {
  var vector = nearly_longest(), turned = 0, rng = random.new(1)
  size = vector.size()
  for _ in 0..5000 {
    cut = rng.below(size + 1)
    (left, right) = vector.split(cut)
    vector = right.concat(left)
    turned = (turned + cut) % period

    at = rng.below(size)
    item = (at + turned) % period
    verify(vector.get(at) == item, "get")
    verify(vector.set(at, -1).get(at) == -1, "set")
    vector = vector.remove(at).insert(at, item)

    var cursor = vector.cursor(at + 1)
    verify(cursor.previous() == item, "cursor")
  }
}

fn walk_ten_million() {
  size = 10_000_000
  (left, right) = counting(size).split(size / 3)
  var cursor = right.concat(left).iter(), total = 0
  while cursor.next() is some(n) {
    total += n
    cursor.set_previous(size - 1 - n)
  }

  while cursor.previous() is some(n) { total -= n }
  verify(total == 0 and cursor.vector().sorted() == counting(size), "walk")
}

fn any_bytes(count: Int, edit rng: random.Rng) -> List<u8> {
  List.filled_by(count, _ => u8(rng.below(256)))
}

// Leaves are only at their widest in a vector of tens of millions of items. This edits the end of
// one, where a plain list can keep up, and then checks each version that it kept.
fn edit_wide_leaves() {
  var rng = random.new(2), builder = Builder<u8>.new(), kept = List<(Vector<u8>, List<u8>)>()
  block = any_bytes(period, edit rng)
  while builder.size() < 70_000_000 { builder.extend(block) }

  skipped = builder.size()
  var items = any_bytes(200_000, edit rng)
  builder.extend(items)
  var vector = builder.finish()
  for round in 0..3000 {
    start = rng.below(items.size)
    end = min(start + rng.below(1 << rng.below(16)), items.size)
    stretch = vector.slice(skipped + start, skipped + end)
    vector = vector.splice(skipped + start, skipped + end, Vector.new())
    moved = copy items[start..end]
    items.remove_range(start, end)

    to = rng.below(items.size + 1)
    (left, right) = vector.split(skipped + to)
    vector = left.concat(stretch).concat(right)
    items.replace_range(to, to, moved)

    at = rng.below(items.size)
    vector = vector.insert(skipped + at, 1).remove(skipped + start).set(skipped + at, 2).push(3)
    items.insert(at, 1)
    items.remove(start)
    items[at] = 2
    items.push(3)

    var cursor = vector.cursor(skipped + at)
    for byte in any_bytes(rng.below(1 << rng.below(8)), edit rng) {
      cursor.insert_next(byte)
      items.insert(at, byte)
    }

    vector = cursor.vector()
    if round % 50 == 0 { kept.push((vector, items)) }
  }

  for (version, expected) in kept {
    verify(version.slice(skipped, version.size()).list() == expected, "wide leaves")
  }
}

// Moves stretches of any length in a vector of nearly the largest size. Each is a whole number of
// periods and goes a whole number of them away, so the items should end up as they were.
fn cut_and_paste_in_the_longest() {
  vector = nearly_longest()
  periods = vector.size() / period
  var cursor = vector.iter(), rng = random.new(6)
  for _ in 0..2000 {
    (phase, count) = (rng.below(period), rng.below(periods >> rng.below(34)))
    cursor.seek(rng.below(periods - count) * period + phase)
    clipboard = cursor.cut_to(cursor.position() + count * period)
    verify(clipboard.size() == count * period and cursor.peek_next() == phase, "cut")

    cursor.seek(rng.below(periods - count) * period + phase)
    cursor.paste_previous(clipboard)
    verify(cursor.size() == vector.size() and cursor.next() == phase, "paste")

    at = rng.below(vector.size())
    verify(cursor.vector().get(at) == at % period, "moved items")
  }
}

fn any_bases(count: Int, edit rng: random.Rng) -> Vector<u8> {
  Vector.of(List.filled_by(count, _ => u8(rng.below(4))))
}

// Each edit inserts, removes or replaces one base, somewhere in its own share of the genome.
fn any_variants(size: Int, count: Int, edit rng: random.Rng) -> ChangeSet<u8> {
  var edits = List<Edit<u8>>()
  for share in 0..count {
    start = share * (size / count) + rng.below(size / count)
    (removed, inserted) = [(0, 1), (1, 0), (1, 1)][rng.below(3)]
    edits.push(Edit { start, end: start + removed, replacement: any_bases(inserted, edit rng) })
  }

  rng.shuffle(edit edits)
  ChangeSet.of(size, edits)
}

fn compare_genomes() {
  var rng = random.new(4)
  genome = any_bases(50_000_000, edit rng)
  sample = any_variants(genome.size(), 300, edit rng).apply(genome)

  start = Clock.monotonic()
  found = genome.compare(sample, 600)
  verify(Clock.monotonic() - start < 1s, "the comparison's time")
  verify(not found.is_over_limit and found.changes.apply(genome) == sample, "comparison")
  verify(found == genome.compare(Vector.of(sample.list()), 600), "a copy that shares nothing")
}

// The letters that follow a removal also turn up inside it, one here and one there.
fn compare_after_a_long_removal() {
  var rng = random.new(8)
  text = Vector.of(List.filled_by(2_000_000, _ => Char(u8('a' + rng.below(26)))))
  edited = text.set(1_500_000, '7').splice(100_000, 101_000, Vector.new())

  found = text.compare(edited, 1 << 62)
  sizes = found.changes.edits().map(it => (it.end - it.start, it.replacement.size()))
  verify(sizes == [(1000, 0), (1, 1)] and found.changes.apply(text) == edited, "a long removal")
  verify(
    found == Vector.of(text.list()).compare(Vector.of(edited.list()), 1 << 62),
    "a long removal, in copies that share nothing",
  )
}

fn apply_many_variants() {
  var rng = random.new(5)
  genome = any_bases(2_000_000, edit rng)
  variants = any_variants(genome.size(), 200_000, edit rng)
  sample = variants.apply(genome)
  verify(variants.invert(genome).apply(sample) == genome, "inverse")

  var kept = 0
  for at in 0..genome.size() {
    kept += Int(sample.get(variants.carry(at, :after)) == genome.get(at))
  }

  verify(kept >= genome.size() - variants.edits().sum(change => change.end - change.start), "carry")
}

fn main() {
  apply_many_variants()
  compare_after_a_long_removal()
  compare_genomes()
  cut_and_paste_in_the_longest()
  edit_wide_leaves()
  rotate_the_longest()
  walk_ten_million()
}
