// Tests generated series of edits beside a plain list.
import random
import sim
import ./checks { expect_balanced, numbers, table_width }
import ./model { Item, Other, Step, Steps, Version, items_from }
import ./rrb { Vector, expect_holds, pushed, tree_in, with_leaves_of }

test "any series of edits agrees with a plain list, and leaves old versions alone" (steps: Steps) {
  var history: List<Version<Int>> = [
    Version { vector: pushed(numbers(0, 2100)), items: numbers(0, 2100) },
  ]
  for done, step in steps {
    history.push(history[done].after(step, history, (done + 1) * 10_000))
  }

  leaf_width = table_width(try history.map(version => version.items.size).max())
  for version in history { expect_holds(version.vector, version.items, leaf_width) }
}

test "a series of edits agrees with a plain list when the leaves are wide" (steps: Steps) {
  items = numbers(0, 16_384)
  leaf_width = each(256, 8192)
  var history: List<Version<Int>> = [Version { vector: with_leaves_of(leaf_width, items), items }]
  for done, step in steps[..min(steps.size, 6)] {
    history.push(history[done].after(step, history, (done + 1) * 10_000))
  }

  for version in history {
    expect version.vector.list() == version.items
    expect_balanced(tree_in(version.vector), leaf_width)
  }
}

// Generated lists of steps are short, and a tree only gets ragged after many cuts and joins.
test "a long series of cuts and joins agrees with a plain list" {
  var rng = random.new(each(1, 2, 3))
  var history: List<Version<Int>> = [
    Version { vector: Vector.of(numbers(0, 3000)), items: numbers(0, 3000) },
  ]
  for done in 0..400 {
    (a, b, pick) = (rng.below(1001), rng.below(1001), u8(rng.below(256)))
    choices: List<Step> = if history[done].items.size > 40_000 {
      [:keep_left(a), :keep_right(a)]
    } else {
      [
        :push(pick),
        :pop(pick),
        :set(a),
        :insert(a),
        :remove(a),
        :rotate(a),
        :prepend(:kept(pick)),
        :splice(a, b, :kept(pick)),
        :retype(a, pick, u8.wrap(b)),
      ]
    }

    history.push(history[done].after(try rng.choice(choices), history, (done + 1) * 10_000))
    expect_balanced(tree_in(history[done + 1].vector))
  }

  for version in history { expect version.vector.list() == version.items }
}

// A step, and whether the version that it starts from is kept. Few are, so that a step finds some
// nodes shared and others not.
data Turn { step: Step, keeps_start: Bool }

fn expect_turns_agree<T: Item>(start: [T], turns: [Turn]) {
  var version = Version.of(start), history: List<Version<T>> = [Version.of(items_from<T>(-70, 70))]
  for done, turn in turns {
    if turn.keeps_start { history.push(version) }
    version = version.after(turn.step, history, (done + 1) * 10_000)
    if version.items.size > 10_000 { version = version.after(:keep_left(300), history, 0) }
    expect_balanced(tree_in(version.vector))
  }

  expect_holds(version.vector, version.items)
  for kept in history { expect kept.vector.list() == kept.items }

  // With the other versions gone, listing moves every item out of the tree.
  history.clear()
  expect version.vector.list() == version.items
}

test "any series of edits in place agrees with a plain list of text" (steps: Steps, kept: u8) {
  turns = List.filled_by(steps.size, at => Turn { step: steps[at], keeps_start: at == kept % 16 })
  expect_turns_agree(items_from<Text>(0, each(40, 2100)), turns)
}

fn any_step(edit rng: random.Rng) -> Step {
  (a, b, count) = (rng.below(1001), rng.below(1001), u8(rng.below(256)))
  other: Other = if rng.below(4) == 0 {
    :kept(count)
  } else {
    :fresh(u16(rng.below(1 << rng.below(13))))
  }

  choices: List<Step> = [
    :push(count),
    :pop(count),
    :set(a),
    :insert(a),
    :remove(a),
    :remove_range(a, min(a + rng.below(200), 1000)),
    :rotate(a),
    :append(other),
    :prepend(other),
    :splice(a, min(a + rng.below(200), 1000), other),
    :retype(a, count, u8.wrap(b)),
    :overwrite(a, count),
  ]

  choices[rng.below(choices.size)]
}

test "a long series of edits in place agrees with a plain list of text" {
  var rng = random.new(each(1, 2, 3))
  turns =
    List.filled_by(400, _ => Turn { step: any_step(edit rng), keeps_start: rng.below(30) == 0 })
  expect_turns_agree(items_from<Text>(0, 3000), turns)
}

// The two tests above would say little if their steps all worked on copies.
test "a step copies no items of a version that isn't kept" {
  steps: List<Step> = [
    :set(300),
    :insert(300),
    :remove(300),
    :rotate(300),
    :keep_left(300),
    :rebuild,
  ]
  step = each(steps)
  item_size = 50_000
  var version = Version.of(List.filled(200, "x".repeat(item_size)))
  spare = Version.of(List<Text>())
  expect sim.bytes_allocated(() => version = replace(edit version, spare).after(step, [], 0))
    < item_size
}
