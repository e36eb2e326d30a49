import ../checks { numbers }

test "a builder gives the items that were added, in order" (runs: List<(Bool, u8)>) {
  var builder = Builder<Int>.new(), items = List<Int>()
  for (is_one_by_one, count) in runs {
    run = numbers(items.size, count)
    if is_one_by_one {
      for item in run { builder.push(item) }
    } else {
      builder.extend(run)
    }

    items.extend(run)
    expect builder.size() == items.size
  }

  expect_holds(builder.finish(), items)
}

test "a builder that carries on doesn't change what it has finished" {
  var builder = Builder<Int>.new()
  builder.extend(numbers(0, 70))
  early = builder.finish()
  builder.extend(numbers(70, 70))
  expect_holds(builder.finish(), numbers(0, 140))
  expect_holds(early, numbers(0, 70))
}
