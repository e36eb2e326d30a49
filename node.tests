import ./checks { numbers }

type Width = Int where 16 <= it <= 32
type Widths = List<Width> where 1 <= it.size <= 64

fn branch_with(widths: [Int]) -> Frozen<Branch<Int>> {
  var row = Row<Int>.new(1, widths.size)
  for width in widths { row.push(leaf_of(numbers(0, width))) }
  :branch(branch) = branch_of(row) else panic("it's a branch")
  branch
}

test "a position is found among children of any sizes" (widths: Widths) {
  branch = branch_with(widths.map(width => Int(width)))
  var at = 0
  for slot, width in widths {
    for within in 0..width { expect branch.locate(at + within) == (slot, within) }
    at += width
  }
}

test "the radix alone finds a position if the children before the last have one size" {
  width = each(16, 17, 31, 32)
  branch = branch_with(List.filled(each(1, 2, 63), width) + [each(16, 32)])
  for at in 0..branch.size { expect branch.likely_slot(at) == branch.locate(at).0 }
}

test "leaves widen as a vector grows, up to a limit" {
  sizes = [0, 250_000, 2_000_000, 5_000_000, 250_000_000, 1 << 48]
  expect sizes.map(leaf_width_for) == [32, 32, 256, 1024, 8192, 8192]
}
