import ./checks { expect_balanced, leaf_widths, numbers }

// Returns a row of leaves whose items count up from `start`.
fn leaves(start: Int, widths: [Int]) -> Row<Int> {
  var row = Row<Int>.new(1, widths.size)
  for width in widths { row.push(leaf_of(numbers(start + row.size(), width))) }
  row
}

fn listed(node: Node<Int>) -> List<Int> {
  var items = List<Int>()
  node.move_items_to(edit items)
  items
}

test "mending leaves no child too thin or too wide" (width: u8) {
  slot = each(0, 1, 2)
  var widths: List<Int> = [each(16, 32), each(16, 32)]
  widths.insert(slot, width)
  var row = leaves(0, widths)
  mend(edit row, slot, 32)
  expect row.children.all(node => 16 <= node.width() <= 32)
  expect listed(branch_of(row)) == numbers(0, widths.sum())
}

test "mending reaches a thin only child" {
  var row = Row<Int>.new(2, 2)
  row.push(branch_of(leaves(0, [3])))
  row.push(branch_of(leaves(3, List.filled(20, 32))))
  mend(edit row, 0, 32)
  expect row.width() == 1 and leaf_widths(row.children[0]) == [17, 18] + List.filled(19, 32)
}

test "a join merges the leaves at its seam only if they fit in one" {
  last = each(16, 17)
  var row = Row<Int>.new(2, 2)
  row.push(branch_of(leaves(0, List.filled(15, 32) + [last])))
  row.push(branch_of(leaves(480 + last, [16] + List.filled(15, 32))))
  mend_pair(edit row, 0, :whole_seam, 32)
  expect leaf_widths(branch_of(row)).size == if last == 16 { 31 } else { 32 }
}

test "a join merges a small leaf at its seam with the leaf behind it" {
  var row = Row<Int>.new(2, 2)
  row.push(branch_of(leaves(0, List.filled(16, 16))))
  row.push(branch_of(leaves(256, List.filled(16, 32))))
  mend_pair(edit row, 0, :whole_seam, 32)
  expect leaf_widths(branch_of(row)) == List.filled(14, 16) + List.filled(17, 32)
}

test "a leaf of any width becomes a balanced tree" {
  items = numbers(0, each(0, 32, 33, 1000, 5000, 100_000))
  root = root_of(leaf_of(items), 32)
  expect_balanced(root)
  expect listed(root) == items
}
