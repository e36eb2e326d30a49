import ./checks { numbers }
import ./node { branch_of, leaf_of }

type Width = Int where 1 <= it <= 32

fn leaves(widths: [Int]) -> List<Node<Int>> {
  List.filled_by(widths.size, i => leaf_of(numbers(widths[..i].sum(), widths[i])))
}

fn listed(nodes: [Node<Int>]) -> List<Int> {
  var items = List<Int>()
  for node in nodes { node.add_items_to(edit items) }
  items
}

test "mending leaves no thin node that has a sibling" (widths: List<Width>) {
  var nodes = leaves(widths.map(width => Int(width)))
  mend(edit nodes)
  expect listed(nodes) == numbers(0, widths.sum(width => Int(width)))
  expect nodes.size == 1 or nodes.all(node => 16 <= node.width() <= 32)
}

test "mending reaches a thin only child" {
  row = leaves([3] + List.filled(20, 32))
  var nodes: List<Node<Int>> = [branch_of([row[0]]), branch_of(row[1..])]
  mend(edit nodes)
  [:branch(merged)] = nodes else panic("21 leaves fit in one branch")
  expect merged.children.map(leaf => leaf.width()) == [19, 16] + List.filled(19, 32)
}

test "compacting leaves at most the tolerated number of extra nodes" (widths: List<Width>) {
  tolerance = each(0, 2)
  var nodes = leaves(widths.map(width => Int(width)))
  mend(edit nodes)
  count = nodes.size
  compact(edit nodes, tolerance)
  total = widths.sum(width => Int(width))
  expect listed(nodes) == numbers(0, total)
  expect nodes.size == min(count, total.ceil_div(32) + tolerance)
  expect nodes.size == 1 or nodes.all(node => 16 <= node.width() <= 32)
}

test "compacting repacks no more than it has to" {
  var nodes = leaves([32, 16, 32, 16, 16, 16, 16, 16])
  compact(edit nodes, 2)
  expect nodes.map(node => node.width()) == [32, 32, 32, 16, 16, 16, 16]
}
