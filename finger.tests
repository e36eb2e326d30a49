import ./checks { numbers }
import ./node { leaf_of }
import ./pack
import ./seam

fn tree_of(start: Int, count: Int) -> Node<Int> {
  pack.tree_of(pack.leaves_of(numbers(start, count)))
}

test "a finger finds the leaf that has a position, from anywhere" (positions: List<u16>) {
  root = seam.join(tree_of(0, 1500), tree_of(1500, 1500))
  var finger = Finger<Int>.new()
  for position in positions {
    at = Int(position) % 3000
    chunk = finger.seek(root, at)
    expect chunk.items[at - chunk.start] == at
  }
}

test "a finger climbs no higher than it has to" {
  var finger = Finger<Int>.new()
  _ = finger.seek(tree_of(0, 4096), 1500)

  // With the root gone, the leaves from 1024 to 2047 can only be reached through their parent.
  finger.path[0].node = leaf_of([])
  for at in numbers(1500, 548) + numbers(1024, 1024).reversed() {
    chunk = finger.seek(leaf_of([]), at)
    expect chunk.items[at - chunk.start] == at
  }
}
