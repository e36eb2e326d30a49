import ./checks { numbers, tree_with_leaves_of }
import ./node { leaf_of }
import ./seam

test "a finger finds the leaf that has a position, from anywhere" (positions: List<u16>) {
  root = seam.join(
    tree_with_leaves_of(32, numbers(0, 3000)),
    tree_with_leaves_of(32, numbers(3000, 3000)),
  )
  var finger = Finger<Int>.new()
  for position in positions {
    at = Int(position) % 6000
    chunk = finger.seek(root, at)
    expect chunk.items[at - chunk.start] == at
  }
}

test "a finger climbs no higher than it has to" {
  var finger = Finger<Int>.new()
  _ = finger.seek(tree_with_leaves_of(32, numbers(0, 8192)), 3000)

  // With the root gone, the leaves from 2048 to 4095 can only be reached through their parent.
  finger.path[0].node = leaf_of([])
  for at in numbers(3000, 1096) + numbers(2048, 2048).reversed() {
    chunk = finger.seek(leaf_of([]), at)
    expect chunk.items[at - chunk.start] == at
  }
}
