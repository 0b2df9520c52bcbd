// Blocks 1, 3 and 2 are a cycle, and so are 0 and 4. Block 5 is free.
const disk: [u32; 6] = [4, 3, 1, 2, 0, 5]

// Takes one step from the root, and then this walk.
fn size_with(root: u32, walk: Walk) -> Size {
  var ring = Ring(disk)
  ring.restart(root)
  ring.walk_to(disk[root])
  ring.add(walk)
  ring.size
}

test "a ring takes only the walk that comes next, and has nothing below its root" {
  expect size_with(1, Walk { first: 3, size: 2, lowest: 2, end: 1 }) == 3
  expect size_with(1, Walk { first: 2, size: 1, lowest: 2, end: 1 }) fails Tangled {}
  expect size_with(1, Walk { first: 3, size: 3, lowest: 1, end: 3 }) fails Tangled {}
  expect size_with(2, Walk { first: 1, size: 2, lowest: 1, end: 2 }) fails Tangled {}
}

test "a walk that never comes back to its root is given up" {
  var ring = Ring([1, 2, 1, 3])
  ring.restart(0)
  expect ring.walk_to(0) fails Tangled {}
}
