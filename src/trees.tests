test "sharing and cycles are refused, even in a payload" {
  expect is_tree([[1, 2], [], []], [0, 1, 2], 0)
  expect not is_tree([[1, 1], []], [0, 1], 0)
  expect not is_tree([[1, 2], [0], []], [0, 1, 2], 0)
  expect not is_tree([[1, 2], [3], [3], []], [0, 1, 2], 0)
  expect not is_tree([[1], [], [2, 1]], [0, 1, 2], 0)
}

test "every tree is accepted" (parents: List<u8>) {
  var targets: List<List<Int>> = [[]]
  for index, parent in parents {
    targets[Int(parent) % (index + 1)].push(index + 1)
    targets.push([])
  }

  expect is_tree(targets, List.filled_by(targets.size, node => node), 0)
}
