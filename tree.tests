//     3
//    / \
//   0   4
//  / \   \
// 2   5   1
fn example() -> Tree { Tree.new([3, 4, 0, 3, 3, 0]) }

test "each node comes after its parent" {
  expect example().order == [3, 0, 4, 2, 5, 1]
  expect example().ranks == [1, 5, 3, 0, 2, 4]
  expect Tree.new([]).order == []
}

test "a path goes up to the nearest common ancestor, and then down" {
  expect example().path(2, 1) == [2, 0, 4, 1]
  expect example().path(1, 2) == [1, 4, 0, 2]
  expect example().path(2, 5) == [2, 5]
  expect example().path(3, 5) == [0, 5]
  expect example().path(4, 4) == []
}

test "a subtree has a node and its descendants" {
  expect example().subtree(0) == [true, false, true, false, false, true]
  expect example().subtree(1) == [false, true, false, false, false, false]
  expect example().subtree(3) == [true, true, true, true, true, true]
}
