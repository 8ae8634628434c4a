import ./model { edges_of }

// A law about paths would say nothing if it took no list for a path.
test "the law about paths follows a real one, and no other" {
  edges = edges_of([(0, 1, 5), (1, 2, 3), (2, 3, 4)])
  listed = CutTree.new(4, edges).links()
  path = [5, 3, 4].filter_map(strength => listed.find_where(link => link.strength == strength))
  expect smallest_along(4, edges, 0, 3, path.map(at => Size(at))) == 3
  expect smallest_along(4, edges, 0, 1, [path[0]]) == 5
  expect smallest_along(4, edges, 0, 3, [path[0], path[2]]) is none
  expect smallest_along(4, edges, 0, 1, [path[0], path[1], path[1]]) is none
}
