test "two nodes exchange their children, and can then be given others" {
  var parents = Parents.new(5, 0)
  parents.set(3, 1)
  parents.exchange_children(0, 1)
  expect parents.list() == [1, 1, 1, 0, 1]
  parents.set(4, 0)
  parents.exchange_children(0, 2)
  expect parents.list() == [1, 1, 1, 2, 2] and parents.of(4) == 2
}
