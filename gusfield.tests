test "hubs take their turns first, and then a higher degree goes before a lower" {
  degrees = [Int.max_value(), 1, 0]
  keys = [true, false].flat_map(is_hub => degrees.map(degree => turn_key(is_hub, degree)))
  expect keys.is_sorted() and Set.of(keys).size == keys.size
}
