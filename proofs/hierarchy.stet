part of hierarchy

// A group that's strictly within another is within just one of its subgroups.
proof fn within_one_subgroup(groups: [NestedGroup], inner: Int, outer: Int) {
  require are_nested(groups), 0 <= inner < groups.size, 0 <= outer < groups.size
  claim groups[outer].subgroups.count(sub => is_within(groups, inner, sub))
    == Int(inner != outer and is_within(groups, inner, outer))
  decreases inner

  subgroups = groups[outer].subgroups
  once_if_ascending(subgroups, inner)
  if groups[inner].parent is some(parent) {
    within_one_subgroup(groups, parent, outer)
    if parent == outer {
      count_same(subgroups, sub => is_within(groups, inner, sub), sub => sub == inner)
    } else {
      count_same(
        subgroups,
        sub => is_within(groups, inner, sub),
        sub => is_within(groups, parent, sub),
      )
    }
  }
}

proof fn once_if_ascending(numbers: [Size], number: Int) {
  require ascends(numbers)
  claim numbers.count(each => each == number) <= 1
}
