part of hierarchy

// A group that's strictly within another is within just one of its subgroups.
proof fn within_one_subgroup(groups: [NestedGroup], inner: Int, outer: Int) {
  require are_nested(groups), 0 <= inner < groups.size, 0 <= outer < groups.size
  claim groups[outer].subgroups.count(sub => is_within(groups, inner, sub))
    == Int(inner != outer and is_within(groups, inner, outer))
  decreases inner

  subgroups = groups[outer].subgroups
  once_if_ascending(subgroups, inner)
  if groups[inner].parent is some(parent) {
    within_one_subgroup(groups, parent, outer)
    if parent == outer {
      count_same(subgroups, sub => is_within(groups, inner, sub), sub => sub == inner)
    } else {
      count_same(
        subgroups,
        sub => is_within(groups, inner, sub),
        sub => is_within(groups, parent, sub),
      )
    }
  }
}

proof fn once_if_ascending(numbers: [Size], number: Int) {
  require ascends(numbers)
  claim numbers.count(each => each == number) <= 1
}

// A link shares the group of its next join if the two tie. Otherwise it's the top of a new group,
// whose parent is that join's. This covers the links that have been given groups so far.
spec fn are_made_from(
  groups: [NestedGroup],
  links: [Link],
  of_link: [Size?],
  group_of_link: [Size],
  tops: [Size],
) -> Bool {
  tops.size == groups.size
    and group_of_link.size <= links.size
    and of_link.size == links.size
    and (every at, group in group_of_link {
      group < groups.size and groups[group].strength == links[at].strength and match of_link[at] {
        some(join) => join < at
          and if links[join].strength == links[at].strength {
            group == group_of_link[join] and tops[group] != at
          } else {
            tops[group] == at and groups[group].parent == group_of_link[join]
          }
        none => tops[group] == at and groups[group].parent is none
      }
    })
    and every group, top in tops { top < group_of_link.size and group_of_link[top] == group }
}

// Each of these nodes is a lone node of its first join's group, and there are no other lone nodes.
spec fn are_placed(groups: [NestedGroup], of_node: [Size?], group_of_link: [Size]) -> Bool {
  (every node, join in of_node {
    if join is some(at) {
      at < group_of_link.size
        and group_of_link[at] < groups.size
        and groups[group_of_link[at]].lone_nodes.has(node)
    }
  })
    and every group, nested in groups {
      every node in nested.lone_nodes {
        node < of_node.size
          and of_node[node] is some(at)
          and at < group_of_link.size
          and group_of_link[at] == group
      }
    }
}

// All that `of_links` has worked out by its end.
spec data Build {
  groups: List<NestedGroup>,
  links: List<Link>,
  of_node: List<Size?>,
  of_link: List<Size?>,
  group_of_link: List<Size>,
  tops: List<Size>,
}

spec fn Build.is_done(self) -> Bool {
  @group_of_link.size == @links.size
    and are_between(@links, @of_node.size)
    and @links.sorted((one, other) => one.strength < other.strength)
    and are_joins(@links, 0, @of_node, @of_link)
    and are_nested(@groups)
    and are_made_from(@groups, @links, @of_link, @group_of_link, @tops)
    and are_placed(@groups, @of_node, @group_of_link)
    and @of_node.size <= 1 << 48
}

proof fn groups_follow_links(build: Build) {
  require build.is_done()
  claim are_groups_of(build.groups, build.links, build.of_node.size)

  groups = build.groups
  links = build.links
  prove every group, top in build.tops {
    every node in 0..build.of_node.size {
      has_member(groups, group, node) == is_in(links, top, node)
    }
  } by {
    member_if_in(build, top, node)
    in_if_member(build, group, node)
  }

  prove every group, top in build.tops {
    every a in 0..build.of_node.size {
      every b in 0..build.of_node.size {
        if is_in(links, top, a) {
          is_in(links, top, b) == are_joined(links, a, b, groups[group].strength)
        }
      }
    }
  } by {
    joined_if_same_piece(links, top, a, b)
    top_is_whole(build, group, a, b)
  }

  prove every group, top in build.tops {
    every other, earlier in build.tops {
      every node in 0..build.of_node.size {
        if earlier < top and is_in(links, top, node) and is_in(links, earlier, node) {
          groups[other].strength != groups[group].strength
        }
      }
    }
  } by {
    prove is_in(links, earlier, links[top].a)
  }
}

proof fn pieces_grow(links: [Link], later: Int, earlier: Int, a: Int, b: Int) {
  require 0 <= earlier <= later <= links.size
  claim if piece(links, later, a) == piece(links, later, b) {
    piece(links, earlier, a) == piece(links, earlier, b)
  }

  decreases later - earlier

  if earlier < later { pieces_grow(links, later, earlier + 1, a, b) }
}

proof fn joined_if_same_piece(links: [Link], from: Int, a: Int, b: Int) {
  require 0 <= from < links.size, links.sorted((one, other) => one.strength < other.strength)
  claim if piece(links, from, a) == piece(links, from, b) {
    are_joined(links, a, b, links[from].strength)
  }
}

// No link of a group's strength or more leads out of its top's piece.
proof fn top_is_whole(build: Build, group: Int, a: Int, b: Int) {
  require build.is_done(), 0 <= group < build.groups.size
  require 0 <= a < build.of_node.size, 0 <= b < build.of_node.size
  claim if is_in(build.links, build.tops[group], a)
      and are_joined(build.links, a, b, build.groups[group].strength) {
    is_in(build.links, build.tops[group], b)
  }

  links = build.links
  top = build.tops[group]
  side = range_list(0, build.of_node.size).map(node => is_in(links, top, node))
  prove every at, link in links {
    if link.strength >= links[top].strength {
      is_in(links, top, link.a) == is_in(links, top, link.b)
    }
  } by {
    if at >= top {
      pieces_grow(links, at, top, link.a, link.b)
    } else {
      pieces_grow(links, top, at, link.a, links[top].a)
      pieces_grow(links, top, at, link.b, links[top].a)
    }
  }

  prove every link in links {
    if link.strength >= links[top].strength { not separates(side, link.a, link.b) }
  }

  prove if is_in(links, top, a) and not is_in(links, top, b) { separates(side, a, b) }
}

proof fn member_if_in(build: Build, at: Int, node: Int) {
  require build.is_done(), 0 <= at < build.links.size, 0 <= node < build.of_node.size
  claim if is_in(build.links, at, node) { has_member(build.groups, build.group_of_link[at], node) }

  if is_in(build.links, at, node) and build.of_node[node] is some(first) {
    pieces_grow(build.links, first, at, node, build.links[first].a)
    within_if_in(build, first, at)
  }
}

proof fn within_if_in(build: Build, inner: Int, outer: Int) {
  require build.is_done(), 0 <= outer <= inner < build.links.size
  require is_in(build.links, outer, build.links[inner].a)
  claim is_within(build.groups, build.group_of_link[inner], build.group_of_link[outer])
  decreases inner

  if inner != outer and build.of_link[inner] is some(join) {
    pieces_grow(build.links, join, outer, build.links[inner].a, build.links[join].a)
    within_if_in(build, join, outer)
  }
}

proof fn in_if_member(build: Build, group: Int, node: Int) {
  require build.is_done(), 0 <= group < build.groups.size, 0 <= node < build.of_node.size
  claim if has_member(build.groups, group, node) { is_in(build.links, build.tops[group], node) }

  if build.of_node[node] is some(first)
      and is_within(build.groups, build.group_of_link[first], group) {
    in_if_within(build, first, group, node)
  }
}

proof fn in_if_within(build: Build, at: Int, group: Int, node: Int) {
  require build.is_done(), is_in(build.links, at, node)
  require is_within(build.groups, build.group_of_link[at], group)
  claim is_in(build.links, build.tops[group], node)
  decreases at

  if at != build.tops[group] and build.of_link[at] is some(join) {
    pieces_grow(build.links, at, join, node, build.links[at].a)
    in_if_within(build, join, group, node)
  }
}

proof fn order_is_ignored(groups: [NestedGroup], sorted: [Link], given: [Link], node_count: Int) {
  require is_permutation(sorted, given), are_groups_of(groups, sorted, node_count)
  claim are_groups_of(groups, given, node_count)

  prove every group in groups {
    every a in 0..node_count {
      every b in 0..node_count {
        are_joined(sorted, a, b, group.strength) == are_joined(given, a, b, group.strength)
      }
    }
  }
}

pub proof fn member_is_under_top(groups: [NestedGroup], at: Int, node: Int, top: Int) {
  require has_each_node_once(groups), 0 <= top < groups.size, groups[top].parent is none
  require has_member(groups, at, node)
  claim has_member(groups, top, node) == is_within(groups, at, top)

  prove every inner in 0..groups.size {
    if is_within(groups, inner, at) { is_within(groups, inner, top) == is_within(groups, at, top) }
  }
}
