import graph
import ./helpers { reversed, tree_of }
import ./model { edges_of, sample }
import ./shapes { Capacities, MediumCount, Shape, shaped }

// Two triangles, 0-1-2 and 3-4-5, with two thin edges between them. Node 6 has no edges.
fn triangles() -> CutTree {
  left = edges_of([(0, 1, 10), (1, 2, 10), (2, 0, 10)])
  right = edges_of([(3, 4, 7), (4, 5, 7), (5, 3, 7)])
  CutTree.new(7, left + right + edges_of([(0, 3, 1), (4, 1, 2)]))
}

test "a strength counts every route between the two nodes" {
  expect triangles().strength(0, 1) == 21
  expect triangles().strength(4, 5) == 14
  expect triangles().strength(2, 5) == 3
  expect triangles().strength(6, 0) == 0
}

test "a question has to be about two different nodes of the network" {
  stranger = each(-1, 7, Int.min_value(), Int.max_value())
  expect triangles().strength(stranger, 0) fails PairError.unknown_node(stranger)
  expect triangles().strength(0, stranger) fails PairError.unknown_node(stranger)
  expect triangles().strength(2, 2) fails :same_node(2)
  expect "{PairError.unknown_node(9)}" == "node 9 isn't in the network"
  expect "{PairError.same_node(2)}" == "node 2 can't be separated from itself"
}

// Nodes 0 and 1 are hubs, and the sites 2, 3 and 4 are in a line.
fn line_on_hubs() -> CutTree {
  CutTree.new(5, edges_of([(0, 1, 50), (2, 3, 100), (3, 4, 30), (2, 0, 4), (4, 1, 7), (3, 0, 2)]))
}

test "sites in a line on two hubs are cut from each other, and most easily from the hubs" {
  built = line_on_hubs()
  expect built.strength(2, 3) == 104 and built.strength(0, 1) == 56 and built.strength(2, 0) == 13
  expect built.cut(3, 4)
    == Cut { strength: 36, edges: [2, 3, 5], side: [false, false, true, true, false] }
  weakest = try built.weakest_cut()
  expect weakest.strength == 13 and weakest.edges == [3, 4, 5]
}

test "a pair with two faults is refused for its first unknown node, by every question" {
  (built, (a, b)) = (line_on_hubs(), each((9, -1), (-1, 9), (9, 9)))
  expect built.strength(a, b) fails PairError.unknown_node(a)
  expect built.cut(a, b) fails PairError.unknown_node(a)
  expect built.plan_for_target(a, b, [], 1) fails PairError.unknown_node(a)
  expect built.plan_for_budget(a, b, [], 1) fails PairError.unknown_node(a)
}

test "an invalid network gets no tree" {
  expect CutTree.new(2, edges_of([(0, 2, 1)])) fails NetworkError.unknown_node(0)
}

test "a network of no nodes or of one has no links" {
  expect CutTree.new(0, []).links() == []
  expect CutTree.new(1, edges_of([(0, 0, 5)])).links() == []
}

test "a strength can be as large as an Int" {
  most = Int.max_value()
  built = CutTree.new(4, edges_of([(0, 1, most - 1), (1, 0, 1), (2, 3, most)]))
  expect built.strength(0, 1) == most and built.strength(3, 2) == most
  expect built.strength(1, 2) == 0
}

test "every strength is the least capacity of any split between the pair" {
  given = sample(each(0..300), 7)
  built = tree_of(given)
  for (a, b) in given.pairs() { expect built.strength(a, b) == given.strength(a, b) }
}

test "in larger networks, strengths agree with the graph library's flows" {
  drawn = sample(each(0..60), 60)
  edges = drawn.edges.map(edge => Edge { ..edge, capacity: edge.capacity % 1000 })
  built = CutTree.new(drawn.node_count, edges)
  reference = try graph.Network.undirected(drawn.node_count, edges.map(edge => (edge.a, edge.b)))
  capacities = edges.map(edge => u32(edge.capacity))
  for link in built.links() {
    expect link.strength == reference.max_flow(link.a, link.b, capacities).total
  }
}

test "networks of 500 nodes get their trees, whatever their shapes and capacities" {
  given = shaped(1, 500, each(Shape.all), each(Capacities.all))
  built = tree_of(given)
  for a in 1..given.node_count by 25 { expect built.strength(a, a - 1) == given.max_flow(a, a - 1) }
}

// Flows go far enough here to be sent downhill, which those in the networks above seldom do.
test "large grids get their trees, whatever their capacities" {
  given = shaped(1, 1600, :grid, each(Capacities.all))
  built = tree_of(given)
  for a in 1..given.node_count by 400 {
    expect built.strength(a, a - 1) == given.max_flow(a, a - 1)
  }
}

// The seed is generated, so `stet test --for 5m` goes on to new networks.
test "each link has the value of a maximum flow between its ends" (
  seed: Int,
  node_count: MediumCount,
  shape: Shape,
  capacities: Capacities,
) {
  given = shaped(seed, node_count, shape, capacities)
  for link in tree_of(given).links() { expect link.strength == given.max_flow(link.a, link.b) }
}

test "the links form a tree, and a strength is the smallest value on its path" {
  given = sample(each(0..60), 20)
  built = tree_of(given)
  links = built.links()
  expect links.size == given.node_count - 1
  for (a, b) in given.pairs() {
    expect smallest_on_path(links, a, b, none) == built.strength(a, b)
  }
}

// Searches the links for a path that doesn't start by going back, and returns its smallest value.
fn smallest_on_path(links: [Link], from: Int, to: Int, came_from: Int?) -> Int? {
  if from == to { return Int.max_value() }
  for link in links {
    next = if link.a == from { link.b } else if link.b == from { link.a } else { continue }
    if next != came_from and smallest_on_path(links, next, to, from) is some(rest) {
      return min(link.strength, rest)
    }
  }

  none
}

test "a cut names its edges, and has the first node's side flagged" {
  side: List<Bool> = [false, false, false, true, true, true, false]
  expect triangles().cut(5, 2) == Cut { strength: 3, edges: [6, 7], side }
  expect triangles().cut(2, 5).side == side.map(is_inside => not is_inside)
  expect triangles().cut(2, 2) fails :same_node(2)
  expect triangles().cut(2, 7) fails PairError.unknown_node(7)
}

test "a cut has parallel edges, even a dark one, but no edge from a node to itself" {
  built = CutTree.new(2, edges_of([(0, 1, 4), (0, 0, 9), (1, 0, 0), (1, 0, 4)]))
  expect built.cut(0, 1) == Cut { strength: 8, edges: [0, 2, 3], side: [true, false] }
}

test "removing a cut's edges separates the pair, and their capacities add up to the strength" {
  given = sample(each(0..100), 12)
  built = tree_of(given)
  for (a, b) in given.pairs() {
    cut = built.cut(a, b)
    expect not given.reached_without(cut.edges, a)[b]
    expect cut.side[a] and not cut.side[b]
    expect cut.strength == built.strength(a, b)
    expect cut.edges.sum(at => given.edges[at].capacity) == cut.strength
  }
}

test "tied cuts come out the same for the same edges, whatever was asked before" {
  given = shaped(each(0..3), 16, each(Shape.all), each(Capacities.equal, :tied_at_the_limit))
  first = tree_of(given)
  cuts = given.pairs().map(((a, b)) => first.cut(a, b))
  second = tree_of(given)
  expect second.weakest_cut() == first.weakest_cut()
  for at, (a, b) in reverse given.pairs() { expect second.cut(a, b) == cuts[at] }
}

test "the ends of a chain get one of its two tied cuts, either way round" {
  built = CutTree.new(3, edges_of([(0, 1, 10), (1, 2, 10)]))
  cut = built.cut(0, 2)
  expect cut == Cut { strength: 10, edges: [0], side: [true, false, false] }
    or cut == Cut { strength: 10, edges: [1], side: [true, true, false] }
  expect built.cut(2, 0) == reversed(cut)
}

test "two nodes across a ring get one of its four tied cuts, either way round" {
  built = CutTree.new(4, edges_of([(0, 1, 10), (1, 2, 10), (2, 3, 10), (3, 0, 10)]))
  cut = built.cut(1, 3)
  expect cut.strength == 20 and cut.edges is [0, 1] | [0, 2] | [1, 3] | [2, 3]
  expect built.cut(3, 1) == reversed(cut)
}

test "every pair gets the same cut either way round, however many tie" {
  given = shaped(each(0..3), 16, each(Shape.all), each(Capacities.equal, :few_values))
  built = tree_of(given)
  for (a, b) in given.pairs() { expect built.cut(b, a) == reversed(built.cut(a, b)) }
}

test "the weakest cut overall is as weak as the weakest pair's, and splits the network" {
  given = sample(each(0..100), 6)
  cut = try tree_of(given).weakest_cut()
  expect given.pairs().map(((a, b)) => given.strength(a, b)).min() == cut.strength
  expect cut.edges.sum(at => given.edges[at].capacity) == cut.strength
  expect given.pairs().any(((a, b)) => {
    cut.side[a] != cut.side[b] and not given.reached_without(cut.edges, a)[b]
  })
}

test "a network in pieces has a weakest cut of no edges, and a lone node has none at all" {
  cut = try triangles().weakest_cut()
  expect cut.strength == 0 and cut.edges == []
  expect CutTree.new(each(0, 1), []).weakest_cut() is none
}

test "groups split as the threshold rises, and a strength that equals it is enough" {
  expect triangles().groups(each(Int.min_value(), 0)).members == [[0, 1, 2, 3, 4, 5, 6]]
  expect triangles().groups(each(1, 3)).members == [[0, 1, 2, 3, 4, 5], [6]]
  expect triangles().groups(4).members == [[0, 1, 2], [3, 4, 5], [6]]
  expect triangles().groups(21).group_of == [0, 0, 1, 2, 3, 4, 5]
  expect triangles().groups(Int.max_value()).members.size == 7
  expect CutTree.new(0, []).groups(1).members == []
}

test "two nodes share a group exactly when their strength meets the threshold" {
  given = sample(each(0..100), 6)
  built = tree_of(given)
  strengths = given.pairs().map(((a, b)) => given.strength(a, b))
  for threshold in Set.of(strengths + strengths.map(strength => strength + 1)) {
    found = built.groups(threshold)
    expect found.members.sum(members => members.size) == given.node_count
    for at, (a, b) in given.pairs() {
      expect (found.group_of[a] == found.group_of[b]) == (strengths[at] >= threshold)
      expect found.members[found.group_of[a]].has(b) == (strengths[at] >= threshold)
    }
  }
}

test "groups and their members go by their lowest nodes, and not by their places in the tree" {
  built = CutTree.new(6, edges_of([(5, 1, 9), (5, 3, 9), (4, 0, 7), (4, 5, 1), (2, 5, 1)]))
  expect built.groups(2)
    == Groups { group_of: [0, 1, 2, 1, 0, 1], members: [[0, 4], [1, 3, 5], [2]] }
}

test "the hierarchy has each group once, inside the one that it splits from" {
  nested = triangles().hierarchy()
  expect nested.groups == [
    NestedGroup { strength: 0, parent: none, subgroups: [1], lone_nodes: [6] },
    NestedGroup { strength: 3, parent: 0, subgroups: [2, 4] },
    NestedGroup { strength: 14, parent: 1, subgroups: [3], lone_nodes: [5] },
    NestedGroup { strength: 15, parent: 2, lone_nodes: [3, 4] },
    NestedGroup { strength: 20, parent: 1, subgroups: [5], lone_nodes: [2] },
    NestedGroup { strength: 21, parent: 4, lone_nodes: [0, 1] },
  ]

  expect nested.members(4) == [0, 1, 2]
  expect CutTree.new(each(0, 1), []).hierarchy().groups == []
}

test "a group that falls apart all at once has only lone nodes" {
  built = CutTree.new(4, edges_of([(0, 1, 10), (1, 2, 10), (2, 3, 10), (3, 0, 10)]))
  expect built.hierarchy().groups
    == [NestedGroup { strength: 20, parent: none, subgroups: [], lone_nodes: [0, 1, 2, 3] }]
  expect built.groups(20).members.size == 1 and built.groups(21).members.size == 4
}

test "nodes with no edges at all are linked, and are one group, at a strength of 0" {
  built = CutTree.new(3, [])
  expect built.links().map(link => link.strength) == [0, 0]
  expect built.hierarchy().groups
    == [NestedGroup { strength: 0, parent: none, lone_nodes: [0, 1, 2] }]
  expect built.groups(0).members.size == 1 and built.groups(1).members.size == 3
}

test "at any threshold, the hierarchy has the same groups as asking for that threshold" {
  built = tree_of(sample(each(0..100), 25))
  nested = built.hierarchy()
  strengths = built.links().map(link => link.strength)
  for threshold in Set.of(strengths + strengths.map(strength => strength + 1)) {
    var found = List<List<Size>>()
    for at, group in nested.groups {
      has_split_off = group.parent.map(outer => nested.groups[outer].strength < threshold) else true
      if has_split_off and threshold <= group.strength { found.push(nested.members(at)) }
    }

    expect found.sorted() == built.groups(threshold).members.filter(members => members.size > 1)
  }
}

test "the hierarchy has the groups that plain flows give, each with its least strength" {
  given = shaped(each(0..3), 14, each(Shape.all), each(Capacities.all))
  nested = tree_of(given).hierarchy()
  found =
    List.filled_by(nested.groups.size, at => (i128(nested.groups[at].strength), nested.members(at)))
  expect found.sorted() == given.nested_groups()
}

test "a subgroup is stronger than its parent, and the groups are in order of strength" {
  nested = tree_of(sample(each(0..100), 25)).hierarchy().groups
  expect nested.map(group => group.strength).is_sorted()
  for at, group in nested {
    expect (group.parent is none) == (at == 0)
    expect group.subgroups.size + group.lone_nodes.size >= 2
    if group.parent is some(outer) {
      expect nested[outer].subgroups.has(at) and nested[outer].strength < group.strength
    }
  }
}

type SmallNode = Int where 0 <= it < 6

// Capacities may be negative or huge here, which those of `sample` never are.
test "any list of edges is refused or gets a tree" (triples: List<(SmallNode, SmallNode, Int)>) {
  edges = triples.map(((a, b, capacity)) => Edge { a, b, capacity })
  built = CutTree.new(6, edges) catch e {
    match e {
      :unknown_node(_) => expect false
      :negative_capacity(at) => expect edges[at].capacity < 0
      :too_much_capacity(node) => {
        at_node = edges.filter(edge => (edge.a == node) != (edge.b == node) and edge.capacity > 0)
        expect at_node.sum(edge => i128(edge.capacity)) > Int.max_value()
      }
    }

    return
  }

  expect built.links().size == 5
}
