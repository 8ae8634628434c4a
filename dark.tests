import random
import ./helpers { reversed, tree_of }
import ./model { Sample, edges_of, sample }
import ./weakcut { Cut, CutTree, Offer }

test "a planned site's edge isn't in the cut between two other sites" {
  built = CutTree.new(3, edges_of([(0, 1, 5), (1, 2, 0)]))
  expect built.cut(0, 1) == Cut { strength: 5, edges: [0], side: [true, false, true] }
  expect built.cut(1, 0) == Cut { strength: 5, edges: [0], side: [false, true, false] }
}

test "the other edges keep their positions" {
  cut = CutTree.new(4, edges_of([(0, 2, 0), (0, 1, 5), (1, 3, 0)])).cut(0, 1)
  expect cut.strength == 5 and cut.edges == [1]
}

test "a cut keeps each of its edges that has some capacity, even 1" {
  triangle = edges_of([(0, 1, 10), (1, 2, 10), (2, 0, 10)])
  built = CutTree.new(6, triangle + edges_of([(1, 3, 1), (2, 3, 2), (3, 4, 0), (0, 5, 0)]))
  expect built.cut(0, 3).strength == 3 and built.cut(0, 3).edges == [3, 4]
  expect built.cut(1, 2).strength == 21 and built.cut(1, 2).edges == [0, 1, 3]
}

test "a planned district's edges are left out, though it has several" {
  edges = edges_of([(0, 1, 4), (1, 2, 0), (2, 3, 9), (3, 1, 0), (0, 4, 0), (0, 1, 1)])
  cut = CutTree.new(5, edges).cut(0, 1)
  expect cut.strength == 5 and cut.edges == [0, 5]
}

test "a list may come out empty" {
  cut = CutTree.new(4, edges_of([(0, 2, 0), (1, 3, 0)])).cut(0, 1)
  expect cut.strength == 0 and cut.edges == []
}

test "a dark edge can be widened, and is then listed like any other" {
  built = CutTree.new(4, edges_of([(0, 2, 0), (0, 1, 5), (1, 3, 0)]))
  plan = built.plan_for_target(0, 3, [Offer { work: :widen(2), price: 2, limit: 10 }], 4)
  expect plan.bought == [4] and plan.price == 8
  expect plan.edges == edges_of([(0, 2, 0), (0, 1, 5), (1, 3, 4)])
  cut = CutTree.new(4, plan.edges).cut(0, 3)
  expect cut.strength == 4 and cut.edges == [2]
}

test "a dark edge is listed if the pair would still be connected without it" {
  expect CutTree.new(2, edges_of([(0, 1, 0)])).cut(0, 1).edges == [0]

  // Site 2 is a way round edge 0, and site 3 is a dead end.
  built = CutTree.new(4, edges_of([(0, 1, 5), (0, 2, 0), (2, 1, 0), (1, 3, 0)]))
  expect built.cut(0, 1).edges == [0, 2] and built.cut(1, 0).edges == [0, 2]
}

// A small network in which a quarter, a half or three quarters of the edges have been made dark.
fn darkened(seed: Int) -> Sample {
  var rng = random.new(seed + 1000), given = sample(seed, 9)
  for edit edge in given.edges {
    if rng.below(4) <= seed % 3 { edge.capacity = 0 }
  }

  given
}

// Checks a cut's list against its sides, and returns the dark edges that it has.
fn dark_edges_of(given: Sample, cut: Cut) -> List<Size> {
  across = given.edges_across(cut.side)
  expect cut.edges == across.filter(at => given.edges[at].capacity > 0 or cut.edges.has(at))
  cut.edges.filter(at => given.edges[at].capacity == 0)
}

test "a cut separates its pair, and wouldn't without any one of its dark edges" {
  given = darkened(each(0..300))
  built = tree_of(given)
  for (a, b) in given.pairs() {
    cut = built.cut(a, b)
    expect not given.reached_without(cut.edges, a)[b]
    for dark in dark_edges_of(given, cut) {
      expect given.reached_without(cut.edges.filter(at => at != dark), a)[b]
    }

    expect built.cut(b, a) == reversed(cut)
  }
}

test "the weakest cut overall lists no dark edge if the network is already in pieces" {
  cut = try CutTree.new(4, edges_of([(0, 1, 0), (2, 3, 0)])).weakest_cut()
  expect cut == Cut { strength: 0, edges: [], side: [false, true, false, false] }
}

test "the weakest cut overall lists a dark edge if nothing would come apart without it" {
  cut = try CutTree.new(3, edges_of([(0, 1, 5), (1, 2, 0)])).weakest_cut()
  expect cut == Cut { strength: 0, edges: [1], side: [false, false, true] }
}

// A hundred small networks, of which some are in one piece and some aren't.
fn samples_where(is_whole: Bool) -> List<Sample> {
  all = List.filled_by(100, seed => sample(seed, 6))
  all.filter(given => given.reached_without([], 0).all(is_reached => is_reached) == is_whole)
}

test "in a network in pieces, the weakest cut overall lists nothing, and only dark edges cross it" {
  given = each(samples_where(is_whole: false))
  cut = try tree_of(given).weakest_cut()
  expect cut.edges == []
  expect given.edges_across(cut.side).all(at => given.edges[at].capacity == 0)
}

test "in a network in one piece, the weakest cut overall parts the first nodes of its two sides" {
  given = each(samples_where(is_whole: true))
  cut = try tree_of(given).weakest_cut()
  expect not given.reached_without(cut.edges, try cut.side.find(true))[try cut.side.find(false)]
}

test "the weakest cut overall leaves pieces, and wouldn't without any one of its dark edges" {
  given = darkened(each(0..600))
  cut = try tree_of(given).weakest_cut()
  expect given.reached_without(cut.edges, 0).has(false)
  for dark in dark_edges_of(given, cut) {
    expect not given.reached_without(cut.edges.filter(at => at != dark), 0).has(false)
  }
}
