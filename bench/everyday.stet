// Large networks of kinds that designers really have, and that are easy to be slow on.
import random
import ../weakcut { Edge, Offer }

// Numbers that are easy to draw again in another language. The seed has to be above 0.
pub data Draws { last: Int }

pub fn Draws.below(edit self, limit: Int) -> Int {
  @last = @last * 48_271 % 2_147_483_647
  @last % limit
}

// The same network, with its nodes and its edges in a random order.
pub fn shuffled(node_count: Size, edges: [Edge]) -> List<Edge> {
  var rng = random.new(1), names = List.filled_by(node_count, node => node)
  rng.shuffle(edit names)
  var renamed = edges.map(edge => Edge { ..edge, a: names[edge.a], b: names[edge.b] })
  rng.shuffle(edit renamed)
  renamed
}

// The first nodes are hubs in a full mesh, and each site is on two of them. The capacities are in
// bits per second.
pub fn sites_on_two_hubs(node_count: Size, hub_count: Size, seed: Int) -> List<Edge> {
  var draws = Draws { last: seed }, edges = List<Edge>()
  for a in 0..node_count {
    for b in 0..min(a, hub_count) {
      if a >= hub_count and b != a % hub_count and b != (a + 1) % hub_count { continue }
      edges.push(Edge { a, b, capacity: 1_000_000_000 * (1 + draws.below(100)) })
    }
  }

  edges
}

// An offer to widen each edge by up to 100 times, at a price from 1 to the dearest.
pub fn offers_on(edges: [Edge], dearest: Int) -> List<Offer> {
  var rng = random.new(1)
  List.filled_by(edges.size, at => Offer {
    work: :widen(at),
    price: rng.between(1, dearest),
    limit: 100 * edges[at].capacity,
  })
}

// A square grid, whose capacities are those at which real links are sold.
pub fn line_rate_grid(node_count: Size, seed: Int) -> List<Edge> {
  var draws = Draws { last: seed }, edges = List<Edge>()
  (width, rates) = (node_count.isqrt(), [1, 10, 40, 100, 400])
  for a in 1..node_count {
    if a % width > 0 {
      edges.push(Edge { a, b: a - 1, capacity: rates[draws.below(5)] })
    }

    if a >= width {
      edges.push(Edge { a, b: a - width, capacity: rates[draws.below(5)] })
    }
  }

  edges
}

// Sites at random on a square map, each with an edge to the seven or so that are near it.
pub fn sites_on_map(node_count: Size, seed: Int) -> List<Edge> {
  var draws = Draws { last: seed }, edges = List<Edge>()
  var spots = List<(Int, Int)>(), cells = Map<(Int, Int), List<Int>>()
  (width, reach) = (1000 * node_count.isqrt(), 1500)
  for _ in 0..node_count { spots.push((draws.below(width), draws.below(width))) }
  for a, (x, y) in spots {
    var nearby = List<Int>()
    for around in 0..9 {
      cell = (x / reach + around / 3 - 1, y / reach + around % 3 - 1)
      if cells.get(cell) is some(sites) { nearby.extend(sites) }
    }

    for b in nearby.sorted() {
      if (x - spots[b].0).pow(2) + (y - spots[b].1).pow(2) > reach * reach { continue }
      edges.push(Edge { a, b, capacity: 1 + draws.below(100) })
    }

    cells.get_or_insert((x / reach, y / reach), []).push(a)
  }

  edges
}

// Nodes 0 and 1 are hubs. Each site has two routers, which are joined and have a line to one each.
pub fn two_routers(node_count: Size, between: Int, line_at: fn(Int, Int) -> Int) -> List<Edge> {
  var edges = List<Edge>()
  for site in 2..node_count - 1 by 2 {
    edges.push(Edge { a: site, b: site + 1, capacity: between })
    for hub in 0..2 {
      edges.push(Edge { a: site + hub, b: hub, capacity: line_at(site, hub) })
    }
  }

  edges
}
