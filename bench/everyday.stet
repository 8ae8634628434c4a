// Large networks of kinds that designers really have, and that are easy to be slow on.
import ../weakcut { Edge }

// Nodes 0 and 1 are hubs. Each site has two routers, which are joined and have a line to one each.
pub fn two_routers(node_count: Size, between: Int, line_at: fn(Int, Int) -> Int) -> List<Edge> {
  var edges = List<Edge>()
  for site in 2..node_count - 1 by 2 {
    edges.push(Edge { a: site, b: site + 1, capacity: between })
    for hub in 0..2 {
      edges.push(Edge { a: site + hub, b: hub, capacity: line_at(site, hub) })
    }
  }

  edges
}
