// Solves a circulation problem, and picks the lowest of the levels that go with its answer.

import graph
import ./components as strong { Components }
import ./duality { Link, max_size }
import ./primal_dual { Solution }

// No level in the result is negative, and no other solution like that has any node lower.
pub fn solve(node_count: Size, links: [Link]) -> Solution {
  require node_count <= max_size, 2 * links.size <= max_size

  ends = links.map(link => (Int(link.from), Int(link.to)))
  both_ways = graph.Network.undirected(node_count, ends) else panic("links join existing nodes")

  // Flow can't circulate between components, so only the links inside them need the slow part.
  components = strong.of_links(node_count, links)
  var inner = List<Size>()
  for index, link in links {
    if components.labels[link.from] == components.labels[link.to] { inner.push(index) }
  }

  within = primal_dual.solve(node_count, inner.map(index => links[index]))
  var flows = List.filled(links.size, 0)
  for position, index in inner { flows[index] = within.flows[position] }

  levels = lowest_levels(links, flows, both_ways, components, within.levels)
  Solution { flows, levels }
}

data Visit { drop: Int, node: u32 }

fn drops_less(a: Visit, b: Visit) -> Bool { a.drop < b.drop }

// Starts every node at 0, and lifts it only as far as the flows demand. The components go in
// topological order. Inside one, `guide` already meets the demands, so this can be Dijkstra's
// algorithm on how far each node drops below its guide, and it settles each node once.
fn lowest_levels(
  links: [Link],
  flows: [Int],
  both_ways: graph.Network,
  components: Components,
  guide: [Int],
) -> List<Int> {
  var levels = List.filled(guide.size, 0), waiting = Heap<Visit>()
  for component in 0..components.count() {
    for node in components.members(component) {
      waiting.push(Visit { drop: guide[node] - levels[node], node }, drops_less)
    }

    while waiting.pop(drops_less) is some(Visit { drop, node }) {
      if drop > guide[node] - levels[node] { continue }
      for index in both_ways.out_edges(node) {
        (other, rise) = demand(links[index], flows[index], node) else continue
        if levels[node] + rise <= levels[other] { continue }

        levels[other] = levels[node] + rise
        if components.labels[other] == component {
          waiting.push(Visit { drop: guide[other] - levels[other], node: u32(other) }, drops_less)
        }
      }
    }
  }

  levels
}

// If a link keeps its other end at least some number of levels above `node`, returns that end and
// the number.
fn demand(link: Link, flow: Int, node: Size) -> (Size, Int)? {
  if link.from == node and flow < link.capacity { return (link.to, link.rise) }
  if link.to == node and flow > 0 { return (link.from, -link.rise) }
  none
}
