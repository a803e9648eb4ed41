// Minimizes agony on a graph whose nodes are numbered, by way of its dual, a circulation problem.

import ./circulation
import ./primal_dual { Solution }
import ./residual { Link }

pub data Edge { from: Size, to: Size, weight: Int } where weight >= 0

// An edge brings at most two nodes, and a level limit adds two links for each node. So with this
// many edges, there are at most 5/8 as many links as the circulation solver takes.
pub const max_edges = circulation.max_size / 16

// The links that enforce a level limit have to outweigh all the edges together.
const unbreakable = Int.max_value()
pub const max_total_weight = unbreakable - 1

// Returns the lowest levels that have the least agony.
pub fn best_levels(node_count: Size, edges: [Edge], max_levels: Int?) -> List<Int> {
  require (max_levels else 1) >= 1

  solve(node_count, edges, max_levels).levels
}

// Returns a level for each node, and a flow for each edge.
fn solve(node_count: Size, edges: [Edge], max_levels: Int?) -> Solution {
  var links =
    edges.map(edge => Link { from: edge.from, to: edge.to, capacity: edge.weight, rise: 1 })

  // The lowest levels leave none empty, so a limit of one for each node can't matter.
  limit = max_levels else node_count
  if limit >= node_count { return circulation.solve(node_count, links) }

  // An extra node marks level 0. No node may be below it, or `limit` levels above it.
  ground = node_count
  for node in 0..node_count {
    links.push(Link { from: ground, to: node, capacity: unbreakable, rise: 0 })
    links.push(Link { from: node, to: ground, capacity: unbreakable, rise: 1 - limit })
  }

  var solution = circulation.solve(node_count + 1, links)
  solution.levels.truncate(node_count)
  solution.flows.truncate(edges.size)
  solution
}
