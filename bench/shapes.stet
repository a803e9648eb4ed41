// Draws large graphs of several shapes.
import peckingorder { Edge }
import random

// tangle:    edges between any two nodes, with no hierarchy behind them
// noisy:     a hierarchy in which one edge in twenty is reversed
// citations: unweighted edges to fairly near nodes, with one in fifty reversed
// deep:      edges to very near nodes, with one in ten reversed, so that there are many levels
// hubs:      a few nodes have most of the edges, and the weights span twelve digits
// chain:     one path, whose weights grow along it
// ring:      one loop through every node
pub type Shape = tangle | noisy | citations | deep | hubs | chain | ring

const edges_per_node = 5

pub fn draw(shape: Shape, edge_count: Size) -> List<Edge<Int>> {
  var rng = random.new(1), edges = List<Edge<Int>>()
  for index in 0..edge_count { edges.push(make_edge(shape, index, edge_count, edit rng)) }

  edges
}

fn make_edge(shape: Shape, index: Size, edge_count: Size, edit rng: random.Rng) -> Edge<Int> {
  node_count = edge_count.ceil_div(edges_per_node)
  (a, b) = (rng.below(node_count), rng.below(node_count))
  (from, to, reversed_share) = match shape {
    :tangle => (a, b, 0.0)
    :noisy => (min(a, b), max(a, b), 0.05)
    :citations => (a, a + rng.between(1, node_count.ceil_div(30)), 0.02)
    :deep => (a, a + rng.between(1, 30), 0.1)
    :hubs => (rng.below(1 + (a >> rng.below(20))), b, 0.3)
    :chain => return Edge { from: index, to: index + 1, weight: index + 1 }
    :ring => (index, (index + 1) % edge_count, 0.0)
  }

  heaviest = match shape {
    :citations => 1
    :hubs => 10.pow(rng.below(13))
    else => 1000
  }

  edge = Edge<Int> { from, to, weight: rng.between(1, heaviest) }
  if rng.chance(reversed_share) { Edge { ..edge, from: to, to: from } } else { edge }
}
