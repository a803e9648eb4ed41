// Draws a deep graph of each kind, and ranks it with each kind of limit. None may take many times
// as long as a shallow graph of its size does.
import peckingorder { Edge }
import random
import ../pace

const forward_edges = 36_000

// In a chain, each node leads to the next. In a band, it leads to three of the next ten.
type Spine = chain | band

// equal: a million each
// even:  from 1 to 1,000
// hill:  heaviest in the middle of the graph, and lightest at its ends
// wide:  from one digit to twelve
type Weights = equal | even | hill | wide

// How many nodes have an edge back to any earlier one, with a weight of 1.
table Upsets | share: F64 {
  no_upsets  | 0.0
  few        | 0.001
  many       | 1.0
}

fn draw_edges(spine: Spine, weights: Weights, upsets: Upsets) -> List<Edge<Int>> {
  (edges_per_node, reach) = if spine is :chain { (1, 1) } else { (3, 10) }
  node_count = forward_edges / edges_per_node
  var rng = random.new(1), edges = List<Edge<Int>>()
  for from in 0..node_count {
    for _ in 0..edges_per_node {
      weight = match weights {
        :equal => 1_000_000
        :even => rng.between(1, 1000)
        :hill => min(from + 1, node_count - from)
        :wide => rng.between(1, 10.pow(rng.below(13)))
      }

      edges.push(Edge { from, to: from + rng.between(1, reach), weight })
    }

    if rng.chance(upsets.share) { edges.push(Edge { from, to: rng.below(from + 1) }) }
  }

  rng.shuffle(edit edges)
  edges
}

fn main() -> u8 {
  var slow_count = 0
  for spine in Spine.all {
    for weights in Weights.all {
      for upsets in Upsets.all {
        edges = draw_edges(spine, weights, upsets)
        allowed = pace.time_shallow_graph(edges.size) * 40
        limits: List<Int?> = [none, forward_edges / 10]
        for limit in limits {
          name = "{spine.name}, {weights.name}, {upsets.name}, limit {limit else 0}"
          if pace.rank_within(allowed, name, edges, limit) is none { slow_count += 1 }
        }
      }
    }
  }

  if slow_count == 0 { 0 } else { 1 }
}
