// Ranks three deep graphs whose answers are known. Each has to take seconds, and not minutes.
import peckingorder { Edge }
import random
import ../pace

const node_count = 200_000

// Each node leads to three of the next ten, so there are no loops, and about 77,000 levels.
fn band() -> List<Edge<Int>> {
  var rng = random.new(1), edges = List<Edge<Int>>()
  for from in 0..node_count {
    for _ in 0..3 {
      edges.push(Edge { from, to: from + rng.between(1, 10), weight: rng.between(1, 1000) })
    }
  }

  edges
}

// A chain that's too heavy to give way, in which each node of the top half has a light edge to its
// opposite in the bottom half.
fn folded_chain() -> List<Edge<Int>> {
  var edges =
    List.filled_by(node_count - 1, from => { Edge<Int> { from, to: from + 1, weight: node_count } })

  for to in 0..node_count / 2 { edges.push(Edge { from: node_count - 1 - to, to }) }

  edges
}

fn main() -> u8 {
  loop_free = band()
  levels = peckingorder.rank(loop_free).levels
  allowed = pace.time_shallow_graph(loop_free.size) * 12

  limited = pace.rank_within(allowed, "a limit that isn't reached", loop_free, 150_000)

  weightless = loop_free + [Edge<Int> { from: node_count - 1, to: 0, weight: 0 }]
  looped = pace.rank_within(allowed, "one edge back, with no weight", weightless, none)

  // The light edges cost 2 + 4 + ... + node_count.
  half = node_count / 2
  folded = pace.rank_within(allowed, "a folded chain", folded_chain(), none)

  is_right = limited?.levels == levels
    and looped?.levels == levels
    and folded?.total_penalty == half * (half + 1)
  if is_right { 0 } else { 1 }
}
