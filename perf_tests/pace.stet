// Holds `rank` to a pace that's measured on this machine, for the scripts that test its speed.
import peckingorder { Edge, Entry, Hierarchy }
import random
import tasks
import ../bench/measure { time }
import ./tiles

// How long `rank` takes on a random graph, which only ever has a few levels.
pub fn time_shallow_graph(edge_count: Size) -> Duration {
  var rng = random.new(1), edges = List<Edge<Int>>()
  for _ in 0..edge_count {
    (from, to) = (rng.below(1 + edge_count / 5), rng.below(1 + edge_count / 5))
    edges.push(Edge { from, to, weight: rng.between(1, 1000) })
  }

  time(() => peckingorder.rank(edges)).elapsed
}

// How long `rank` takes, with a limit of `side`, on a random graph that's as large and as deep as a
// square grid.
pub fn time_layered_graph(side: Int) -> Duration {
  edges = tiles.layers(side)
  time(() => peckingorder.rank(edges, side)).elapsed
}

// Returns none if ranking takes more than this much CPU time.
pub fn rank_within(
  allowed: Duration,
  name: Str,
  edges: [Edge<Int>],
  max_levels: Int?,
  entries: [Entry<Int>] = [],
) -> Hierarchy<Int>? {
  limits = tasks.Limits { cpu: :total(allowed) }
  ranking = tasks.isolated(
    limits: limits,
    () => time(() => peckingorder.rank_with(edges, entries, max_levels)),
  ) catch tasks.StopReport(report) {
    Console.print("{name}: stopped, with {allowed} allowed: {report}")
    return none
  }

  Console.print("{name}: {ranking.elapsed}, with {allowed} allowed")
  ranking.value
}
