// Holds `rank` to a pace that's measured on this machine, for the scripts that test its speed.
import peckingorder { Edge, Entry, Hierarchy }
import random
import tasks

// How long `rank` takes on a random graph, which only ever has a few levels.
pub fn time_shallow_graph(edge_count: Size) -> Duration {
  var rng = random.new(1), edges = List<Edge<Int>>()
  for _ in 0..edge_count {
    (from, to) = (rng.below(1 + edge_count / 5), rng.below(1 + edge_count / 5))
    edges.push(Edge { from, to, weight: rng.between(1, 1000) })
  }

  time_ranking(edges, none)
}

pub fn time_ranking(edges: [Edge<Int>], max_levels: Int?) -> Duration {
  start = Clock.monotonic()
  _ = peckingorder.rank(edges, max_levels) catch problem { panic("{problem}") }
  Clock.monotonic() - start
}

// Returns none if ranking takes more than this much CPU time.
pub fn rank_within(
  allowed: Duration,
  name: Str,
  edges: [Edge<Int>],
  max_levels: Int?,
  entries: [Entry<Int>] = [],
) -> Hierarchy<Int>? {
  start = Clock.monotonic()
  limits = tasks.Limits { cpu: :total(allowed) }
  hierarchy = tasks.isolated(
    limits: limits,
    () => peckingorder.rank_with(edges, entries, max_levels),
  ) catch tasks.StopReport(report) {
    Console.print("{name}: stopped, with {allowed} allowed: {report}")
    return none
  }

  Console.print("{name}: {Clock.monotonic() - start}, with {allowed} allowed")
  hierarchy
}
