// Times `rank` on large graphs of several shapes. Its argument is the number of edges, which is a
// million by default.
import peckingorder { Edge }
import ./measure { Timed }
import ./shapes { Shape }

fn report(shape: Shape, edges: [Edge<Int>], max_levels: Int?) {
  Timed { value: hierarchy, elapsed } = measure.time(() => peckingorder.rank(edges, max_levels))
  limit = if max_levels is some(count) { "limit {count}" } else { "no limit" }
  level_count = (hierarchy.levels.values().max() else -1) + 1
  outcome = "{level_count} levels, penalty {hierarchy.total_penalty}"
  Console.print("{shape.name}, {limit}: {outcome} in {elapsed.float_seconds().to_fixed(2)} s")
  _ = Stdout.flush()
}

fn main() -> u8 {
  edge_count = measure.requested_edge_count(1_000_000) else return 2
  for shape in Shape.all {
    edges = shapes.draw(shape, edge_count)
    report(shape, edges, none)
    report(shape, edges, 5)
    report(shape, edges, 1000)
  }

  0
}
