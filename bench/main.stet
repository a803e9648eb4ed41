// Times `rank` on large graphs of several shapes. Its argument is the number of edges, which is a
// million by default.
import peckingorder { Edge }
import ./shapes { Shape }

fn time_rank(shape: Shape, edges: [Edge<Int>], max_levels: Int?) {
  start = Clock.monotonic()
  hierarchy = peckingorder.rank(edges, max_levels)
  elapsed = Clock.monotonic() - start

  limit = if max_levels is some(count) { "limit {count}" } else { "no limit" }
  level_count = (hierarchy.levels.values().max() else -1) + 1
  outcome = "{level_count} levels, penalty {hierarchy.total_penalty}"
  Console.print("{shape.name}, {limit}: {outcome} in {elapsed.float_seconds().to_fixed(2)} s")
  _ = Stdout.flush()
}

fn main() -> u8 {
  requested = if Env.args().first() is some(argument) { argument.to_int() } else { 1_000_000 }
  edge_count = Size.of(requested else -1) else {
    Log.line("the argument is a number of edges")
    return 2
  }

  for shape in Shape.all {
    edges = shapes.draw(shape, edge_count)
    time_rank(shape, edges, none)
    time_rank(shape, edges, 5)
    time_rank(shape, edges, 1000)
  }

  0
}
