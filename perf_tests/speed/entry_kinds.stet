// Ranks graphs of each shape with entries of each kind. None may take many times as long as a
// ranking without them. Its argument is the number of edges.
import peckingorder { Edge, Entry, max_bound }
import random
import ../pace
import ../../bench/measure
import ../../bench/shapes { Shape }

// What share of the nodes have an entry. Its bounds are drawn from the whole range.
table Known | share: F64 {
  floors    | 1.0
  ranges    | 1.0
  few_pins  | 0.002
  many_pins | 0.1
}

fn draw_entries(known: Known, nodes: [Int]) -> List<Entry<Int>> {
  var rng = random.new(2), entries = List<Entry<Int>>()
  for node in nodes {
    if not rng.chance(known.share) { continue }
    floor = rng.between(0, max_bound)
    ceiling: Int? = match known {
      :floors => none
      :ranges => rng.between(floor, max_bound)
      :few_pins | :many_pins => floor
    }

    entries.push(Entry { node, floor, ceiling })
  }

  entries
}

// Scales the weights down, if they're too heavy for the highest floor.
fn lighten(edit edges: [Edge<Int>]) {
  divisor = edges.sum(edge => edge.weight).ceil_div(peckingorder.max_total_weight / (max_bound + 1))
  for edit edge in edges { edge.weight /= divisor }
}

fn count_slow_entries(shape: Shape, edges: [Edge<Int>]) -> Int {
  nodes = peckingorder.rank(edges).levels.keys()
  limited = measure.time(() => peckingorder.rank(edges, 1000)).elapsed
  Console.print("{shape.name}, limit 1000: {limited}")

  // A limit on a chain is solved in one round, which is too quick to hold other work to.
  allowed = max(limited, pace.time_shallow_graph(edges.size)) * 20
  var slow_count = 0
  for known in Known.all {
    name = "{shape.name}, {known.name}"
    if pace.rank_within(allowed, name, edges, none, draw_entries(known, nodes)) is none {
      slow_count += 1
    }
  }

  slow_count
}

fn main() -> u8 {
  edge_count = measure.requested_edge_count(40_000) else return 2
  var slow_count = 0
  for shape in Shape.all {
    var edges = shapes.draw(shape, edge_count)
    lighten(edit edges)
    slow_count += count_slow_entries(shape, edges)
  }

  if slow_count == 0 { 0 } else { 1 }
}
