// Draws a regular graph of each kind, with about a million edges, and ranks it with each kind of
// bound. None may take many times as long as a random graph that's as large and as deep.
import peckingorder { Edge, Entry }
import random
import ../perf_tests/pace
import ../perf_tests/tiles

const side = 700

// strip:     four times as long as it's wide
// shuffled:  the edges come in any order
// triangles: each tile leads to the one diagonally beyond it too
// holes:     one edge in ten is missing
// looped:    the last tile leads back to the first
// heavy:     each weight is 1,000
// uneven:    the weights are from 1 to 3
type Kind = square | strip | shuffled | triangles | holes | looped | heavy | uneven

type Bounds = limit | loose_limit | ceilings | floors

fn draw(kind: Kind) -> List<Edge<Int>> {
  var rng = random.new(1), edges = tiles.grid(side, side)
  match kind {
    :square => {}
    :strip => edges = tiles.grid(side / 2, side * 2)
    :shuffled => rng.shuffle(edit edges)
    :triangles => for from in 0..side * (side - 1) {
      if from % side < side - 1 { edges.push(Edge { from, to: from + side + 1 }) }
    }
    :holes => edges.retain(_ => rng.chance(0.9))
    :looped => edges.push(Edge { from: side * side - 1, to: 0 })
    :heavy => for edit edge in edges { edge.weight = 1000 }
    :uneven => for edit edge in edges { edge.weight = rng.between(1, 3) }
  }

  edges
}

fn main() -> u8 {
  allowed = pace.time_layered_graph(side) * 6
  var slow_count = 0
  for kind in Kind.all {
    edges = draw(kind)
    for bounds in Bounds.all {
      (limit, entries): (Int?, List<Entry<Int>>) = match bounds {
        :limit => (side, [])
        :loose_limit => (side * 3 / 2, [])
        :ceilings => (none, tiles.twenty_ceilings(side))
        :floors => (side * side, tiles.scattered_floors(side))
      }

      name = "{kind.name}, {bounds.name}"
      if pace.rank_within(allowed, name, edges, limit, entries) is none { slow_count += 1 }
    }
  }

  if slow_count == 0 { 0 } else { 1 }
}
