// Ranks one graph, and prints its numbers of edges, nodes and entries, and the most bytes that the
// program held. Its arguments are a kind of graph and a kind of bound. It only runs on Linux.
import io
import peckingorder { Edge, Entry }
import random
import ../bench/shapes
import ./tiles

// pairs: no two edges share a node, which gives the most nodes for each edge
// dense: a thousand nodes with loops, which gives the most edges for each node
// lone:  no edges, and a million nodes that only entries name
// The others are the shapes that take the solver through the most stages.
type Kind = pairs | dense | lone | chain | deep | grid | thick_grid

// ranges:   each node has a floor and a ceiling of its own
// repeated: each node has the same entry ten times
type Bounds = unbounded | two_levels | many_levels | ranges | repeated

fn draw(kind: Kind) -> List<Edge<Int>> {
  var rng = random.new(1), edges = List<Edge<Int>>()
  match kind {
    :pairs => return List.filled_by(1_000_000, at => Edge<Int> { from: 2 * at, to: 2 * at + 1 })
    :lone => return []
    :dense => for _ in 0..1_000_000 {
      edges.push(Edge { from: rng.below(1000), to: rng.below(1000) })
    }
    :chain => edges = shapes.draw(:chain, 300_000)
    :deep => edges = shapes.draw(:deep, 300_000)
    :grid => edges = tiles.grid(400, 400)
    :thick_grid => for _ in 0..8 { edges.extend(tiles.grid(300, 300)) }
  }

  for edit edge in edges { edge.weight = rng.between(500, 1000) }

  edges
}

fn peak_bytes() -> Int {
  status = io.read("/proc/self/status").utf8_lossy()
  line = status.lines().first_where(line => line.starts_with("VmHWM:")) else panic("no peak")
  1024 * (line.words().get(1)?.to_int() else panic("no number"))
}

fn main() {
  [kind_name, bounds_name] = Env.args() else panic("it takes two arguments")
  kind = Kind.from_name("{kind_name}") else panic("no such kind")
  bounds = Bounds.from_name("{bounds_name}") else panic("no such bounds")
  edges = draw(kind)
  node_count = (edges.map(edge => max(edge.from, edge.to)).max() else 999_999) + 1

  var rng = random.new(2), entries = List<Entry<Int>>()
  for node in 0..node_count {
    floor = rng.below(1000)
    match bounds {
      :ranges => entries.push(Entry { node, floor, ceiling: floor + rng.below(1000) })
      :repeated => for _ in 0..10 { entries.push(Entry { node, ceiling: 3 }) }
      else => if kind is :lone { entries.push(Entry { node }) }
    }
  }

  limit: Int? = match bounds {
    :two_levels => 2
    :many_levels => 100
    else => none
  }

  (hierarchy, highest) = peckingorder.rank_with_highest(edges, entries, limit, line_up_ends: true)
  if kind is :pairs and bounds is :two_levels {
    is_right = hierarchy.levels.all((node, level) => level == node % 2)
    if not is_right or highest != hierarchy.levels or hierarchy.total_penalty != 0 {
      panic("each pair should be on levels 0 and 1, and not free to move")
    }
  }

  Console.print("{edges.size} {hierarchy.levels.size} {entries.size} {peak_bytes()}")
}
