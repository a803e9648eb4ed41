// Lines up the ends. An end is a node that some edge leads into, and that none leads out of.

part of agony

// Moves each end up to the top level, or to its ceiling if that's lower.
pub fn with_ends_raised(ranges: [Range], edges: [Edge], levels: [Int]) -> List<Int> {
  top = levels.max() else 0
  ends = find_ends(ranges.size, edges)
  List.filled_by(ranges.size, node => {
    if ends[node] { min(ranges[node].ceiling, top) } else { levels[node] }
  })
}

// Says whether each node is an end. Self-edges and edges with no weight don't count either way.
fn find_ends(node_count: Size, edges: [Edge]) -> List<Bool> {
  var is_entered = List.filled(node_count, false), is_left = List.filled(node_count, false)
  for edge in edges {
    if edge.weight == 0 or edge.from == edge.to { continue }
    is_entered[edge.to] = true
    is_left[edge.from] = true
  }

  List.filled_by(node_count, node => is_entered[node] and not is_left[node])
}
