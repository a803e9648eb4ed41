// Lines up the ends. An end is a node that some edge leads into, and that none leads out of.

part of agony

// Moves each end up to the top level, or to its ceiling if that's lower.
pub fn with_ends_raised(ranges: [Range], edges: [Edge], levels: [Int]) -> List<Int> {
  proved require is_rankable(ranges, edges), is_answer(ranges, edges, levels)
  claim never panics
  claim are_lined_up(ranges, edges, levels, result), is_tie(ranges, edges, levels, result)

  top = levels.max() else 0
  ends = find_ends(ranges.size, edges)
  raised = List.filled_by(ranges.size, node => {
    if ends[node] { min(ranges[node].ceiling, top) } else { levels[node] }
  })

  // Raising an end only shortens the falls that cost anything.
  prove every edge in edges { penalty(edge, raised) <= penalty(edge, levels) }

  // And the total was already the least.
  prove beats(edges, levels, raised)
  raised
}

// Says whether each node is an end. Self-edges and edges with no weight don't count either way.
fn find_ends(node_count: Size, edges: [Edge]) -> List<Bool> {
  proved require every edge in edges { edge.from < node_count and edge.to < node_count }
  claim never panics
  claim result.size == node_count,
    every node in 0..node_count { result[node] == is_end(edges, node) }

  var is_entered = List.filled(node_count, false), is_left = List.filled(node_count, false)
  for index, edge in edges {
    invariant every node in 0..node_count { is_entered[node] == leads_into(edges[..index], node) }
    invariant every node in 0..node_count { is_left[node] == leads_out_of(edges[..index], node) }

    if edge.weight == 0 or edge.from == edge.to { continue }
    is_entered[edge.to] = true
    is_left[edge.from] = true
  }

  List.filled_by(node_count, node => is_entered[node] and not is_left[node])
}

pub spec fn is_end(edges: [Edge], node: Int) -> Bool {
  leads_into(edges, node) and not leads_out_of(edges, node)
}

spec fn leads_into(edges: [Edge], node: Int) -> Bool {
  any edge in edges { edge.weight > 0 and edge.to == node and edge.from != node }
}

spec fn leads_out_of(edges: [Edge], node: Int) -> Bool {
  any edge in edges { edge.weight > 0 and edge.from == node and edge.to != node }
}

pub spec fn are_lined_up(ranges: [Range], edges: [Edge], levels: [Int], raised: [Int]) -> Bool {
  top = top_of(levels)
  raised.size == levels.size == ranges.size and every node, level in raised {
    level == if is_end(edges, node) { min(ranges[node].ceiling, top) } else { levels[node] }
  }
}

// The other levels are an alternative, with the same top level.
pub spec fn is_tie(ranges: [Range], edges: [Edge], levels: [Int], other: [Int]) -> Bool {
  is_alternative(ranges, edges, levels, other) and top_of(other) == top_of(levels)
}
