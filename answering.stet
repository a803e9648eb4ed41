// The way back from the solver: turns its levels into an answer about the caller's own nodes.

part of peckingorder

// Builds the answer from the lowest of the best levels.
fn answer_from<Node: Key + Owned>(
  take graph: Graph<Node>,
  lowest: [Int],
  line_up_ends: Bool,
) -> Hierarchy<Node> {
  // A plain `require`, since a Map's `size` is ordinary code (DEVELOPING.md, "Editing a proof").
  require graph.nodes.size == graph.ranges.size
  proved require agony.is_rankable(graph.ranges, graph.edges)
  proved require agony.is_answer(graph.ranges, graph.edges, lowest)
  claim never panics
  claim is_built_from(result, old graph, lowest, line_up_ends)

  if not line_up_ends { return hierarchy_of(graph, lowest) }
  lined_up = agony.with_ends_raised(graph.ranges, graph.edges, lowest)
  hierarchy_of(graph, lined_up)
}

fn hierarchy_of<Node: Key + Owned>(take graph: Graph<Node>, levels: [Int]) -> Hierarchy<Node> {
  // A plain `require`, since a Map's `size` is ordinary code (DEVELOPING.md, "Editing a proof").
  require graph.nodes.size == graph.ranges.size
  proved require agony.is_rankable(graph.ranges, graph.edges)
  proved require levels.size == graph.ranges.size
  proved require every level in levels { 0 <= level < agony.max_floor + levels.size }
  proved require agony.total(graph.edges, levels) <= max_total_weight
  claim never panics
  claim describes(result, old graph, levels)

  offenders = find_offenders(graph.edges, levels)
  Hierarchy {
    levels: with_levels(take graph.nodes, levels),
    total_penalty: offenders.sum(offender => offender.penalty),
    total_weight: graph.total_weight,
    offenders,
  }
}

fn with_levels<Node: Key + Owned>(take nodes: Map<Node, Int>, levels: [Int]) -> Map<Node, Int> {
  require levels.size == nodes.size
  claim names_levels(result, old nodes, levels)

  var named = nodes
  for number, level in levels { named.value_at(number) = level }

  named
}

fn find_offenders(edges: [agony.Edge], levels: [Int]) -> List<Offender> {
  proved require every edge in edges { edge.from < levels.size and edge.to < levels.size }
  proved require every level in levels { 0 <= level < agony.max_floor + levels.size }
  proved require agony.total(edges, levels) <= max_total_weight
  claim never panics
  claim lists_numbered_offenders(edges, edges.size, levels, result)
  claim every offender in result { offender.penalty >= 0 }
  claim result.sum(offender => offender.penalty) == agony.total(edges, levels)

  var offenders = List<Offender>()
  for index, edge in edges {
    invariant offenders.sum(offender => offender.penalty) == agony.total(edges[..index], levels)

    fall = levels[edge.from] - levels[edge.to]
    if fall >= 0 {
      offenders.push(Offender { index, fall, penalty: edge.weight * (fall + 1) })
    }
  }

  offenders
}
