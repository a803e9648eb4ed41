// Checks in linear time that some levels are the best, given a flow along the edges as evidence.
//
// Under any levels, an edge costs at least its flow times one more than its fall. In the sum of
// those bounds, the levels cancel out at each node that sends on all it receives. So the sum bounds
// every assignment, and levels that meet it exactly can't be beaten.

part of agony

fn check(edges: [Edge], flows: [Int], levels: [Int], max_levels: Int?) -> Bool {
  claim if result { is_certified(edges, flows, levels, max_levels) }

  if flows.size != edges.size { return false }
  var excesses = List.filled(levels.size, 0)
  for index, edge in edges {
    invariant every node, amount in excesses { amount == excess(edges, flows, index, node) }
    invariant every done in 0..index { edge_agrees(edges[done], flows[done], levels) }

    flow = flows[index]
    climb = levels[edge.to] - levels[edge.from]
    if not 0 <= flow <= edge.weight { return false }
    if climb < 1 and flow < edge.weight { return false }
    if climb > 1 and flow > 0 { return false }
    excesses[edge.from] -= flow
    excesses[edge.to] += flow
  }

  for node, level in levels {
    agrees = match max_levels {
      none => level >= 0 and excesses[node] == 0
      some(limit) => 0 <= level < limit
        and (excesses[node] >= 0 or level == 0)
        and (excesses[node] <= 0 or level == limit - 1)
    }

    if not agrees { return false }
  }

  true
}

spec fn is_certified(edges: [Edge], flows: [Int], levels: [Int], max_levels: Int?) -> Bool {
  flows.size == edges.size
    and (every index, edge in edges { edge_agrees(edge, flows[index], levels) })
    and every node, level in levels {
      node_agrees(excess(edges, flows, edges.size, node), level, max_levels)
    }
}

// An edge that fails to climb is full, and one that climbs more than a level is empty.
spec fn edge_agrees(edge: Edge, flow: Int, levels: [Int]) -> Bool {
  edge.from < levels.size
    and edge.to < levels.size
    and 0 <= flow <= edge.weight
    and (fall(edge, levels) < 0 or flow == edge.weight)
    and (fall(edge, levels) >= -1 or flow == 0)
}

// Flow may only start on the bottom level and end on the top one, and only if there's a limit.
spec fn node_agrees(amount: Int, level: Int, max_levels: Int?) -> Bool {
  match max_levels {
    none => level >= 0 and amount == 0
    some(limit) =>
      0 <= level < limit and (amount >= 0 or level == 0) and (amount <= 0 or level == limit - 1)
  }
}

// What the first `count` edges carry into a node, less what they carry out.
spec fn excess(edges: [Edge], flows: [Int], count: Int, node: Int) -> Int {
  if count <= 0 or count > edges.size or count > flows.size { return 0 }
  arrives = if edges[count - 1].to == node { flows[count - 1] } else { 0 }
  leaves = if edges[count - 1].from == node { flows[count - 1] } else { 0 }
  excess(edges, flows, count - 1, node) + arrives - leaves
}

// The sum of excess times level over the first `nodes` nodes, which is how far the first `count`
// edges lift their flow.
spec fn lift(edges: [Edge], flows: [Int], count: Int, levels: [Int], nodes: Int) -> Int {
  if nodes <= 0 or nodes > levels.size { return 0 }
  lift(edges, flows, count, levels, nodes - 1)
    + excess(edges, flows, count, nodes - 1) * levels[nodes - 1]
}

proof fn certified_is_best(
  edges: [Edge],
  flows: [Int],
  levels: [Int],
  max_levels: Int?,
  other: [Int],
) {
  require is_certified(edges, flows, levels, max_levels)
  require other.size == levels.size, is_within(other, max_levels)
  claim total(edges, levels) <= total(edges, other)

  edges_meet_their_bound(edges, flows, levels, other, edges.size)

  // What's left of the flow starts on the bottom level and ends on the top, so nothing lifts it
  // more.
  prove lift(edges, flows, edges.size, other, other.size)
    <= lift(edges, flows, edges.size, levels, levels.size)
}

// An edge's penalty plus its lift is at least its flow, and exactly that if the edge agrees.
proof fn edges_meet_their_bound(
  edges: [Edge],
  flows: [Int],
  levels: [Int],
  other: [Int],
  count: Int,
) {
  require flows.size == edges.size, other.size == levels.size, 0 <= count <= edges.size
  require every index, edge in edges { edge_agrees(edge, flows[index], levels) }
  claim total(edges[..count], levels) + lift(edges, flows, count, levels, levels.size)
    <= total(edges[..count], other) + lift(edges, flows, count, other, other.size)
  decreases count

  if count == 0 {
    no_edges_lift_nothing(edges, flows, levels, levels.size)
    no_edges_lift_nothing(edges, flows, other, other.size)
  } else {
    edge = edges[count - 1]
    flow = flows[count - 1]
    edges_meet_their_bound(edges, flows, levels, other, count - 1)
    lift_of_one_edge(edges, flows, count - 1, levels, levels.size)
    lift_of_one_edge(edges, flows, count - 1, other, other.size)

    // The checked levels meet the bound exactly, and any others can only exceed it.
    prove penalty(edge, levels) + flow * levels[edge.to] - flow * levels[edge.from] == flow
    prove penalty(edge, other) + flow * other[edge.to] - flow * other[edge.from] >= flow
  }
}

proof fn no_edges_lift_nothing(edges: [Edge], flows: [Int], levels: [Int], nodes: Int) {
  claim lift(edges, flows, 0, levels, nodes) == 0
}

proof fn lift_of_one_edge(edges: [Edge], flows: [Int], index: Int, levels: [Int], nodes: Int) {
  require flows.size == edges.size, 0 <= index < edges.size, 0 <= nodes <= levels.size
  claim lift(edges, flows, index + 1, levels, nodes)
    == lift(edges, flows, index, levels, nodes)
      + (if edges[index].to < nodes { flows[index] * levels[edges[index].to] } else { 0 })
      - (if edges[index].from < nodes { flows[index] * levels[edges[index].from] } else { 0 })
  decreases nodes

  if nodes > 0 { lift_of_one_edge(edges, flows, index, levels, nodes - 1) }
}
