// Carries what's proved about numbered nodes over to the caller's own names for them.

part of peckingorder

// `numbered` is `edges`, with each node replaced by its position in `nodes`.
spec fn is_numbering<Node: Key + Owned>(
  edges: [Edge<Node>],
  nodes: Map<Node, Int>,
  numbered: [agony.Edge],
) -> Bool {
  numbered.size == edges.size and every index, edge in edges {
    nodes.position(edge.from) == numbered[index].from
      and nodes.position(edge.to) == numbered[index].to
      and edge.weight == numbered[index].weight
  }
}

// Like `lists_offenders`, for the first `count` of some numbered edges.
spec fn lists_numbered_offenders(
  edges: [agony.Edge],
  count: Int,
  levels: [Int],
  offenders: [Offender],
) -> Bool {
  count <= edges.size
    and (every offender in offenders {
      offender.index < count
        and offender.fall >= 0
        and offender.fall == agony.fall(edges[offender.index], levels)
        and offender.penalty == agony.penalty(edges[offender.index], levels)
    })
    and (every at in 1..offenders.size { offenders[at - 1].index < offenders[at].index })
    and every index in 0..count {
      agony.fall(edges[index], levels) < 0 or any offender in offenders { offender.index == index }
    }
}

// A Map and a list that give each node the same level give each edge the same fall.
proof fn totals_match<Node: Key + Owned>(
  edges: [Edge<Node>],
  nodes: Map<Node, Int>,
  numbered: [agony.Edge],
  by_name: Map<Node, Int>,
  by_number: [Int],
) {
  require is_numbering(edges, nodes, numbered), by_number.size == nodes.size
  require every number, level in by_number { level == (by_name.get(nodes.key_at(number)) else 0) }
  claim every index, edge in edges {
    fall_of(edge, by_name) == agony.fall(numbered[index], by_number)
  }

  claim total_penalty_of(edges, by_name) == agony.total(numbered, by_number)
}

proof fn weights_match<Node: Key + Owned>(
  edges: [Edge<Node>],
  nodes: Map<Node, Int>,
  numbered: [agony.Edge],
) {
  require is_numbering(edges, nodes, numbered)
  claim numbered.sum(edge => edge.weight) == edges.sum(edge => edge.weight)
}

// The levels cost less than the others, or else cost the same and have no node higher.
spec fn beats<Node: Key + Owned>(
  edges: [Edge<Node>],
  levels: Map<Node, Int>,
  other: Map<Node, Int>,
) -> Bool {
  saving = total_penalty_of(edges, other) - total_penalty_of(edges, levels)
  saving > 0 or (saving == 0 and is_nowhere_above(levels, other))
}

proof fn beats_by_name<Node: Key + Copy + Owned>(
  edges: [Edge<Node>],
  nodes: Map<Node, Int>,
  numbered: [agony.Edge],
  ranges: [agony.Range],
  best: [Int],
  max_levels: Int?,
  other: Map<Node, Int>,
) {
  require is_numbering(edges, nodes, numbered), best.size == nodes.size, (max_levels else 1) >= 1
  require agony.is_answer(ranges, numbered, best), is_assignment(edges, other, max_levels)
  require total_penalty_of(edges, nodes) == agony.total(numbered, best)
  require every number, level in best { nodes.value_at(number) == level }
  claim beats(edges, nodes, other)

  by_number = nodes.keys().map(node => other.get(node) else 0)
  totals_match(edges, nodes, numbered, other, by_number)
}

proof fn loops_match<Node: Key + Owned>(
  edges: [Edge<Node>],
  nodes: Map<Node, Int>,
  numbered: [agony.Edge],
) {
  require is_numbering(edges, nodes, numbered)
  claim if agony.has_loop(numbered) { has_loop(edges) }
}
