// Carries what's proved about numbered nodes over to the caller's own names for them.

part of peckingorder

// `numbered` is `edges`, with each node replaced by its position in `nodes`.
spec fn is_numbering<Node: Key + Owned>(
  edges: [Edge<Node>],
  nodes: Map<Node, Int>,
  numbered: [agony.Edge],
) -> Bool {
  numbered.size == edges.size and every index, edge in edges {
    nodes.position(edge.from) == numbered[index].from
      and nodes.position(edge.to) == numbered[index].to
      and edge.weight == numbered[index].weight
  }
}

// Like `lists_offenders`, for the first `count` of some numbered edges.
spec fn lists_numbered_offenders(
  edges: [agony.Edge],
  count: Int,
  levels: [Int],
  offenders: [Offender],
) -> Bool {
  count <= edges.size
    and (every offender in offenders {
      offender.index < count
        and offender.fall >= 0
        and offender.fall == agony.fall(edges[offender.index], levels)
        and offender.penalty == agony.penalty(edges[offender.index], levels)
    })
    and (every at in 1..offenders.size { offenders[at - 1].index < offenders[at].index })
    and every index in 0..count {
      agony.fall(edges[index], levels) < 0 or any offender in offenders { offender.index == index }
    }
}

// A Map and a list that give each node the same level give each edge the same fall.
proof fn totals_match<Node: Key + Owned>(
  edges: [Edge<Node>],
  nodes: Map<Node, Int>,
  numbered: [agony.Edge],
  by_name: Map<Node, Int>,
  by_number: [Int],
) {
  require is_numbering(edges, nodes, numbered), by_number.size == nodes.size
  require every number, level in by_number { level == (by_name.get(nodes.key_at(number)) else 0) }
  claim every index, edge in edges {
    fall_of(edge, by_name) == agony.fall(numbered[index], by_number)
  }

  claim total_penalty_of(edges, by_name) == agony.total(numbered, by_number)
}

proof fn weights_match<Node: Key + Owned>(
  edges: [Edge<Node>],
  nodes: Map<Node, Int>,
  numbered: [agony.Edge],
) {
  require is_numbering(edges, nodes, numbered)
  claim numbered.sum(edge => edge.weight) == edges.sum(edge => edge.weight)
}

// Each node's range has just the levels that are open to it.
spec fn are_ranges_of<Node: Key + Owned>(
  entries: [Entry<Node>],
  max_levels: Int?,
  nodes: Map<Node, Int>,
  ranges: [agony.Range],
) -> Bool {
  ranges.size == nodes.size
    and (every entry in entries { nodes.has(entry.node) })
    and every number, range in ranges {
      is_range_of(entries, max_levels, nodes.key_at(number), range)
    }
}

spec fn is_range_of<Node: Key + Owned>(
  entries: [Entry<Node>],
  max_levels: Int?,
  node: Node,
  range: agony.Range,
) -> Bool {
  top = if max_levels is some(limit) { limit - 1 } else { agony.no_ceiling }
  range.ceiling <= top
    and (every entry in entries {
      entry.node != node or (allows(entry, range.floor) and allows(entry, range.ceiling))
    })
    and (range.floor == 0
      or any entry in entries { entry.node == node and entry.floor == range.floor })
    and (range.ceiling == top
      or any entry in entries { entry.node == node and entry.ceiling == range.ceiling })
}

spec fn is_graph_of<Node: Key + Owned>(
  edges: [Edge<Node>],
  entries: [Entry<Node>],
  max_levels: Int?,
  graph: Graph<Node>,
) -> Bool {
  agony.is_rankable(graph.ranges, graph.edges)
    and is_numbering(edges, graph.nodes, graph.edges)
    and has_keys(graph.nodes, with_entry_nodes(named_nodes(edges), entries))
    and are_ranges_of(entries, max_levels, graph.nodes, graph.ranges)
    and graph.total_weight == edges.sum(edge => edge.weight)
}

proof fn loops_match<Node: Key + Owned>(
  edges: [Edge<Node>],
  nodes: Map<Node, Int>,
  numbered: [agony.Edge],
) {
  require is_numbering(edges, nodes, numbered)
  claim if agony.has_loop(numbered) { has_loop(edges) }
}
