// Carries what's proved about numbered nodes over to the caller's own names for them.

part of peckingorder

// `numbered` is `edges`, with each node replaced by its position in `nodes`.
spec fn is_numbering<Node: Key + Owned>(
  edges: [Edge<Node>],
  nodes: Map<Node, Int>,
  numbered: [agony.Edge],
) -> Bool {
  numbered.size == edges.size and every index, edge in edges {
    nodes.position(edge.from) == numbered[index].from
      and nodes.position(edge.to) == numbered[index].to
      and edge.weight == numbered[index].weight
  }
}

// Like `lists_offenders`, for the first `count` of some numbered edges.
spec fn lists_numbered_offenders(
  edges: [agony.Edge],
  count: Int,
  levels: [Int],
  offenders: [Offender],
) -> Bool {
  count <= edges.size
    and (every offender in offenders {
      offender.index < count
        and offender.fall >= 0
        and offender.fall == agony.fall(edges[offender.index], levels)
        and offender.penalty == agony.penalty(edges[offender.index], levels)
    })
    and (every at in 1..offenders.size { offenders[at - 1].index < offenders[at].index })
    and every index in 0..count {
      agony.fall(edges[index], levels) < 0 or any offender in offenders { offender.index == index }
    }
}

// A Map and a list that give each node the same level give each edge the same fall.
proof fn totals_match<Node: Key + Owned>(
  edges: [Edge<Node>],
  nodes: Map<Node, Int>,
  numbered: [agony.Edge],
  by_name: Map<Node, Int>,
  by_number: [Int],
) {
  require is_numbering(edges, nodes, numbered), by_number.size == nodes.size
  require every number, level in by_number { level == (by_name.get(nodes.key_at(number)) else 0) }
  claim every index, edge in edges {
    fall_of(edge, by_name) == agony.fall(numbered[index], by_number)
  }

  claim total_penalty_of(edges, by_name) == agony.total(numbered, by_number)
}

proof fn weights_match<Node: Key + Owned>(
  edges: [Edge<Node>],
  nodes: Map<Node, Int>,
  numbered: [agony.Edge],
) {
  require is_numbering(edges, nodes, numbered)
  claim numbered.sum(edge => edge.weight) == edges.sum(edge => edge.weight)
}

// Each node's range has just the levels that are open to it.
spec fn are_ranges_of<Node: Key + Owned>(
  entries: [Entry<Node>],
  max_levels: Int?,
  nodes: Map<Node, Int>,
  ranges: [agony.Range],
) -> Bool {
  ranges.size == nodes.size
    and (every entry in entries { nodes.has(entry.node) })
    and every number, range in ranges {
      is_range_of(entries, max_levels, nodes.key_at(number), range)
    }
}

spec fn is_range_of<Node: Key + Owned>(
  entries: [Entry<Node>],
  max_levels: Int?,
  node: Node,
  range: agony.Range,
) -> Bool {
  top = if max_levels is some(limit) { limit - 1 } else { agony.no_ceiling }
  range.ceiling <= top
    and (every entry in entries {
      entry.node != node or (allows(entry, range.floor) and allows(entry, range.ceiling))
    })
    and (range.floor == 0
      or any entry in entries { entry.node == node and entry.floor == range.floor })
    and (range.ceiling == top
      or any entry in entries { entry.node == node and entry.ceiling == range.ceiling })
}

spec fn is_graph_of<Node: Key + Owned>(
  edges: [Edge<Node>],
  entries: [Entry<Node>],
  max_levels: Int?,
  graph: Graph<Node>,
) -> Bool {
  agony.is_rankable(graph.ranges, graph.edges)
    and is_numbering(edges, graph.nodes, graph.edges)
    and has_keys(graph.nodes, with_entry_nodes(named_nodes(edges), entries))
    and are_ranges_of(entries, max_levels, graph.nodes, graph.ranges)
    and graph.total_weight == edges.sum(edge => edge.weight)
}

// The Map has the same nodes in the same positions, and perhaps more after them.
spec fn extends<Node: Key + Owned>(longer: Map<Node, Int>, nodes: Map<Node, Int>) -> Bool {
  every node: Node {
    not nodes.has(node) or longer.position(node) == nodes.position(node)
  }
}

// `by_name` gives each of the nodes the level at its position in `by_number`.
spec fn names_levels<Node: Key + Owned>(
  by_name: Map<Node, Int>,
  nodes: Map<Node, Int>,
  by_number: [Int],
) -> Bool {
  by_name.size == nodes.size == by_number.size
    and (every node: Node { by_name.position(node) == nodes.position(node) })
    and every number, level in by_number {
      by_name.key_at(number) == nodes.key_at(number) and by_name.value_at(number) == level
    }
}

spec fn describes<Node: Key + Owned>(
  hierarchy: Hierarchy<Node>,
  graph: Graph<Node>,
  levels: [Int],
) -> Bool {
  names_levels(hierarchy.levels, graph.nodes, levels)
    and lists_numbered_offenders(graph.edges, graph.edges.size, levels, hierarchy.offenders)
    and hierarchy.total_penalty == hierarchy.offenders.sum(offender => offender.penalty)
    and hierarchy.total_penalty == agony.total(graph.edges, levels)
    and hierarchy.total_penalty >= 0
    and hierarchy.total_weight == graph.total_weight
}

proof fn floors_match<Node: Key + Owned>(
  edges: [Edge<Node>],
  entries: [Entry<Node>],
  max_levels: Int?,
  nodes: Map<Node, Int>,
  ranges: [agony.Range],
) {
  require has_fit_weights(edges), are_ranges_of(entries, max_levels, nodes, ranges)

  spec weight = edges.sum(edge => edge.weight)
  spec top = agony.highest_floor(ranges)

  claim has_fit_floors(edges, entries) == (weight * (top + 1) <= max_total_weight)
}

// Levels within the ranges are allowed, and cost the same by name as by number.
proof fn naming_keeps_rules<Node: Key + Copy + Owned>(
  edges: [Edge<Node>],
  entries: [Entry<Node>],
  max_levels: Int?,
  graph: Graph<Node>,
  by_number: [Int],
  by_name: Map<Node, Int>,
) {
  require is_graph_of(edges, entries, max_levels, graph), agony.is_within(by_number, graph.ranges)
  require names_levels(by_name, graph.nodes, by_number)
  claim is_allowed(edges, entries, max_levels, by_name)
  claim total_penalty_of(edges, by_name) == agony.total(graph.edges, by_number)
  claim every index, edge in edges {
    fall_of(edge, by_name) == agony.fall(graph.edges[index], by_number)
  }

  totals_match(edges, graph.nodes, graph.edges, by_name, by_number)
}

// An allowed assignment is within the ranges, and costs the same by number as by name. It may leave
// out a node, if neither an edge nor an entry names it.
proof fn numbering_keeps_rules<Node: Key + Copy + Owned>(
  edges: [Edge<Node>],
  entries: [Entry<Node>],
  max_levels: Int?,
  graph: Graph<Node>,
  by_name: Map<Node, Int>,
  by_number: [Int],
) {
  require is_graph_of(edges, entries, max_levels, graph),
    is_allowed(edges, entries, max_levels, by_name)
  require by_number == graph.nodes.keys().map(node => by_name.get(node) else 0)
  claim agony.is_within(by_number, graph.ranges)
  claim total_penalty_of(edges, by_name) == agony.total(graph.edges, by_number)

  totals_match(edges, graph.nodes, graph.edges, by_name, by_number)
}

proof fn answer_is_ranking<Node: Key + Copy + Owned>(
  edges: [Edge<Node>],
  entries: [Entry<Node>],
  max_levels: Int?,
  graph: Graph<Node>,
  lowest: [Int],
  best: [Int],
  hierarchy: Hierarchy<Node>,
) {
  require is_graph_of(edges, entries, max_levels, graph), describes(hierarchy, graph, best)
  require agony.is_answer(graph.ranges, graph.edges, lowest)
  require agony.is_alternative(graph.ranges, graph.edges, lowest, best)
  require not agony.has_no_ceiling(graph.ranges)
    or agony.total(graph.edges, best) <= 0
    or agony.has_loop(graph.edges)
  claim is_best_ranking(edges, entries, max_levels, hierarchy)
  claim if best == lowest { is_ranking(edges, entries, max_levels, hierarchy) }

  naming_keeps_rules(edges, entries, max_levels, graph, best, hierarchy.levels)
  weights_match(edges, graph.nodes, graph.edges)
  loops_match(edges, graph.nodes, graph.edges)
  prove agony.highest_floor(graph.ranges) == 0 or any entry in entries { (entry.floor else 0) > 0 }
  prove every other: Map<Node, Int> {
    if is_allowed(edges, entries, max_levels, other) {
      hierarchy.total_penalty <= total_penalty_of(edges, other)
        and (best != lowest or beats(edges, hierarchy.levels, other))
    }
  } by {
    by_number = graph.nodes.keys().map(node => other.get(node) else 0)
    numbering_keeps_rules(edges, entries, max_levels, graph, other, by_number)
  }
}

proof fn highest_by_name<Node: Key + Copy + Owned>(
  edges: [Edge<Node>],
  entries: [Entry<Node>],
  max_levels: Int?,
  graph: Graph<Node>,
  best: [Int],
  levels: Map<Node, Int>,
  raised: [Int],
  highest: Map<Node, Int>,
) {
  require is_graph_of(edges, entries, max_levels, graph), agony.is_within(best, graph.ranges)
  require agony.are_highest(graph.ranges, graph.edges, best, raised)
  require names_levels(levels, graph.nodes, best), names_levels(highest, graph.nodes, raised)
  claim are_highest(edges, entries, max_levels, levels, highest), has_keys(highest, levels.keys())

  naming_keeps_rules(edges, entries, max_levels, graph, best, levels)
  naming_keeps_rules(edges, entries, max_levels, graph, raised, highest)
  prove levels.values() == best
  prove every other: Map<Node, Int> {
    if is_alternative(edges, entries, max_levels, levels, other) {
      every node, level in highest { (other.get(node) else 0) <= level }
    }
  } by {
    by_number = graph.nodes.keys().map(node => other.get(node) else 0)
    numbering_keeps_rules(edges, entries, max_levels, graph, other, by_number)
    prove agony.is_alternative(graph.ranges, graph.edges, best, by_number)
  }
}

proof fn loops_match<Node: Key + Owned>(
  edges: [Edge<Node>],
  nodes: Map<Node, Int>,
  numbered: [agony.Edge],
) {
  require is_numbering(edges, nodes, numbered)
  claim if agony.has_loop(numbered) { has_loop(edges) }
}
