// Carries what's proved about lining up numbered ends over to the caller's own names for them.

part of peckingorder

spec fn is_built_from<Node: Key + Owned>(
  hierarchy: Hierarchy<Node>,
  graph: Graph<Node>,
  lowest: [Int],
  line_up_ends: Bool,
) -> Bool {
  levels = hierarchy.levels.values()
  describes(hierarchy, graph, levels)
    and agony.is_tie(graph.ranges, graph.edges, lowest, levels)
    and if line_up_ends {
      agony.are_lined_up(graph.ranges, graph.edges, lowest, levels)
    } else {
      levels == lowest
    }
}

proof fn answer_by_name<Node: Key + Copy + Owned>(
  edges: [Edge<Node>],
  entries: [Entry<Node>],
  max_levels: Int?,
  line_up_ends: Bool,
  graph: Graph<Node>,
  lowest: [Int],
  hierarchy: Hierarchy<Node>,
) {
  require is_graph_of(edges, entries, max_levels, graph)
  require agony.is_answer(graph.ranges, graph.edges, lowest)
  require not agony.has_no_ceiling(graph.ranges)
    or agony.total(graph.edges, lowest) <= 0
    or agony.has_loop(graph.edges)
  require is_built_from(hierarchy, graph, lowest, line_up_ends)
  claim is_ranking_as_asked(edges, entries, max_levels, line_up_ends, hierarchy)

  levels = hierarchy.levels.values()
  answer_is_ranking(edges, entries, max_levels, graph, lowest, levels, hierarchy)
  if line_up_ends {
    lined_up_by_name(edges, entries, max_levels, graph, lowest, levels, hierarchy.levels)
  }
}

proof fn lined_up_by_name<Node: Key + Copy + Owned>(
  edges: [Edge<Node>],
  entries: [Entry<Node>],
  max_levels: Int?,
  graph: Graph<Node>,
  lowest: [Int],
  raised: [Int],
  levels: Map<Node, Int>,
) {
  require is_graph_of(edges, entries, max_levels, graph), names_levels(levels, graph.nodes, raised)
  require agony.is_answer(graph.ranges, graph.edges, lowest)
  require agony.is_tie(graph.ranges, graph.edges, lowest, raised)
  require agony.are_lined_up(graph.ranges, graph.edges, lowest, raised)
  claim lines_up_ends(edges, entries, max_levels, levels)

  naming_keeps_rules(edges, entries, max_levels, graph, raised, levels)
  ends_match(edges, graph.nodes, graph.edges)
  prove levels.values() == raised
  prove every other: Map<Node, Int> {
    if is_allowed(edges, entries, max_levels, other)
        and total_penalty_of(edges, other) == total_penalty_of(edges, levels) {
      is_as_low_but_for_ends(edges, levels, other)
    }
  } by {
    by_number = graph.nodes.keys().map(node => other.get(node) else 0)
    numbering_keeps_rules(edges, entries, max_levels, graph, other, by_number)
    prove agony.beats(graph.edges, lowest, by_number)
    prove every level in by_number { level <= top_of(other) }
  }
}

proof fn ends_match<Node: Key + Owned>(
  edges: [Edge<Node>],
  nodes: Map<Node, Int>,
  numbered: [agony.Edge],
) {
  require is_numbering(edges, nodes, numbered)
  claim every number in 0..nodes.size {
    agony.is_end(numbered, number) == is_end(edges, nodes.key_at(number))
  }
}
