// Carries what's proved about lining up numbered ends over to the caller's own names for them.

part of peckingorder

spec fn is_built_from<Node: Key + Owned>(
  hierarchy: Hierarchy<Node>,
  graph: Graph<Node>,
  lowest: [Int],
  line_up_ends: Bool,
) -> Bool {
  levels = hierarchy.levels.values()
  describes(hierarchy, graph, levels)
    and agony.is_tie(graph.ranges, graph.edges, lowest, levels)
    and if line_up_ends {
      agony.are_lined_up(graph.ranges, graph.edges, lowest, levels)
    } else {
      levels == lowest
    }
}

proof fn answer_by_name<Node: Key + Copy + Owned>(
  edges: [Edge<Node>],
  entries: [Entry<Node>],
  max_levels: Int?,
  line_up_ends: Bool,
  graph: Graph<Node>,
  lowest: [Int],
  hierarchy: Hierarchy<Node>,
) {
  require is_graph_of(edges, entries, max_levels, graph)
  require agony.is_answer(graph.ranges, graph.edges, lowest)
  require not agony.has_no_ceiling(graph.ranges)
    or agony.total(graph.edges, lowest) <= 0
    or agony.has_loop(graph.edges)
  require is_built_from(hierarchy, graph, lowest, line_up_ends)
  claim is_answer(edges, entries, max_levels, line_up_ends, hierarchy)

  levels = hierarchy.levels.values()
  answer_is_ranking(edges, entries, max_levels, graph, lowest, levels, hierarchy)
  if line_up_ends {
    prove every usual: Hierarchy<Node> {
      if is_ranking(edges, entries, max_levels, usual) {
        are_lined_up(edges, entries, usual.levels, hierarchy.levels)
      }
    } by {
      ranking_is_lowest(edges, entries, max_levels, graph, lowest, usual)
      lined_up_by_name(
        edges, entries, max_levels, graph, lowest, usual.levels, levels, hierarchy.levels,
      )
    }
  }
}

// Only one assignment beats all the others, so any ranking has the solver's levels.
proof fn ranking_is_lowest<Node: Key + Copy + Owned>(
  edges: [Edge<Node>],
  entries: [Entry<Node>],
  max_levels: Int?,
  graph: Graph<Node>,
  lowest: [Int],
  usual: Hierarchy<Node>,
) {
  require is_graph_of(edges, entries, max_levels, graph)
  require agony.is_answer(graph.ranges, graph.edges, lowest)
  require is_ranking(edges, entries, max_levels, usual)
  claim names_levels(usual.levels, graph.nodes, lowest)

  by_name = with_levels(graph.nodes, lowest)
  naming_keeps_rules(edges, entries, max_levels, graph, lowest, by_name)
  prove beats(edges, usual.levels, by_name)

  by_number = graph.nodes.keys().map(node => usual.levels.get(node) else 0)
  numbering_keeps_rules(edges, entries, max_levels, graph, usual.levels, by_number)
  prove agony.beats(graph.edges, lowest, by_number)
}

proof fn lined_up_by_name<Node: Key + Copy + Owned>(
  edges: [Edge<Node>],
  entries: [Entry<Node>],
  max_levels: Int?,
  graph: Graph<Node>,
  lowest: [Int],
  usual: Map<Node, Int>,
  raised: [Int],
  levels: Map<Node, Int>,
) {
  require is_graph_of(edges, entries, max_levels, graph), agony.is_within(lowest, graph.ranges)
  require agony.are_lined_up(graph.ranges, graph.edges, lowest, raised)
  require names_levels(usual, graph.nodes, lowest), names_levels(levels, graph.nodes, raised)
  claim are_lined_up(edges, entries, usual, levels)

  prove usual.values() == lowest

  ends_match(edges, graph.nodes, graph.edges)
}

proof fn ends_match<Node: Key + Owned>(
  edges: [Edge<Node>],
  nodes: Map<Node, Int>,
  numbered: [agony.Edge],
) {
  require is_numbering(edges, nodes, numbered)
  claim every number in 0..nodes.size {
    agony.is_end(numbered, number) == is_end(edges, nodes.key_at(number))
  }
}
