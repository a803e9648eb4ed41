// The definitions that the claims about lining up the ends are written in.

part of peckingorder

// All that's claimed of an answer.
pub spec fn is_answer<Node: Key + Copy + Owned>(
  edges: [Edge<Node>],
  entries: [Entry<Node>],
  max_levels: Int?,
  line_up_ends: Bool,
  hierarchy: Hierarchy<Node>,
) -> Bool {
  if not line_up_ends { return is_ranking(edges, entries, max_levels, hierarchy) }
  is_best_ranking(edges, entries, max_levels, hierarchy)
    and lines_up_ends(edges, entries, max_levels, hierarchy.levels)
}

// Some edge leads into the node, and none leads out of it.
pub spec fn is_end<Node: Key + Owned>(edges: [Edge<Node>], node: Node) -> Bool {
  (any edge in edges { counts_for_ends(edge) and edge.to == node })
    and not any edge in edges { counts_for_ends(edge) and edge.from == node }
}

pub spec fn counts_for_ends<Node: Key + Owned>(edge: Edge<Node>) -> Bool {
  edge.weight != 0 and edge.from != edge.to
}

// The levels are those of the usual answer, with the ends lined up. `is_ranking` only holds of the
// answer that's given without the request.
pub spec fn lines_up_ends<Node: Key + Copy + Owned>(
  edges: [Edge<Node>],
  entries: [Entry<Node>],
  max_levels: Int?,
  levels: Map<Node, Int>,
) -> Bool {
  every usual: Hierarchy<Node> {
    if is_ranking(edges, entries, max_levels, usual) {
      are_lined_up(edges, entries, usual.levels, levels)
    }
  }
}

// Each end is on the top level of `usual`, or on a ceiling of its own below that. No other node has
// moved, and the order is the same.
pub spec fn are_lined_up<Node: Key + Copy + Owned>(
  edges: [Edge<Node>],
  entries: [Entry<Node>],
  usual: Map<Node, Int>,
  levels: Map<Node, Int>,
) -> Bool {
  top = usual.values().max() else 0
  has_keys(levels, usual.keys()) and every node, level in levels {
    if is_end(edges, node) {
      level == top
        or (level < top and any entry in entries { entry.node == node and entry.ceiling == level })
    } else {
      usual.get(node) == level
    }
  }
}
