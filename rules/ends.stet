// What an end is, and where lining up the ends puts it.

part of peckingorder

// Each end is on the top level, or on a ceiling of its own. Apart from that, ties go as usual: no
// equally good assignment has a lower top level, or puts a node that isn't an end lower.
pub spec fn lines_up_ends<Node: Key + Owned>(
  edges: [Edge<Node>],
  entries: [Entry<Node>],
  max_levels: Int?,
  levels: Map<Node, Int>,
) -> Bool {
  (every node, level in levels {
    not is_end(edges, node) or level == top_of(levels) or is_ceiling_of(entries, node, level)
  })
    and every other: Map<Node, Int> {
      if is_allowed(edges, entries, max_levels, other)
          and total_penalty_of(edges, other) == total_penalty_of(edges, levels) {
        is_as_low_but_for_ends(edges, levels, other)
      }
    }
}

// Some edge leads into the node, and none leads out of it.
pub spec fn is_end<Node: Key + Owned>(edges: [Edge<Node>], node: Node) -> Bool {
  (any edge in edges { counts_for_ends(edge) and edge.to == node })
    and not any edge in edges { counts_for_ends(edge) and edge.from == node }
}

pub spec fn counts_for_ends<Node: Key + Owned>(edge: Edge<Node>) -> Bool {
  edge.weight != 0 and edge.from != edge.to
}

pub spec fn is_ceiling_of<Node: Key + Owned>(
  entries: [Entry<Node>],
  node: Node,
  level: Int,
) -> Bool {
  any entry in entries { entry.node == node and entry.ceiling == level }
}

pub spec fn is_as_low_but_for_ends<Node: Key + Owned>(
  edges: [Edge<Node>],
  levels: Map<Node, Int>,
  other: Map<Node, Int>,
) -> Bool {
  top_of(levels) <= top_of(other)
    and every node, level in levels { is_end(edges, node) or level <= (other.get(node) else 0) }
}
