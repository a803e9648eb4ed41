// What a right answer is. Every ranking is held to `is_ranking_as_asked`, so start there.
//
// The files in this folder define the terms of the rankings' claims. Users' claims name the `pub`
// ones, so those have to keep their names and meanings.

part of peckingorder

// All that's claimed of an answer. It's `is_best_ranking`, with its ties settled as the caller
// asked: by `is_ranking` as usual, or by `lines_up_ends`.
pub spec fn is_ranking_as_asked<Node: Key + Owned>(
  edges: [Edge<Node>],
  entries: [Entry<Node>],
  max_levels: Int?,
  line_up_ends: Bool,
  hierarchy: Hierarchy<Node>,
) -> Bool {
  if not line_up_ends { return is_ranking(edges, entries, max_levels, hierarchy) }
  is_best_ranking(edges, entries, max_levels, hierarchy)
    and lines_up_ends(edges, entries, max_levels, hierarchy.levels)
}

// All that's claimed of an answer whose ends aren't lined up. It says more than `is_best_ranking`:
// no equally good assignment puts any node lower.
pub spec fn is_ranking<Node: Key + Owned>(
  edges: [Edge<Node>],
  entries: [Entry<Node>],
  max_levels: Int?,
  hierarchy: Hierarchy<Node>,
) -> Bool {
  is_best_ranking(edges, entries, max_levels, hierarchy) and every other: Map<Node, Int> {
    if is_allowed(edges, entries, max_levels, other) { beats(edges, hierarchy.levels, other) }
  }
}

// What's claimed of every answer, and so the weakest of the three. "Best" only means that no
// allowed assignment costs less, and says nothing about ties. The nodes, the offenders and the
// totals are right too.
pub spec fn is_best_ranking<Node: Key + Owned>(
  edges: [Edge<Node>],
  entries: [Entry<Node>],
  max_levels: Int?,
  hierarchy: Hierarchy<Node>,
) -> Bool {
  levels = hierarchy.levels
  has_ceiling = max_levels is not none or any entry in entries { entry.ceiling is not none }
  has_keys(levels, with_entry_nodes(named_nodes(edges), entries))
    and is_allowed(edges, entries, max_levels, levels)
    and (every other: Map<Node, Int> {
      if is_allowed(edges, entries, max_levels, other) {
        hierarchy.total_penalty <= total_penalty_of(edges, other)
      }
    })
    and lists_offenders(edges, levels, hierarchy.offenders)
    and hierarchy.total_penalty == total_penalty_of(edges, levels)
    and hierarchy.total_penalty == hierarchy.offenders.sum(offender => offender.penalty)
    and hierarchy.total_weight == edges.sum(edge => edge.weight)
    and hierarchy.total_penalty >= 0
    and (hierarchy.total_penalty <= hierarchy.total_weight
      or any entry in entries { (entry.floor else 0) > 0 })
    and (hierarchy.total_penalty == 0 or has_ceiling or has_loop(edges))
}

// The levels cost less than the others, or else cost the same and have no node higher.
pub spec fn beats<Node: Key + Owned>(
  edges: [Edge<Node>],
  levels: Map<Node, Int>,
  other: Map<Node, Int>,
) -> Bool {
  saving = total_penalty_of(edges, other) - total_penalty_of(edges, levels)
  saving > 0 or (saving == 0 and is_nowhere_above(levels, other))
}

pub spec fn is_nowhere_above<Node: Key + Owned>(
  levels: Map<Node, Int>,
  other: Map<Node, Int>,
) -> Bool {
  every node, level in levels { level <= (other.get(node) else 0) }
}

// The list has just the edges that fail to climb, once each and in order, with the right numbers.
pub spec fn lists_offenders<Node: Key + Owned>(
  edges: [Edge<Node>],
  levels: Map<Node, Int>,
  offenders: [Offender],
) -> Bool {
  (every offender in offenders {
    offender.index < edges.size
      and offender.fall >= 0
      and offender.fall == fall_of(edges[offender.index], levels)
      and offender.penalty == penalty_of(edges[offender.index], levels)
  })
    and (every at in 1..offenders.size { offenders[at - 1].index < offenders[at].index })
    and every index, edge in edges {
      fall_of(edge, levels) < 0 or any offender in offenders { offender.index == index }
    }
}

// The Map has just these keys, in this order.
pub spec fn has_keys<Node: Key + Owned>(levels: Map<Node, Int>, nodes: [Node]) -> Bool {
  levels.size == nodes.size and every position, node in nodes { levels.key_at(position) == node }
}

// Each node that the edges name, once, in the order that they first do. `from` comes before `to`.
pub spec fn named_nodes<Node: Key + Owned>(edges: [Edge<Node>]) -> [Node] {
  last = edges.last() else return []
  with_node(with_node(named_nodes(edges[..edges.size - 1]), last.from), last.to)
}

// Adds each node that only the entries name, once, in the order that they first do.
pub spec fn with_entry_nodes<Node: Key + Owned>(nodes: [Node], entries: [Entry<Node>]) -> [Node] {
  last = entries.last() else return nodes
  with_node(with_entry_nodes(nodes, entries[..entries.size - 1]), last.node)
}

spec fn with_node<Node: Key + Owned>(nodes: [Node], node: Node) -> [Node] {
  if nodes.has(node) { nodes } else { nodes + [node] }
}
