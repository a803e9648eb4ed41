// The definitions that the claims about entries and highest levels are written in. They build on
// those for `rank`.

part of peckingorder

pub spec fn is_rankable_with<Node: Key + Owned>(
  edges: [Edge<Node>],
  entries: [Entry<Node>],
  max_levels: Int?,
) -> Bool {
  is_rankable(edges, max_levels)
    and edges.size + entries.size <= max_edges
    and has_fit_entries(entries, max_levels)
    and has_fit_floors(edges, entries)
}

// The order is that of `is_first_problem`, with the entries counted among the edges.
pub spec fn is_first_problem_with<Node: Owned>(
  edges: [Edge<Node>],
  entries: [Entry<Node>],
  max_levels: Int?,
  problem: Problem,
) -> Bool {
  if (max_levels else 1) < 1 { return problem is :limit_below_one }
  if edges.size + entries.size > max_edges { return problem is :too_many_edges }
  is_first_bad_weight(edges, problem)
}

// There's no `Problem`. Each entry is looked at in turn, and the weight for the floors comes last.
pub spec fn is_first_entry_problem<Node: Key + Owned>(
  edges: [Edge<Node>],
  entries: [Entry<Node>],
  max_levels: Int?,
  problem: EntryProblem,
) -> Bool {
  if not is_rankable(edges, max_levels) or edges.size + entries.size > max_edges { return false }
  if not has_fit_entries(entries, max_levels) {
    return is_first_bad_entry(entries, max_levels, problem)
  }

  problem is :too_heavy_for_floors and not has_fit_floors(edges, entries)
}

pub spec fn is_first_bad_entry<Node: Key + Owned>(
  entries: [Entry<Node>],
  max_levels: Int?,
  problem: EntryProblem,
) -> Bool {
  match problem {
    :out_of_range(index) => index < entries.size
      and has_fit_entries(entries[..index], max_levels)
      and not is_in_range(entries[index])
    :no_level_left(index) => index < entries.size
      and has_fit_entries(entries[..index], max_levels)
      and is_in_range(entries[index])
      and not has_a_level(entries[..index + 1], max_levels, entries[index].node)
    :too_heavy_for_floors => false
  }
}

pub spec fn has_fit_entries<Node: Key + Owned>(entries: [Entry<Node>], max_levels: Int?) -> Bool {
  every entry in entries {
    is_in_range(entry) and has_a_level(entries, max_levels, entry.node)
  }
}

pub spec fn is_in_range<Node: Owned>(entry: Entry<Node>) -> Bool {
  0 <= (entry.floor else 0) <= max_bound and 0 <= (entry.ceiling else 0) <= max_bound
}

pub spec fn has_fit_floors<Node: Owned>(edges: [Edge<Node>], entries: [Entry<Node>]) -> Bool {
  every entry in entries {
    edges.sum(edge => edge.weight) * ((entry.floor else 0) + 1) <= max_total_weight
  }
}

pub spec fn has_a_level<Node: Key + Owned>(
  entries: [Entry<Node>],
  max_levels: Int?,
  node: Node,
) -> Bool {
  any level: Int { is_open(entries, max_levels, node, level) }
}

// The limit and all of the node's entries let it have this level.
pub spec fn is_open<Node: Key + Owned>(
  entries: [Entry<Node>],
  max_levels: Int?,
  node: Node,
  level: Int,
) -> Bool {
  level >= 0
    and (if max_levels is some(limit) { level < limit } else { true })
    and every entry in entries { entry.node != node or allows(entry, level) }
}

pub spec fn allows<Node: Owned>(entry: Entry<Node>, level: Int) -> Bool {
  (entry.floor else level) <= level <= (entry.ceiling else level)
}

// The levels are an assignment within the limit, and they keep every entry.
pub spec fn is_allowed<Node: Key + Owned>(
  edges: [Edge<Node>],
  entries: [Entry<Node>],
  max_levels: Int?,
  levels: Map<Node, Int>,
) -> Bool {
  is_assignment(edges, levels, max_levels) and every entry in entries {
    levels.get(entry.node) is some(level) and allows(entry, level)
  }
}

// All that's claimed of an answer whose ends aren't lined up.
pub spec fn is_ranking<Node: Key + Owned>(
  edges: [Edge<Node>],
  entries: [Entry<Node>],
  max_levels: Int?,
  hierarchy: Hierarchy<Node>,
) -> Bool {
  is_best_ranking(edges, entries, max_levels, hierarchy) and every other: Map<Node, Int> {
    if is_allowed(edges, entries, max_levels, other) { beats(edges, hierarchy.levels, other) }
  }
}

// What's claimed of every answer, however its ties are settled.
pub spec fn is_best_ranking<Node: Key + Owned>(
  edges: [Edge<Node>],
  entries: [Entry<Node>],
  max_levels: Int?,
  hierarchy: Hierarchy<Node>,
) -> Bool {
  levels = hierarchy.levels
  has_ceiling = max_levels is not none or any entry in entries { entry.ceiling is not none }
  has_keys(levels, with_entry_nodes(named_nodes(edges), entries))
    and is_allowed(edges, entries, max_levels, levels)
    and (every other: Map<Node, Int> {
      if is_allowed(edges, entries, max_levels, other) {
        hierarchy.total_penalty <= total_penalty_of(edges, other)
      }
    })
    and lists_offenders(edges, levels, hierarchy.offenders)
    and hierarchy.total_penalty == total_penalty_of(edges, levels)
    and hierarchy.total_penalty == hierarchy.offenders.sum(offender => offender.penalty)
    and hierarchy.total_weight == edges.sum(edge => edge.weight)
    and hierarchy.total_penalty >= 0
    and (hierarchy.total_penalty <= hierarchy.total_weight
      or any entry in entries { (entry.floor else 0) > 0 })
    and (hierarchy.total_penalty == 0 or has_ceiling or has_loop(edges))
}

// The levels cost less than the others, or else cost the same and have no node higher.
pub spec fn beats<Node: Key + Owned>(
  edges: [Edge<Node>],
  levels: Map<Node, Int>,
  other: Map<Node, Int>,
) -> Bool {
  saving = total_penalty_of(edges, other) - total_penalty_of(edges, levels)
  saving > 0 or (saving == 0 and is_nowhere_above(levels, other))
}

// `highest` is an alternative to the levels, and no other one puts any node higher.
pub spec fn are_highest<Node: Key + Owned>(
  edges: [Edge<Node>],
  entries: [Entry<Node>],
  max_levels: Int?,
  levels: Map<Node, Int>,
  highest: Map<Node, Int>,
) -> Bool {
  is_alternative(edges, entries, max_levels, levels, highest) and every other: Map<Node, Int> {
    if is_alternative(edges, entries, max_levels, levels, other) {
      every node, level in highest { (other.get(node) else 0) <= level }
    }
  }
}

// The other levels are allowed and equally good, and none is above the top one of `levels`.
pub spec fn is_alternative<Node: Key + Owned>(
  edges: [Edge<Node>],
  entries: [Entry<Node>],
  max_levels: Int?,
  levels: Map<Node, Int>,
  other: Map<Node, Int>,
) -> Bool {
  is_allowed(edges, entries, max_levels, other)
    and total_penalty_of(edges, other) == total_penalty_of(edges, levels)
    and every _, level in other { level <= (levels.values().max() else 0) }
}

// Adds each node that only the entries name, once, in the order that they first do.
pub spec fn with_entry_nodes<Node: Key + Owned>(nodes: [Node], entries: [Entry<Node>]) -> [Node] {
  last = entries.last() else return nodes
  with_node(with_entry_nodes(nodes, entries[..entries.size - 1]), last.node)
}
