// Which input is refused, and which of its problems is reported.

part of peckingorder

pub spec fn is_rankable<Node: Owned>(edges: [Edge<Node>], max_levels: Int?) -> Bool {
  (max_levels else 1) >= 1 and edges.size <= max_edges and has_fit_weights(edges)
}

pub spec fn is_rankable_with<Node: Key + Owned>(
  edges: [Edge<Node>],
  entries: [Entry<Node>],
  max_levels: Int?,
) -> Bool {
  is_rankable(edges, max_levels)
    and edges.size + entries.size <= max_edges
    and has_fit_entries(entries, max_levels)
    and has_fit_floors(edges, entries)
}

pub spec fn has_fit_weights<Node: Owned>(edges: [Edge<Node>]) -> Bool {
  (every edge in edges { edge.weight >= 0 }) and edges.sum(edge => edge.weight) <= max_total_weight
}

pub spec fn has_fit_entries<Node: Key + Owned>(entries: [Entry<Node>], max_levels: Int?) -> Bool {
  every entry in entries {
    is_in_range(entry) and has_a_level(entries, max_levels, entry.node)
  }
}

pub spec fn is_in_range<Node: Owned>(entry: Entry<Node>) -> Bool {
  0 <= (entry.floor else 0) <= max_bound and 0 <= (entry.ceiling else 0) <= max_bound
}

pub spec fn has_a_level<Node: Key + Owned>(
  entries: [Entry<Node>],
  max_levels: Int?,
  node: Node,
) -> Bool {
  any level: Int { is_open(entries, max_levels, node, level) }
}

// The limit and all of the node's entries let it have this level.
pub spec fn is_open<Node: Key + Owned>(
  entries: [Entry<Node>],
  max_levels: Int?,
  node: Node,
  level: Int,
) -> Bool {
  level >= 0
    and (if max_levels is some(limit) { level < limit } else { true })
    and every entry in entries { entry.node != node or allows(entry, level) }
}

pub spec fn has_fit_floors<Node: Owned>(edges: [Edge<Node>], entries: [Entry<Node>]) -> Bool {
  every entry in entries {
    edges.sum(edge => edge.weight) * ((entry.floor else 0) + 1) <= max_total_weight
  }
}

// The limit is looked at first, then the number of edges, and then the weights.
pub spec fn is_first_problem<Node: Owned>(
  edges: [Edge<Node>],
  max_levels: Int?,
  problem: Problem,
) -> Bool {
  if (max_levels else 1) < 1 { return problem is :limit_below_one }
  if edges.size > max_edges { return problem is :too_many_edges }
  is_first_bad_weight(edges, problem)
}

// The order is that of `is_first_problem`, with the entries counted among the edges.
pub spec fn is_first_problem_with<Node: Owned>(
  edges: [Edge<Node>],
  entries: [Entry<Node>],
  max_levels: Int?,
  problem: Problem,
) -> Bool {
  if (max_levels else 1) < 1 { return problem is :limit_below_one }
  if edges.size + entries.size > max_edges { return problem is :too_many_edges }
  is_first_bad_weight(edges, problem)
}

// The problem is with one edge's weight, and there's none with those before it.
pub spec fn is_first_bad_weight<Node: Owned>(edges: [Edge<Node>], problem: Problem) -> Bool {
  match problem {
    :negative_weight(index) =>
      index < edges.size and edges[index].weight < 0 and has_fit_weights(edges[..index])
    :too_heavy => any index, edge in edges {
      has_fit_weights(edges[..index])
        and edges[..index].sum(earlier => earlier.weight) + edge.weight > max_total_weight
    }
    :limit_below_one | :too_many_edges => false
  }
}

// There's no `Problem`. Each entry is looked at in turn, and the weight for the floors comes last.
pub spec fn is_first_entry_problem<Node: Key + Owned>(
  edges: [Edge<Node>],
  entries: [Entry<Node>],
  max_levels: Int?,
  problem: EntryProblem,
) -> Bool {
  if not is_rankable(edges, max_levels) or edges.size + entries.size > max_edges { return false }
  if not has_fit_entries(entries, max_levels) {
    return is_first_bad_entry(entries, max_levels, problem)
  }

  problem is :too_heavy_for_floors and not has_fit_floors(edges, entries)
}

pub spec fn is_first_bad_entry<Node: Key + Owned>(
  entries: [Entry<Node>],
  max_levels: Int?,
  problem: EntryProblem,
) -> Bool {
  match problem {
    :out_of_range(index) => index < entries.size
      and has_fit_entries(entries[..index], max_levels)
      and not is_in_range(entries[index])
    :no_level_left(index) => index < entries.size
      and has_fit_entries(entries[..index], max_levels)
      and is_in_range(entries[index])
      and not has_a_level(entries[..index + 1], max_levels, entries[index].node)
    :too_heavy_for_floors => false
  }
}
