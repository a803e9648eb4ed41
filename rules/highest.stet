// What each node's highest level is.

part of peckingorder

// `highest` is an alternative to the levels, and no other one puts any node higher.
pub spec fn are_highest<Node: Key + Owned>(
  edges: [Edge<Node>],
  entries: [Entry<Node>],
  max_levels: Int?,
  levels: Map<Node, Int>,
  highest: Map<Node, Int>,
) -> Bool {
  is_alternative(edges, entries, max_levels, levels, highest) and every other: Map<Node, Int> {
    if is_alternative(edges, entries, max_levels, levels, other) {
      every node, level in highest { (other.get(node) else 0) <= level }
    }
  }
}

// The other levels are allowed and equally good, and none is above the top one of `levels`.
pub spec fn is_alternative<Node: Key + Owned>(
  edges: [Edge<Node>],
  entries: [Entry<Node>],
  max_levels: Int?,
  levels: Map<Node, Int>,
  other: Map<Node, Int>,
) -> Bool {
  is_allowed(edges, entries, max_levels, other)
    and total_penalty_of(edges, other) == total_penalty_of(edges, levels)
    and every _, level in other { level <= (levels.values().max() else 0) }
}
