// Which assignments of levels are allowed, and what they cost.

part of peckingorder

// The levels are an assignment within the limit, and they keep every entry.
pub spec fn is_allowed<Node: Key + Owned>(
  edges: [Edge<Node>],
  entries: [Entry<Node>],
  max_levels: Int?,
  levels: Map<Node, Int>,
) -> Bool {
  is_assignment(edges, levels, max_levels) and every entry in entries {
    levels.get(entry.node) is some(level) and allows(entry, level)
  }
}

// Both ends of every edge have a level, and every level is within the limit.
pub spec fn is_assignment<Node: Key + Owned>(
  edges: [Edge<Node>],
  levels: Map<Node, Int>,
  max_levels: Int?,
) -> Bool {
  (every edge in edges { levels.has(edge.from) and levels.has(edge.to) })
    and every _, level in levels {
      level >= 0 and if max_levels is some(limit) { level < limit } else { true }
    }
}

pub spec fn allows<Node: Owned>(entry: Entry<Node>, level: Int) -> Bool {
  (entry.floor else level) <= level <= (entry.ceiling else level)
}

pub spec fn top_of<Node: Key + Owned>(levels: Map<Node, Int>) -> Int {
  levels.values().max() else 0
}

pub spec fn total_penalty_of<Node: Key + Owned>(
  edges: [Edge<Node>],
  levels: Map<Node, Int>,
) -> Int {
  edges.sum(edge => penalty_of(edge, levels))
}

pub spec fn penalty_of<Node: Key + Owned>(edge: Edge<Node>, levels: Map<Node, Int>) -> Int {
  if fall_of(edge, levels) < 0 { 0 } else { edge.weight * (fall_of(edge, levels) + 1) }
}

// How many levels an edge falls. It's negative if the edge climbs.
pub spec fn fall_of<Node: Key + Owned>(edge: Edge<Node>, levels: Map<Node, Int>) -> Int {
  (levels.get(edge.from) else 0) - (levels.get(edge.to) else 0)
}

pub spec fn has_loop<Node: Key + Owned>(edges: [Edge<Node>]) -> Bool {
  any steps: List<Int> { is_loop(edges, steps) }
}

// The steps are positions in `edges`. Each starts where the one before it ended, and the first
// starts where the last ended.
pub spec fn is_loop<Node: Key + Owned>(edges: [Edge<Node>], steps: [Int]) -> Bool {
  steps.size > 0
    and (every step in steps { 0 <= step < edges.size })
    and (every at in 1..steps.size { edges[steps[at - 1]].to == edges[steps[at]].from })
    and edges[steps[steps.size - 1]].to == edges[steps[0]].from
}
