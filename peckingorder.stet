// Assigns levels to the nodes of a directed graph so that edges pointing the wrong way are
// penalized least, and measures how hierarchical the graph is.
//
// Levels count up from 0, and an edge should climb to a higher one. An edge that doesn't costs its
// weight times one more than the levels it falls. That measure is known as agony.

pub module

import ./solver/agony

// The most edges that `rank` takes. The solver numbers its own edges with 32 bits.
pub const max_edges: Int = agony.max_edges

// The most that the weights may add up to. Every penalty then fits in an Int.
pub const max_total_weight: Int = agony.max_total_weight

// Says that `to` belongs above `from`. A node is any value that can be a Map's key.
pub data Edge<Node: Owned> { from: Node, to: Node, weight: Int = 1 }

// An edge that fails to climb.
pub data Offender {
  // The edge's position in the list that was ranked.
  index: Size,
  // How many levels it falls, which is 0 if it stays on one level.
  fall: Int,
  penalty: Int,
}

pub data Hierarchy<Node: Key + Owned> {
  // Each node's level, in the order that the edges first name them.
  levels: Map<Node, Int>,
  // The edges that fail to climb, in the order they were given.
  offenders: List<Offender>,
  total_penalty: Int,
  total_weight: Int,
}

pub type Problem = limit_below_one | too_many_edges | negative_weight(Size) | too_heavy

Problem is Shown {
  fn text(self) -> Text {
    match self {
      :limit_below_one => "the level limit has to be at least 1"
      :too_many_edges => "there are more than {max_edges} edges"
      :negative_weight(index) => "edge {index} has a negative weight"
      :too_heavy => "the weights add up to more than {max_total_weight}"
    }
  }
}

// Finds the levels with the least total penalty, using at most `max_levels` of them. If several
// assignments are equally good, each node gets the lowest level that it has in any of them.
pub fn rank<Node: Key + Copy + Owned>(
  edges: [Edge<Node>],
  max_levels: Int? = none,
) -> Hierarchy<Node> fails Problem {
  if max_levels is some(limit) and limit < 1 { fail :limit_below_one }
  if edges.size > max_edges { fail :too_many_edges }
  total_weight = add_weights(edges)

  (nodes, numbered) = number_nodes(edges)
  best = agony.best_levels(nodes.size, numbered, max_levels)
  var levels = nodes
  for number, level in best { levels.value_at(number) = level }

  offenders = find_offenders(numbered, best)
  total_penalty = offenders.sum(offender => offender.penalty)
  Hierarchy { levels, offenders, total_penalty, total_weight }
}

// How hierarchical the graph is, from 0 to 1. It's 1 if there's no penalty, and 0 if no levels do
// better than leaving every node on the same one, which costs the total weight.
pub fn Hierarchy.score(self) -> F64 {
  if @total_penalty == 0 { 1.0 } else { F64(@total_weight - @total_penalty) / F64(@total_weight) }
}

fn add_weights<Node: Owned>(edges: [Edge<Node>]) -> Int fails Problem {
  var total = 0
  for index, edge in edges {
    if edge.weight < 0 { fail :negative_weight(index) }
    if edge.weight > max_total_weight - total { fail :too_heavy }
    total += edge.weight
  }

  total
}

// Puts every node on level 0. A node's number is its position in that Map.
fn number_nodes<Node: Key + Copy + Owned>(
  edges: [Edge<Node>],
) -> (Map<Node, Int>, List<agony.Edge>) {
  var nodes = Map<Node, Int>(), numbered = List<agony.Edge>()
  for edge in edges {
    from = nodes.position_or_insert(edge.from, 0)
    to = nodes.position_or_insert(edge.to, 0)
    numbered.push(agony.Edge { from, to, weight: edge.weight })
  }

  (nodes, numbered)
}

fn find_offenders(edges: [agony.Edge], levels: [Int]) -> List<Offender> {
  var offenders = List<Offender>()
  for index, edge in edges {
    fall = levels[edge.from] - levels[edge.to]
    if fall >= 0 {
      offenders.push(Offender { index, fall, penalty: edge.weight * (fall + 1) })
    }
  }

  offenders
}
