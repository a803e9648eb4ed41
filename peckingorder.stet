// Assigns levels to the nodes of a directed graph so that edges pointing the wrong way are
// penalized least, and measures how hierarchical the graph is.
//
// Levels count up from 0, and an edge should climb to a higher one. An edge that doesn't costs its
// weight times one more than the levels it falls. That measure is known as agony.

pub module

// The steps before and after the solver.
part answering, numbering

// The terms that the claims below are written in.
part rules/answers, rules/assignments, rules/ends, rules/highest, rules/refusals

// Why the claims hold.
part proofs/ends, proofs/naming

import ./solver/agony

// The most edges and entries that a ranking takes. The solver numbers its own edges with 32 bits.
pub const max_edges: Int = agony.max_edges

// The most that the weights may add up to. Every penalty then fits in an Int.
pub const max_total_weight: Int = agony.max_total_weight

// The highest floor or ceiling that an entry may give.
pub const max_bound: Int = agony.max_floor

// These are the limits that README.md gives.
claim max_edges == 1 << 26 and max_total_weight == (1 << 63) - 2 and max_bound == 1_000_000

// Says that `to` belongs above `from`. A node is any value that can be a Map's key.
pub data Edge<Node: Owned> { from: Node, to: Node, weight: Int = 1 }

// What's known of a node's level. Both bounds are inclusive, so equal ones pin the node.
pub data Entry<Node: Owned> { node: Node, floor: Int? = none, ceiling: Int? = none }

// An edge that fails to climb.
pub data Offender {
  // The edge's position in the list that was ranked.
  index: Size,
  // How many levels it falls, which is 0 if it stays on one level.
  fall: Int,
  penalty: Int,
}

pub data Hierarchy<Node: Key + Owned> {
  // Each node's level, in the order that the edges, and then the entries, first name them.
  levels: Map<Node, Int>,
  // The edges that fail to climb, in the order they were given.
  offenders: List<Offender>,
  total_penalty: Int,
  total_weight: Int,
}

pub type Problem = limit_below_one | too_many_edges | negative_weight(Size) | too_heavy

Problem is Shown {
  fn text(self) -> Text {
    match self {
      :limit_below_one => "the level limit has to be at least 1"
      :too_many_edges => "there are more than {max_edges} edges and entries together"
      :negative_weight(index) => "edge {index} has a negative weight"
      :too_heavy => "the weights add up to more than {max_total_weight}"
    }
  }
}

// These aren't cases of `Problem`, so that a caller of `rank` needn't handle them. A Size is the
// entry's position in its list.
pub type EntryProblem = out_of_range(Size) | no_level_left(Size) | too_heavy_for_floors

EntryProblem is Shown {
  fn text(self) -> Text {
    match self {
      :out_of_range(index) => "entry {index} has a floor or a ceiling outside 0 to {max_bound}"
      :no_level_left(index) => "entry {index} leaves its node no level"
      :too_heavy_for_floors =>
        "the total weight, times one more than the highest floor, is more than {max_total_weight}"
    }
  }
}

// Finds the levels with the least total penalty, using at most `max_levels` of them. If several
// assignments are equally good, each node gets the lowest level that it has in any of them.
//
// With `line_up_ends`, each end then moves up to the top level, which costs nothing. An end is a
// node that some edge leads into and none leads out of, not counting self-edges or weights of 0.
pub fn rank<Node: Key + Copy + Owned>(
  edges: [Edge<Node>],
  max_levels: Int? = none,
  line_up_ends: Bool = false,
) -> Hierarchy<Node> fails Problem {
  claim never panics
  claim terminates
  claim succeeds == is_rankable(edges, max_levels)
  claim if fails problem { is_first_problem(edges, max_levels, problem) }
  claim if succeeds { is_assignment(edges, result.levels, max_levels) }
  claim if succeeds { has_keys(result.levels, named_nodes(edges)) }
  claim if succeeds {
    result.total_penalty == total_penalty_of(edges, result.levels)
  }

  claim if succeeds {
    every other: Map<Node, Int> {
      if is_assignment(edges, other, max_levels) {
        result.total_penalty <= total_penalty_of(edges, other)
      }
    }
  }

  claim if succeeds and not line_up_ends {
    every other: Map<Node, Int> {
      if is_assignment(edges, other, max_levels)
          and total_penalty_of(edges, other) == result.total_penalty {
        is_nowhere_above(result.levels, other)
      }
    }
  }

  claim if succeeds and line_up_ends { lines_up_ends(edges, [], max_levels, result.levels) }
  claim if succeeds and max_levels is none and not has_loop(edges) { result.total_penalty == 0 }
  claim if succeeds { lists_offenders(edges, result.levels, result.offenders) }
  claim if succeeds {
    result.offenders.sum(offender => offender.penalty) == result.total_penalty
  }

  claim if succeeds { result.total_weight == edges.sum(edge => edge.weight) }
  claim if succeeds { 0 <= result.total_penalty <= result.total_weight }

  rank_with(edges, [], max_levels, line_up_ends) catch EntryProblem(_) { never }
}

// Like `rank`, but only considers the assignments that keep every entry. So an end that's
// lined up stops at its ceiling, if that's below the top level.
pub fn rank_with<Node: Key + Copy + Owned>(
  edges: [Edge<Node>],
  entries: [Entry<Node>],
  max_levels: Int? = none,
  line_up_ends: Bool = false,
) -> Hierarchy<Node> fails Problem | EntryProblem {
  claim never panics
  claim terminates
  claim succeeds == is_rankable_with(edges, entries, max_levels)
  claim if fails Problem(problem) { is_first_problem_with(edges, entries, max_levels, problem) }
  claim if fails EntryProblem(problem) {
    is_first_entry_problem(edges, entries, max_levels, problem)
  }

  claim if succeeds {
    is_ranking_as_asked(edges, entries, max_levels, line_up_ends, result)
  }

  graph = checked_graph(edges, entries, max_levels)
  spec given = graph
  optimum = agony.solve(graph.ranges, graph.edges)
  hierarchy = answer_from(graph, optimum.levels, line_up_ends)
  proof answer_by_name(edges, entries, max_levels, line_up_ends, given, optimum.levels, hierarchy)
  hierarchy
}

// Returns what `rank_with` does, and each node's highest level, in the same order of nodes. That's
// the highest that it has in any equally good assignment that's no taller than the answer. A node
// is free to move just when that differs from its level, though others may have to move with it.
pub fn rank_with_highest<Node: Key + Copy + Owned>(
  edges: [Edge<Node>],
  entries: [Entry<Node>] = [],
  max_levels: Int? = none,
  line_up_ends: Bool = false,
) -> (Hierarchy<Node>, Map<Node, Int>) fails Problem | EntryProblem {
  claim never panics
  claim terminates
  claim succeeds == is_rankable_with(edges, entries, max_levels)
  claim if fails Problem(problem) { is_first_problem_with(edges, entries, max_levels, problem) }
  claim if fails EntryProblem(problem) {
    is_first_entry_problem(edges, entries, max_levels, problem)
  }

  claim if succeeds {
    is_ranking_as_asked(edges, entries, max_levels, line_up_ends, result.0)
  }

  claim if succeeds { has_keys(result.1, result.0.levels.keys()) }
  claim if succeeds {
    are_highest(edges, entries, max_levels, result.0.levels, result.1)
  }

  graph = checked_graph(edges, entries, max_levels)
  spec given = graph
  optimum = agony.solve(graph.ranges, graph.edges)
  raised = optimum.highest_levels(graph.ranges, graph.edges)
  highest = with_levels(graph.nodes, raised)
  hierarchy = answer_from(graph, optimum.levels, line_up_ends)
  proof answer_by_name(edges, entries, max_levels, line_up_ends, given, optimum.levels, hierarchy)
  proof highest_by_name(
    edges,
    entries,
    max_levels,
    given,
    hierarchy.levels.values(),
    hierarchy.levels,
    raised,
    highest,
  )
  (hierarchy, highest)
}

// How hierarchical the graph is, from 0 to 1. It's 1 if there's no penalty, and 0 if the penalty is
// at least the total weight, which is what leaving every node on the same level costs.
pub fn Hierarchy.score(self) -> F64 {
  // A ranking is proved to have totals like these.
  spec is_ranked = @total_penalty >= 0 and @total_weight >= 0

  claim never panics
  claim if is_ranked { 0.0 <= result <= 1.0 }
  claim if @total_penalty == 0 { result == 1.0 }
  claim if is_ranked {
    (result == 0.0) == (@total_penalty > 0 and @total_penalty >= @total_weight)
  }

  claim if 0 <= @total_penalty <= @total_weight and @total_weight > 0 {
    (result - (1.0 - F64(@total_penalty) / F64(@total_weight))).abs() <= 1e-14
  }

  if @total_penalty == 0 {
    1.0
  } else if @total_penalty > @total_weight {
    0.0
  } else {
    F64(i128(@total_weight) - @total_penalty) / F64(@total_weight)
  }
}
