// A generic function is proved for the types that it's called with. This file has the rankings and
// `score` proved for the two commonest kinds of node, and the package's users can't import it.
import ./peckingorder { Edge, Entry, Hierarchy, has_keys, is_ceiling_of, is_end, top_of }

pub fn rank_numbers(edges: [Edge<Int>], max_levels: Int?, line_up_ends: Bool) -> Hierarchy<Int> {
  peckingorder.rank(edges, max_levels, line_up_ends)
}

pub fn rank_names(edges: [Edge<Text>], max_levels: Int?, line_up_ends: Bool) -> Hierarchy<Text> {
  peckingorder.rank(edges, max_levels, line_up_ends)
}

// Asking for the highest levels changes nothing else in the answer. This isn't claimed on the
// function itself, where it would add most of a minute to the release of a program that calls it.
pub fn highest_numbers(
  edges: [Edge<Int>],
  entries: [Entry<Int>],
  max_levels: Int?,
  line_up_ends: Bool,
) -> (Hierarchy<Int>, Map<Int, Int>) {
  claim if succeeds {
    result.0 == peckingorder.rank_with(edges, entries, max_levels, line_up_ends)
  }

  peckingorder.rank_with_highest(edges, entries, max_levels, line_up_ends)
}

pub fn highest_names(
  edges: [Edge<Text>],
  entries: [Entry<Text>],
  max_levels: Int?,
  line_up_ends: Bool,
) -> (Hierarchy<Text>, Map<Text, Int>) {
  claim if succeeds {
    result.0 == peckingorder.rank_with(edges, entries, max_levels, line_up_ends)
  }

  peckingorder.rank_with_highest(edges, entries, max_levels, line_up_ends)
}

pub fn rank_numbers_with(
  edges: [Edge<Int>],
  entries: [Entry<Int>],
  max_levels: Int?,
  line_up_ends: Bool,
) -> Hierarchy<Int> {
  peckingorder.rank_with(edges, entries, max_levels, line_up_ends)
}

pub fn rank_names_with(
  edges: [Edge<Text>],
  entries: [Entry<Text>],
  max_levels: Int?,
  line_up_ends: Bool,
) -> Hierarchy<Text> {
  peckingorder.rank_with(edges, entries, max_levels, line_up_ends)
}

// Compares the answers with and without the request to line up the ends.
fn compare_lining_up<Node: Key + Copy + Owned>(
  edges: [Edge<Node>],
  entries: [Entry<Node>],
  max_levels: Int?,
) -> (Hierarchy<Node>, Hierarchy<Node>) {
  claim if succeeds {
    are_lined_up(edges, entries, result.0.levels, result.1.levels)
  }

  claim if succeeds { result.1.total_penalty == result.0.total_penalty }
  claim if succeeds { result.1.score() == result.0.score() }
  claim if succeeds { only_raises_ends(edges, result.0.levels, result.1.levels) }

  usual = peckingorder.rank_with(edges, entries, max_levels)
  lined_up = peckingorder.rank_with(edges, entries, max_levels, line_up_ends: true)

  // Each answer is an equally good assignment, so each bounds the other.
  prove peckingorder.is_nowhere_above(usual.levels, lined_up.levels)
  prove peckingorder.is_as_low_but_for_ends(edges, lined_up.levels, usual.levels)
  prove top_of(lined_up.levels) == top_of(usual.levels)
  (usual, lined_up)
}

// Each end is on the top level of `usual`, or on a ceiling of its own below that. No other node has
// moved, and the order is the same.
pub spec fn are_lined_up<Node: Key + Copy + Owned>(
  edges: [Edge<Node>],
  entries: [Entry<Node>],
  usual: Map<Node, Int>,
  levels: Map<Node, Int>,
) -> Bool {
  top = top_of(usual)
  has_keys(levels, usual.keys()) and every node, level in levels {
    if is_end(edges, node) {
      level == top or (level < top and is_ceiling_of(entries, node, level))
    } else {
      usual.get(node) == level
    }
  }
}

// Only ends have moved, none has moved down, and no node is above the old top level.
spec fn only_raises_ends<Node: Key + Owned>(
  edges: [Edge<Node>],
  before: Map<Node, Int>,
  after: Map<Node, Int>,
) -> Bool {
  after.size == before.size and every node, level in after {
    before.get(node) is some(old_level)
      and old_level <= level <= top_of(before)
      and (level == old_level or is_end(edges, node))
  }
}

// Lining up the ends changes no highest level, and leaves no end free to move.
fn highest_lined_up<Node: Key + Copy + Owned>(
  edges: [Edge<Node>],
  entries: [Entry<Node>],
  max_levels: Int?,
) -> (Hierarchy<Node>, Map<Node, Int>) {
  claim if succeeds {
    identical(result.1, peckingorder.rank_with_highest(edges, entries, max_levels).1)
  }

  claim if succeeds {
    every node, level in result.0.levels {
      if is_end(edges, node) { result.1.get(node) == level }
    }
  }

  peckingorder.rank_with_highest(edges, entries, max_levels, line_up_ends: true)
}

pub fn line_up_numbers(edges: [Edge<Int>], entries: [Entry<Int>], max_levels: Int?) {
  _ = compare_lining_up(edges, entries, max_levels)
  _ = highest_lined_up(edges, entries, max_levels)
}

pub fn line_up_names(edges: [Edge<Text>], entries: [Entry<Text>], max_levels: Int?) {
  _ = compare_lining_up(edges, entries, max_levels)
  _ = highest_lined_up(edges, entries, max_levels)
}

pub fn score_numbers(hierarchy: Hierarchy<Int>) -> F64 { hierarchy.score() }

pub fn score_names(hierarchy: Hierarchy<Text>) -> F64 { hierarchy.score() }
