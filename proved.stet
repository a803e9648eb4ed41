// A generic function is proved for the types that it's called with. This file has the rankings and
// `score` proved for the two commonest kinds of node, and the package's users can't import it.
import ./peckingorder { Edge, Entry, Hierarchy }

pub fn rank_numbers(edges: [Edge<Int>], max_levels: Int?) -> Hierarchy<Int> {
  peckingorder.rank(edges, max_levels)
}

pub fn rank_names(edges: [Edge<Text>], max_levels: Int?) -> Hierarchy<Text> {
  peckingorder.rank(edges, max_levels)
}

// Asking for the highest levels changes nothing else in the answer. This isn't claimed on the
// function itself, where it would add most of a minute to the release of a program that calls it.
pub fn highest_numbers(
  edges: [Edge<Int>],
  entries: [Entry<Int>],
  max_levels: Int?,
) -> (Hierarchy<Int>, Map<Int, Int>) {
  claim if succeeds {
    result.0 == peckingorder.rank_with(edges, entries, max_levels)
  }

  peckingorder.rank_with_highest(edges, entries, max_levels)
}

pub fn highest_names(
  edges: [Edge<Text>],
  entries: [Entry<Text>],
  max_levels: Int?,
) -> (Hierarchy<Text>, Map<Text, Int>) {
  claim if succeeds {
    result.0 == peckingorder.rank_with(edges, entries, max_levels)
  }

  peckingorder.rank_with_highest(edges, entries, max_levels)
}

pub fn rank_numbers_with(
  edges: [Edge<Int>],
  entries: [Entry<Int>],
  max_levels: Int?,
) -> Hierarchy<Int> {
  peckingorder.rank_with(edges, entries, max_levels)
}

pub fn rank_names_with(
  edges: [Edge<Text>],
  entries: [Entry<Text>],
  max_levels: Int?,
) -> Hierarchy<Text> {
  peckingorder.rank_with(edges, entries, max_levels)
}

pub fn score_numbers(hierarchy: Hierarchy<Int>) -> F64 { hierarchy.score() }

pub fn score_names(hierarchy: Hierarchy<Text>) -> F64 { hierarchy.score() }
