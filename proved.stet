// A generic function is proved for the types that it's called with. This file has `rank` and
// `score` proved for the two commonest kinds of node, and the package's users can't import it.
import ./peckingorder { Edge, Hierarchy }

pub fn rank_numbers(edges: [Edge<Int>], max_levels: Int?) -> Hierarchy<Int> {
  peckingorder.rank(edges, max_levels)
}

pub fn rank_names(edges: [Edge<Text>], max_levels: Int?) -> Hierarchy<Text> {
  peckingorder.rank(edges, max_levels)
}

pub fn score_numbers(hierarchy: Hierarchy<Int>) -> F64 { hierarchy.score() }

pub fn score_names(hierarchy: Hierarchy<Text>) -> F64 { hierarchy.score() }
