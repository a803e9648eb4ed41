// Gives `rank` one edge more than it takes. That needs a gigabyte, which is too much for a test.
import peckingorder { Edge, Problem }

fn problem_with(edges: [Edge<u8>], max_levels: Int?) -> Problem? {
  _ = peckingorder.rank(edges, max_levels) catch problem { return problem }
  none
}

fn main() {
  var edges = List.filled((1 << 26) + 1, Edge<u8> { from: 0, to: 1 })
  if problem_with(edges, none) != :too_many_edges { panic("the extra edge should be refused") }
  if problem_with(edges, 0) != :limit_below_one { panic("a bad limit comes before the count") }

  edges[7].weight = -1
  if problem_with(edges, none) != :too_many_edges { panic("the count comes before a bad weight") }
  if problem_with(edges[1..], none) != :negative_weight(6) { panic("2^26 edges aren't too many") }
}
