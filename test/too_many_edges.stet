// Gives `rank` one edge more than it takes. That needs a gigabyte, which is too much for a test.
import peckingorder { Edge, Entry, Problem }

fn problem_with(edges: [Edge<u8>], max_levels: Int?) -> Problem? {
  _ = peckingorder.rank(edges, max_levels) catch problem { return problem }
  none
}

fn problem_with_entry(edges: [Edge<u8>]) -> Problem? {
  _ = peckingorder.rank_with(edges, [Entry<u8> { node: 0, floor: -1 }]) catch Problem(problem) {
    return problem
  }

  none
}

fn main() {
  var edges = List.filled((1 << 26) + 1, Edge<u8> { from: 0, to: 1 })
  if problem_with(edges, none) != :too_many_edges { panic("the extra edge should be refused") }
  if problem_with(edges, 0) != :limit_below_one { panic("a bad limit comes before the count") }

  edges[7].weight = -1
  if problem_with(edges, none) != :too_many_edges { panic("the count comes before a bad weight") }
  if problem_with(edges[1..], none) != :negative_weight(6) { panic("2^26 edges aren't too many") }
  if problem_with_entry(edges[1..]) != :too_many_edges { panic("an entry counts as an edge") }
  if problem_with_entry(edges[2..]) != :negative_weight(5) { panic("2^26 in all aren't too many") }
}
