// Gives the rankings one edge or entry more than they take. That needs gigabytes, which is too much
// for a test.
import peckingorder { Edge, Entry, Problem }

fn problem_with(edges: [Edge<u8>], max_levels: Int?) -> Problem? {
  _ = peckingorder.rank(edges, max_levels) catch problem { return problem }
  none
}

fn problem_with_entry(edges: [Edge<u8>]) -> Problem? {
  _ = peckingorder.rank_with(edges, [Entry<u8> { node: 0, floor: -1 }]) catch Problem(problem) {
    return problem
  }

  none
}

const too_many = "there are more than 67108864 edges and entries together"

// Returns the levels, or the message that the ranking is refused with.
fn outcome(edges: [Edge<u8>], entries: [Entry<u8>]) -> Text {
  hierarchy = peckingorder.rank_with(edges, entries) catch Problem(problem) { return "{problem}" }
  "{hierarchy.levels.values()}"
}

fn try_entries() {
  edge = [Edge<u8> { from: 0, to: 1 }]
  entries = List.filled(1 << 26, Entry<u8> { node: 0 })
  if outcome(edge, entries) != too_many { panic("the message should count the entries") }
  if outcome(edge, entries[1..]) != "[0, 1]" { panic("one entry fewer should be ranked") }

  // The message has to be true however the excess is shared out, and whichever ranking gives it.
  edges = List.filled((1 << 26) + 1, edge[0])
  for entry_count in [0, 1, 1 << 25, 1 << 26] {
    (some_edges, some_entries) = (edges[entry_count..], entries[..entry_count])
    if outcome(some_edges, some_entries) != too_many { panic("with {entry_count} entries") }
    _ = peckingorder.rank_with_highest(some_edges, some_entries) catch Problem(problem) {
      if "{problem}" == too_many { continue }
      panic("with the highest levels, it says: {problem}")
    }

    panic("with the highest levels, it isn't refused")
  }
}

fn main() {
  try_entries()

  var edges = List.filled((1 << 26) + 1, Edge<u8> { from: 0, to: 1 })
  if problem_with(edges, none) != :too_many_edges { panic("the extra edge should be refused") }
  if problem_with(edges, 0) != :limit_below_one { panic("a bad limit comes before the count") }

  edges[7].weight = -1
  if problem_with(edges, none) != :too_many_edges { panic("the count comes before a bad weight") }
  if problem_with(edges[1..], none) != :negative_weight(6) { panic("2^26 edges aren't too many") }
  if problem_with_entry(edges[1..]) != :too_many_edges { panic("an entry counts as an edge") }
  if problem_with_entry(edges[2..]) != :negative_weight(5) { panic("2^26 in all aren't too many") }
}
