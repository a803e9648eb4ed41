// Lining up the ends on the top level.
import peckingorder { Edge, Offender, rank, rank_with, rank_with_highest }
import ./helpers { edge, entry, fights, food_web }

test "the end of a short chain goes on the top level, whatever the limit" {
  limit = each(none, 10)
  web = rank(food_web(), limit, line_up_ends: true)
  expect web.levels.into_list() == [("grass", 0), ("vole", 1), ("fox", 2), ("wren", 0), ("hawk", 2)]
  expect web.offenders.is_empty()

  (same, highest) = rank_with_highest(food_web(), [], limit, line_up_ends: true)
  expect same == web and highest.values() == [0, 1, 2, 1, 2]
}

test "a floor can lift the top level, and the ends with it" {
  (web, highest) = rank_with_highest(food_web(), [entry("wren", floor: 2)], line_up_ends: true)
  expect web.levels.values() == [0, 1, 3, 2, 3] and highest.values() == [1, 2, 3, 2, 3]
}

test "a loop has no ends, but an edge out of it leads to one" {
  flock = rank(fights(), line_up_ends: true)
  expect flock.levels.values() == [0, 1, 2] and flock.total_penalty == 3

  larger = rank(fights() + [edge("Dot", "Kit", 2)], line_up_ends: true)
  expect larger.levels.values() == [0, 1, 2, 2]
  expect larger.total_penalty == 3 and larger.score() == 0.75
}

test "the ends stay within the limit" {
  edges = [edge("a", "b"), edge("b", "c"), edge("c", "d"), edge("a", "e")]
  hierarchy = rank(edges, 3, line_up_ends: true)
  expect hierarchy.levels.values() == [0, 0, 1, 2, 2]
  expect hierarchy.offenders == [Offender { index: 0, fall: 0, penalty: 1 }]
}

test "a self-edge or an edge with no weight may leave an end, and offends by the new levels" {
  edges = [edge("a", "b"), edge("b", "c"), edge("a", "d"), edge("d", "d", 5), edge("d", "c", 0)]
  self_edge = Offender { index: 3, fall: 0, penalty: 5 }
  lined_up = rank(edges, line_up_ends: true)
  expect lined_up.levels.values() == [0, 1, 2, 2]
  expect lined_up.offenders == [self_edge, Offender { index: 4, fall: 0, penalty: 0 }]

  usual = rank(edges)
  expect usual.levels["d"] == 1 and usual.offenders == [self_edge]
}

test "neither makes an end of the node that it leads into" {
  edges = [edge("a", "b"), each(edge("x", "x", 5), edge("a", "x", 0))]
  expect rank(edges, line_up_ends: true).levels.values() == [0, 1, 0]
}

test "an edge with no weight stops offending once its end is raised" {
  edges = [edge("a", "b"), edge("b", "c"), edge("a", "d"), edge("b", "d", 0)]
  expect rank(edges).offenders == [Offender { index: 3, fall: 0, penalty: 0 }]
  expect rank(edges, line_up_ends: true).offenders.is_empty()
}

test "a node that only an entry names can set the top level, and isn't an end" {
  entries = [entry("z", floor: 4), entry("y")]
  hierarchy = rank_with([edge("a", "b"), edge("a", "x", 0)], entries, line_up_ends: true)
  expect hierarchy.levels.into_list() == [("a", 0), ("b", 4), ("x", 0), ("z", 4), ("y", 0)]
  expect hierarchy.offenders == [Offender { index: 1, fall: 0, penalty: 0 }]
}

test "an end rises no higher than its lowest ceiling, and is then not free to move" {
  (ceiling, level) = each((0, 0), (1, 1), (3, 3), (5, 5), (6, 5))
  entries = [entry("fox", floor: 5), entry("hawk", ceiling: ceiling), entry("hawk", ceiling: 9)]
  (web, highest) = rank_with_highest(food_web(), entries, line_up_ends: true)
  expect web.levels.values() == [0, 1, 5, 0, level] and highest["hawk"] == level
  expect web.total_penalty == rank_with(food_web(), entries).total_penalty
}

test "an empty graph has nothing to line up" {
  hierarchy = rank_with(List<Edge<Text>>(), [], line_up_ends: true)
  expect hierarchy.levels.is_empty() and hierarchy.score() == 1.0
}

test "the refusals are the usual ones" {
  expect rank([edge("a", "b", -1)], line_up_ends: true) fails :negative_weight(0)
  expect rank(food_web(), 0, line_up_ends: true) fails :limit_below_one
  expect rank_with(food_web(), [entry("hawk", 2, 1)], line_up_ends: true) fails :no_level_left(0)
  expect rank_with_highest(food_web(), [entry("hawk", -1)], line_up_ends: true) fails :out_of_range(
    0
  )
}
