// Cases at the far ends of what the rankings take, and cases that use several options at once.
import peckingorder { Edge, Offender, rank, rank_with, rank_with_highest }
import ./helpers { edge, entry, pin }

test "a loop that's closed by an edge with no weight costs nothing, and frees no node" {
  (hierarchy, highest) = rank_with_highest([edge("a", "b"), edge("b", "c"), edge("c", "a", 0)])
  expect hierarchy.levels.into_list() == [("a", 0), ("b", 1), ("c", 2)]
  expect highest == hierarchy.levels
  expect hierarchy.offenders == [Offender { index: 2, fall: 2, penalty: 0 }]
  expect hierarchy.score() == 1.0
}

test "a tiny penalty is exact, though the score rounds to 1" {
  hierarchy = rank([edge("a", "b", 1 << 60), edge("b", "a")])
  expect hierarchy.levels.into_list() == [("a", 0), ("b", 1)]
  expect hierarchy.total_penalty == 2 and hierarchy.score() == 1.0
}

test "a limit of 1 leaves just level 0, whatever else is asked" {
  edges = [edge("a", "b", 2), edge("b", "c", 3)]
  entries = [entry("c", ceiling: 5), entry("z")]
  (hierarchy, highest) = rank_with_highest(edges, entries, 1, line_up_ends: true)
  expect hierarchy.levels.into_list() == [("a", 0), ("b", 0), ("c", 0), ("z", 0)]
  expect highest == hierarchy.levels
  expect hierarchy.offenders
    == [Offender { index: 0, fall: 0, penalty: 2 }, Offender { index: 1, fall: 0, penalty: 3 }]
  expect hierarchy.total_penalty == 5 and hierarchy.score() == 0.0

  _ = rank_with_highest(
    edges,
    entries[..] + [entry("b", floor: 1)],
    1,
    line_up_ends: true,
  ) catch e {
    expect "{e}" == "entry 2 leaves its node no level"
    return
  }

  panic("the floor should be refused")
}

test "ends line up above the highest floor, unless a ceiling stops them" {
  edges = [edge("a", "b"), edge("x", "y"), edge("x", "z")]
  entries = [entry("a", floor: 1_000_000), entry("y", ceiling: 1_000_000)]
  (hierarchy, highest) = rank_with_highest(edges, entries, line_up_ends: true)
  expect hierarchy.levels.keys() == ["a", "b", "x", "y", "z"]
  expect hierarchy.levels.values() == [1_000_000, 1_000_001, 0, 1_000_000, 1_000_001]
  expect highest.values() == [1_000_000, 1_000_001, 999_999, 1_000_000, 1_000_001]
  expect hierarchy.offenders.is_empty()
}

test "an edge with no weight can fall a million levels at no cost" {
  hierarchy = rank_with([edge("a", "b", 0)], [pin("a", 1_000_000), pin("b", 0)])
  expect hierarchy.offenders == [Offender { index: 0, fall: 1_000_000, penalty: 0 }]
  expect hierarchy.total_weight == 0 and hierarchy.score() == 1.0
}

test "a graph with no end is the same with its ends lined up" {
  edges = [
    edge("a", "b", 3),
    edge("b", "a"),
    edge("b", "c"),
    edge("c", "d", 3),
    edge("d", "c"),
    edge("p", "q", 3),
    edge("q", "p"),
  ]

  (hierarchy, highest) = rank_with_highest(edges, line_up_ends: each(false, true))
  expect hierarchy.levels.keys() == ["a", "b", "c", "d", "p", "q"]
  expect hierarchy.levels.values() == [0, 1, 2, 3, 0, 1]
  expect hierarchy.offenders == [1, 4, 6].map(index => Offender { index, fall: 1, penalty: 2 })
  expect highest.values() == [0, 1, 2, 3, 2, 3]
}

test "a floor on a node with no edges can make a graph too heavy" {
  edges = [edge("a", "b", 1 << 62)]
  floors = [entry("z", floor: 1)]
  expect rank_with_highest(edges, floors, line_up_ends: true) fails :too_heavy_for_floors

  (hierarchy, _) = rank_with_highest(edges, line_up_ends: true)
  expect hierarchy.levels.into_list() == [("a", 0), ("b", 1)]
}

test "nodes that could be mistaken for each other are kept apart" {
  texts = rank([edge("", "a"), edge("a", "A")])
  expect texts.levels.into_list() == [("", 0), ("a", 1), ("A", 2)]

  (most, least) = (Int.max_value(), Int.min_value())
  numbers = rank([Edge<Int> { from: most, to: -1 }, Edge<Int> { from: -1, to: least }])
  expect numbers.levels.into_list() == [(most, 0), (-1, 1), (least, 2)]
}
