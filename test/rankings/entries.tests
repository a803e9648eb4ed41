// Known levels and highest levels: the answers, and the refusals.
import peckingorder {
  Edge, Entry, EntryProblem, Offender, max_bound, rank, rank_with, rank_with_highest,
}
import ./helpers { edge, entry, fights, food_web, pin }

test "no entries give the usual answer" {
  limit = each(none, 2, 10)
  expect rank_with(food_web(), [], limit) == rank(food_web(), limit)
}

test "a floor lifts its node, and those above it" {
  wren = entry("wren", floor: 2)
  free = rank_with(food_web(), [wren])
  expect free.levels.values() == [0, 1, 2, 2, 3] and free.total_penalty == 0
  expect rank_with(food_web(), [wren, pin("grass", 0)]) == free

  limited = rank_with(food_web(), [wren], 3)
  expect limited.levels.values() == [0, 1, 2, 2, 2]
  expect limited.offenders == [Offender { index: 2, fall: 0, penalty: 2 }]
}

test "a pin can leave the lowest levels empty" {
  flock = rank_with(fights(), [pin("Peg", 3)])
  expect flock.levels.values() == [2, 3, 4]
  expect flock.total_penalty == 3 and flock.score() == 0.7
}

test "a ceiling holds down the nodes below it" {
  flock = rank_with(fights(), [entry("Ada", ceiling: 1)])
  expect flock.levels.values() == [0, 0, 1] and flock.score() == 0.4
  expect flock.offenders
    == [Offender { index: 0, fall: 0, penalty: 4 }, Offender { index: 2, fall: 1, penalty: 2 }]
}

test "a ceiling above the limit is harmless" {
  expect rank_with(fights(), [entry("Ada", ceiling: each(2, max_bound))], 2) == rank(fights(), 2)
}

test "all of a node's entries apply, and nodes that only entries name come last" {
  entries = [entry("z", 1, 5), entry("y"), entry("z", 2, 9), entry("b", ceiling: 1)]
  hierarchy = rank_with([edge("a", "b")], entries)
  expect hierarchy.levels.into_list() == [("a", 0), ("b", 1), ("z", 2), ("y", 0)]
  expect hierarchy.offenders.is_empty()

  alone = rank_with(List<Edge<Text>>(), [pin("z", 2)])
  expect alone.levels.into_list() == [("z", 2)] and alone.score() == 1.0
}

test "the highest floor takes a loop up with it, and a level can pass it" {
  high = [entry("a", floor: 1_000_000)]
  hierarchy = rank_with([edge("a", "b"), edge("b", "a")], high)
  expect hierarchy.levels.values() == [1_000_000, 999_999]
  expect hierarchy.offenders == [Offender { index: 0, fall: 1, penalty: 2 }]
  expect rank_with([edge("a", "b")], high, each(none, 1_000_002, Int.max_value())).levels["b"]
    == 1_000_001
  expect rank_with([edge("a", "b")], high, 1_000_001).levels["b"] == 1_000_000
}

test "a penalty above the total weight scores 0" {
  hierarchy = rank_with([edge("a", "b", 2)], [pin("a", 3), pin("b", 0)])
  expect hierarchy.offenders == [Offender { index: 0, fall: 3, penalty: 8 }]
  expect hierarchy.total_weight == 2 and hierarchy.score() == 0.0
}

test "the first bad entry is refused, with its index" {
  edges = [edge("a", "b")]
  entries = [
    entry("a", floor: 2),
    entry("b", ceiling: 4),
    entry("a", ceiling: 1),
    entry("b", floor: -1),
  ]
  expect rank_with(edges, entries) fails :no_level_left(2)
  expect rank_with(edges, entries[1..]) fails :out_of_range(2)
  expect rank_with(edges, [entry("a", floor: 3)], 3) fails :no_level_left(0)
  expect rank_with(edges, [entry("z", 2, 1)]) fails :no_level_left(0)
  expect rank_with([edge("a", "b", -1)], entries) fails :negative_weight(0)
}

test "a bound that's out of range comes before a lack of levels, and after a bad edge or limit" {
  bound = each(-1, 1_000_001, Int.min_value(), Int.max_value())
  bad = [each(entry("a", floor: bound), entry("a", ceiling: bound), entry("a", 3, bound))]
  expect rank_with([edge("a", "b")], bad, 3) fails :out_of_range(0)
  expect rank_with([edge("a", "b", -1)], bad, 3) fails :negative_weight(0)
  expect rank_with([edge("a", "b", Int.max_value())], bad, 3) fails :too_heavy
  expect rank_with([edge("a", "b")], bad, 0) fails :limit_below_one
}

test "the heaviest graph for its floors gets an exact answer, and a heavier one is refused" {
  pins = [pin("a", 1), pin("b", 0)]
  expect rank_with([edge("a", "b", (1 << 62) - 1)], pins).total_penalty == (1 << 63) - 2

  heavier = [edge("a", "b", 1 << 62)]
  expect rank_with(heavier, pins) fails :too_heavy_for_floors
  expect rank_with(heavier, [entry("z", floor: 1)]) fails :too_heavy_for_floors
  expect rank_with(heavier, pins[..] + [pin("b", 1)]) fails :no_level_left(2)
  expect rank_with(heavier, [entry("a", ceiling: max_bound)]).total_penalty == 0
}

test "each problem with the entries has a message" {
  expect "{EntryProblem.out_of_range(1)}" == "entry 1 has a floor or a ceiling outside 0 to 1000000"
  expect "{EntryProblem.no_level_left(2)}" == "entry 2 leaves its node no level"
  expect "{EntryProblem.too_heavy_for_floors}"
    == "the total weight, times one more than the highest floor, is more than 9223372036854775806"
}

fn highest_of(edges: [Edge<Text>], entries: [Entry<Text>], max_levels: Int? = none) -> List<Int> {
  (hierarchy, highest) = rank_with_highest(edges, entries, max_levels)
  expect hierarchy == rank_with(edges, entries, max_levels)
  expect highest.keys() == hierarchy.levels.keys()
  highest.values()
}

test "a short chain is free to rise as far as the top level, whatever the limit" {
  (web, highest) = rank_with_highest(food_web(), max_levels: each(none, 10))
  expect web.levels.values() == [0, 1, 2, 0, 1] and web.total_penalty == 0
  expect highest.values() == [0, 1, 2, 1, 2]
}

test "the highest levels keep the entries and the limit" {
  wren = entry("wren", floor: 2)
  expect highest_of(food_web(), [wren]) == [1, 2, 3, 2, 3]
  expect highest_of(food_web(), [wren, pin("grass", 0)]) == [0, 2, 3, 2, 3]
  expect highest_of(food_web(), [wren], 3) == [0, 1, 2, 2, 2]

  entries = [entry("z", 1, 5), entry("y"), entry("z", 2, 9), entry("b", ceiling: 1)]
  expect highest_of([edge("a", "b")], entries) == [0, 1, 2, 2]
}

test "levels that the edges force aren't free to move" {
  expect highest_of(fights(), [pin("Peg", 3)]) == [2, 3, 4]
  expect highest_of(fights(), [entry("Ada", ceiling: 1)]) == [0, 0, 1]
  expect highest_of([edge("a", "b", (1 << 62) - 1)], [pin("a", 1), pin("b", 0)]) == [1, 0]
}

test "a tie is free to go the other way, but no taller" {
  highest = highest_of([edge("a", "b"), edge("b", "a")], [entry("a", floor: 1_000_000)])
  expect highest == [1_000_000, 1_000_000]
}

test "asking for the highest levels changes no refusal, and needs no edges" {
  expect rank_with_highest(fights(), max_levels: 0) fails :limit_below_one
  expect rank_with_highest(fights(), [pin("Dot", 2)], 2) fails :no_level_left(0)
  expect highest_of([], []).is_empty()
  expect highest_of([], [pin("z", 2)]) == [2]
}

type Node = Int where 0 <= it < 12
type Bound = Int where 0 <= it <= max_bound

test "with floors alone, a graph without loops has no penalty" (
  sample: List<(Node, Node, u16)>,
  floors: List<(Node, Bound)>,
) {
  edges = sample.map(((from, to, weight)) => Edge<Int> { from, to, weight })
  entries = floors.map(((node, floor)) => Entry<Int> { node, floor })
  hierarchy = rank_with(edges.filter(edge => edge.from > edge.to), entries)
  expect hierarchy.total_penalty == 0
  expect floors.all(((node, floor)) => hierarchy.levels[node] >= floor)
}
