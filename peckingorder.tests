import random
import ./test/rankings/helpers { edge, plain_offenders }

test "the lightest edge of a loop is the one that falls" {
  hierarchy = rank([edge("a", "b", 5), edge("b", "c", 4), edge("c", "a", 1)])
  expect hierarchy.levels.into_list() == [("a", 0), ("b", 1), ("c", 2)]
  expect hierarchy.offenders == [Offender { index: 2, fall: 2, penalty: 3 }]
  expect hierarchy.total_penalty == 3 and hierarchy.total_weight == 10
  expect hierarchy.score() == 0.7
}

test "an even ring has no hierarchy at all" {
  hierarchy = rank([edge("a", "b"), edge("b", "c"), edge("c", "a")])
  expect hierarchy.levels.values() == [0, 0, 0]
  expect hierarchy.total_penalty == 3 and hierarchy.score() == 0.0
}

test "a limit flattens the cheapest edges of a chain" {
  chain = [edge("a", "b", 3), edge("b", "c", 1), edge("c", "d", 2)]
  expect rank(chain, each(none, 4, 5, Int.max_value())).levels.values() == [0, 1, 2, 3]
  expect rank(chain, 3).offenders == [Offender { index: 1, fall: 0, penalty: 1 }]
  expect rank(chain, 2).offenders == [Offender { index: 1, fall: 1, penalty: 2 }]
  expect rank(chain, 1).total_penalty == 6
}

test "an edge from a node to itself always costs its weight" {
  hierarchy = rank([edge("a", "a", 3), edge("a", "b")])
  expect hierarchy.levels.values() == [0, 1]
  expect hierarchy.offenders == [Offender { index: 0, fall: 0, penalty: 3 }]
}

test "repeated edges add up, and are listed apart" {
  hierarchy = rank([edge("a", "b", 2), edge("b", "a", 3), edge("a", "b", 2)])
  expect hierarchy.offenders == [Offender { index: 1, fall: 1, penalty: 6 }]
  expect rank([edge("a", "b"), edge("a", "b")], 1).offenders.map(each => each.index) == [0, 1]
}

test "an edge with no weight lifts nothing, and offends at no cost" {
  hierarchy = rank([edge("a", "b", 0)])
  expect hierarchy.levels.values() == [0, 0]
  expect hierarchy.offenders == [Offender { index: 0, fall: 0, penalty: 0 }]
  expect hierarchy.score() == 1.0
}

test "the nodes are listed as the edges first name them, whatever their levels" {
  hierarchy = rank([edge("z", "m"), edge("lone", "lone", 0), edge("a", "z"), edge("a", "m")])
  expect hierarchy.levels.into_list() == [("z", 1), ("m", 2), ("lone", 0), ("a", 0)]
}

test "a graph may be empty" {
  hierarchy = rank(List<Edge<Text>>(), each(none, 1))
  expect hierarchy.levels.is_empty() and hierarchy.offenders.is_empty()
  expect hierarchy.total_penalty == 0 and hierarchy.score() == 1.0
}

test "bad input is refused, with the reason" {
  expect rank([edge("a", "b")], each(0, -1, Int.min_value())) fails :limit_below_one
  expect rank([edge("a", "b"), edge("b", "c", -1)]) fails :negative_weight(1)
  expect rank([edge("a", "b", max_total_weight), edge("b", "c")]) fails :too_heavy
}

test "of two problems, it's the limit that's reported, or else the earlier edge's" {
  negative = edge("a", "b", each(-1, Int.min_value()))
  huge = edge("a", "b", Int.max_value())
  expect rank([each(negative, huge)], 0) fails :limit_below_one
  expect rank([edge("a", "b"), negative, negative]) fails :negative_weight(1)
  expect rank([negative, huge, huge]) fails :negative_weight(0)
  expect rank([huge, negative]) fails :too_heavy
}

test "each problem has a message" {
  expect "{Problem.limit_below_one}" == "the level limit has to be at least 1"
  expect "{Problem.too_many_edges}" == "there are more than 67108864 edges and entries together"
  expect "{Problem.negative_weight(1)}" == "edge 1 has a negative weight"
  expect "{Problem.too_heavy}" == "the weights add up to more than 9223372036854775806"
}

test "the heaviest graph gets an exact answer" {
  half = max_total_weight / 2
  hierarchy = rank([edge("a", "b", half + 1), edge("b", "a", half - 1)], each(none, 2))
  expect hierarchy.levels.values() == [0, 1]
  expect hierarchy.total_penalty == max_total_weight - 2
}

type Node = Int where 0 <= it < 12
type Limit = Int where 1 <= it <= 12

fn edges_of(sample: [(Node, Node, u32)]) -> List<Edge<Int>> {
  sample.map(((from, to, weight)) => Edge<Int> { from, to, weight })
}

test "the offenders and the total follow from the levels" (
  sample: List<(Node, Node, u32)>,
  limit: Limit?,
) {
  edges = edges_of(sample)
  hierarchy = rank(edges, limit)
  offenders = plain_offenders(edges, hierarchy.levels)
  expect hierarchy.offenders == offenders
  expect hierarchy.total_penalty == offenders.sum(offender => offender.penalty)
  expect 0.0 <= hierarchy.score() <= 1.0
}

test "the order of the edges doesn't matter" (sample: List<(Node, Node, u32)>, limit: Limit?) {
  edges = edges_of(sample)
  expect rank(edges, limit).levels == rank(edges.reversed(), limit).levels
}

test "no level is left empty" (sample: List<(Node, Node, u32)>, limit: Limit?) {
  levels = rank(edges_of(sample), limit).levels.values()
  expect levels.all(level => level == 0 or levels.has(level - 1))
}

test "a graph without loops has no penalty" (sample: List<(Node, Node, u32)>) {
  hierarchy = rank(edges_of(sample).filter(each => each.from > each.to))
  expect hierarchy.total_penalty == 0 and hierarchy.score() == 1.0
}

// Generated lists are short, and the solver needs many phases only when there are many levels.
test "shuffling a deep graph changes no level" {
  var rng = random.new(each(0..4)), edges = List<Edge<Int>>()
  for _ in 0..1000 {
    from = rng.below(300)
    edges.push(Edge { from, to: from + rng.between(-2, 8), weight: rng.below(4) })
  }

  limit = each(none, 2, 20)
  levels = rank(edges, limit).levels
  rng.shuffle(edit edges)
  expect rank(edges, limit).levels == levels
}
