// What the tests of the rankings share: short ways to write a case, and plain ways to work out what
// some levels cost. Those mustn't call the package, since they check it.
import peckingorder { Edge, Entry, Offender }

pub fn edge(from: Str, to: Str, weight: Int = 1) -> Edge<Text> { Edge { from, to, weight } }

pub fn entry(node: Str, floor: Int? = none, ceiling: Int? = none) -> Entry<Text> {
  Entry { node, floor, ceiling }
}

pub fn pin(node: Str, level: Int) -> Entry<Text> { entry(node, level, level) }

pub fn food_web() -> List<Edge<Text>> {
  [edge("grass", "vole", 4), edge("vole", "fox", 3), edge("wren", "hawk", 2)]
}

pub fn fights() -> List<Edge<Text>> {
  [edge("Dot", "Peg", 4), edge("Peg", "Ada", 5), edge("Ada", "Dot", 1)]
}

// Each node is a position in `levels`.
pub fn plain_total(edges: [Edge<Int>], levels: [Int]) -> i128 {
  var total: i128 = 0
  for edge in edges {
    total += i128(edge.weight) * max(levels[edge.from] - levels[edge.to] + 1, 0)
  }

  total
}

pub fn plain_offenders(edges: [Edge<Int>], levels: Map<Int, Int>) -> List<Offender> {
  var offenders = List<Offender>()
  for index, edge in edges {
    fall = levels[edge.from] - levels[edge.to]
    if fall >= 0 {
      offenders.push(Offender { index, fall, penalty: edge.weight * (fall + 1) })
    }
  }

  offenders
}
