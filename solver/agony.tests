const node_count = 5

type Node = Int where 0 <= it < node_count
type Limit = Int where 1 <= it <= node_count + 1
type SmallWeight = Int where 0 <= it <= 6
data SmallEdge { from: Node, to: Node, weight: SmallWeight }

fn plain_agony(edges: [Edge], levels: [Int]) -> i128 {
  var total: i128 = 0
  for edge in edges {
    if levels[edge.to] > levels[edge.from] { continue }
    fall = levels[edge.from] - levels[edge.to]
    total += i128(edge.weight) * (fall + 1)
  }

  total
}

// Tries every assignment, and returns each node's lowest level among the best ones.
fn plain_best_levels(nodes: Size, edges: [Edge], level_count: Int) -> List<Int> {
  var least = i128.max_value(), lowest = List<Int>(), levels = List.filled(nodes, 0)
  loop {
    total = plain_agony(edges, levels)
    if total < least { (least, lowest) = (total, copy levels) }
    if total == least {
      for node, level in levels { lowest[node] = min(lowest[node], level) }
    }

    next = levels.find_where(level => level < level_count - 1) else return lowest
    levels[next] += 1
    levels[..next].fill(0)
  }
}

test "it agrees with trying every assignment" (sample: List<SmallEdge>, limit: Limit?) {
  edges = sample.map(edge => Edge { from: edge.from, to: edge.to, weight: edge.weight })
  expected = plain_best_levels(node_count, edges, limit else node_count)
  expect best_levels(node_count, edges, limit) == expected
}

test "it does so on every graph of three nodes, with light weights and with the heaviest" {
  pairs = [(0, 1), (1, 0), (0, 2), (2, 0), (1, 2), (2, 1)]
  limit = each(1..=3)
  is_heavy = each(false, true)
  for code in 0..3.pow(6) {
    var edges = List<Edge>()
    for place, (from, to) in pairs {
      edges.push(Edge { from, to, weight: code / 3.pow(place) % 3 })
    }

    total = edges.sum(edge => edge.weight)
    if is_heavy and total > 0 {
      for edit edge in edges { edge.weight *= max_total_weight / total }
    }

    expect best_levels(3, edges, limit) == plain_best_levels(3, edges, limit)
  }
}

test "the heaviest edge doesn't break the limit" {
  expect best_levels(2, [Edge { from: 0, to: 1, weight: max_total_weight }], 1) == [0, 0]
}
