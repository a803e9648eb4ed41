const node_count = 5

type Node = Int where 0 <= it < node_count
type Limit = Int where 1 <= it <= node_count + 1
type SmallWeight = Int where 0 <= it <= 6
data SmallEdge { from: Node, to: Node, weight: SmallWeight }

fn plain_agony(edges: [Edge], levels: [Int]) -> i128 {
  var total: i128 = 0
  for edge in edges {
    if levels[edge.to] > levels[edge.from] { continue }
    fall = levels[edge.from] - levels[edge.to]
    total += i128(edge.weight) * (fall + 1)
  }

  total
}

// Tries every assignment, and returns each node's lowest level among the best ones.
fn plain_best_levels(ranges: [Range], edges: [Edge]) -> List<Int> {
  var least = i128.max_value(), lowest = List<Int>(), levels = ranges.map(range => range.floor)
  loop {
    total = plain_agony(edges, levels)
    if total < least { (least, lowest) = (total, copy levels) }
    if total == least {
      for node, level in levels { lowest[node] = min(lowest[node], level) }
    }

    var next = 0
    while next < levels.size and levels[next] == ranges[next].ceiling {
      levels[next] = ranges[next].floor
      next += 1
    }

    if next == levels.size { return lowest }
    levels[next] += 1
  }
}

fn limited(nodes: Size, limit: Int?) -> List<Range> {
  List.filled(nodes, Range {
    floor: 0,
    ceiling: if limit is some(count) { count - 1 } else { no_ceiling },
  })
}

test "it agrees with trying every assignment" (sample: List<SmallEdge>, limit: Limit?) {
  edges = sample.map(edge => Edge { from: edge.from, to: edge.to, weight: edge.weight })
  expected = plain_best_levels(limited(node_count, limit else node_count), edges)
  expect solve(limited(node_count, limit), edges).levels == expected
}

test "it does so on every graph of three nodes, with light weights and with the heaviest" {
  pairs = [(0, 1), (1, 0), (0, 2), (2, 0), (1, 2), (2, 1)]
  limit = each(1..=3)
  is_heavy = each(false, true)
  for code in 0..3.pow(6) {
    var edges = List<Edge>()
    for place, (from, to) in pairs {
      edges.push(Edge { from, to, weight: code / 3.pow(place) % 3 })
    }

    total = edges.sum(edge => edge.weight)
    if is_heavy and total > 0 {
      for edit edge in edges { edge.weight *= max_total_weight / total }
    }

    expect solve(limited(3, limit), edges).levels == plain_best_levels(limited(3, limit), edges)
  }
}

test "the heaviest edge doesn't break the limit" {
  expect solve(limited(2, 1), [Edge { from: 0, to: 1, weight: max_total_weight }]).levels == [0, 0]
}

type Step = Int where 0 <= it <= 3
data SmallRange { floor: Step, width: Step? }

test "with a range for each node, it agrees with trying every assignment" (
  sample: List<SmallEdge>,
  small_ranges: [SmallRange; 4],
  is_heavy: Bool,
) {
  ranges = small_ranges[..].map(range => Range {
    floor: range.floor,
    ceiling: if range.width is some(width) { range.floor + width } else { no_ceiling },
  })

  var edges = sample.map(edge => Edge { from: edge.from % 4, to: edge.to % 4, weight: edge.weight })
  worst = edges.sum(edge => edge.weight) * (find_highest_floor(ranges) + 1)
  if is_heavy and worst > 0 {
    for edit edge in edges { edge.weight *= max_total_weight / worst }
  }

  // Four nodes above a floor of 3 only reach level 6.
  tried = ranges.map(range => Range { ..range, ceiling: min(range.ceiling, 7) })
  expect solve(ranges, edges).levels == plain_best_levels(tried, edges)
}
