// Compares levels and highest levels with slow searches that know nothing of flows. They reach
// graphs, weights and bounds that are too large for every_assignment.tests.
import peckingorder { Edge, Entry, max_bound, max_total_weight, rank, rank_with_highest }
import random
import ./helpers { plain_total }

// light:     weights from 0 to 3, which tie often
// heavy:     the same, scaled up to nearly the limit, so that the ties stay
// uneven:    weights of every magnitude, which add up to exactly the limit
// one_giant: light weights, and one that takes the total to exactly the limit
type Weights = light | heavy | uneven | one_giant

// Each edge joins nodes that are at most `reach` apart.
fn random_edges(node_count: Int, reach: Int, weights: Weights, seed: u32) -> List<Edge<Int>> {
  var rng = random.new(seed), edges = List<Edge<Int>>()
  for from in 0..node_count {
    for _ in 0..rng.between(1, 3) {
      lowest = if rng.chance(0.5) { from } else { max(from - reach, 0) }
      to = rng.between(lowest, min(from + reach, node_count - 1))
      heaviest = if weights is :uneven { 1 << rng.below(56) } else { 3 }
      edges.push(Edge { from, to, weight: rng.between(0, heaviest) })
    }
  }

  if weights is :heavy | :uneven {
    scale = max_total_weight / max(edges.sum(edge => edge.weight), 1)
    for edit edge in edges { edge.weight *= scale }
  }

  rng.shuffle(edit edges)
  if weights is :uneven | :one_giant {
    edges[0].weight += max_total_weight - edges.sum(edge => edge.weight)
  }

  edges
}

// Starts with every node on level 0, and keeps raising the set of nodes that saves the most, or the
// smallest such set. The penalty is convex in each edge's fall, so this ends on the lowest of the
// best assignments.
fn by_raising_sets(node_count: Size, edges: [Edge<Int>], level_count: Int) -> List<Int> {
  var levels = List.filled(node_count, 0)
  for _ in 1..level_count {
    choices = List.filled_by(1 << node_count, set => {
      List.filled_by(node_count, node => levels[node] + ((set >> node) & 1))
    })

    best = choices.find_min_by(choice => (plain_total(edges, choice), choice.sum())) else break
    if best == 0 { break }
    levels = choices[best]
  }

  levels
}

// Moves any set of nodes up or down by a step while that helps, and then halves the step. By the
// same convexity, this ends on the best assignment in the ranges that `lean` prefers: the lowest
// for 1, and the highest for -1.
fn by_moving_sets(edges: [Edge<Int>], floors: [Int], ceilings: [Int], lean: Int) -> List<Int> {
  var levels = copy floors, step = 1 << 20
  while step > 0 {
    var best = copy levels
    for set in 1..1 << levels.size {
      for move in [step, -step] {
        moved = List.filled_by(levels.size, node => levels[node] + move * ((set >> node) & 1))
        is_within = List
          .filled_by(levels.size, node => floors[node] <= moved[node] <= ceilings[node])
          .all(is_kept => is_kept)
        if is_within
            and (plain_total(edges, moved), lean * moved.sum())
              < (plain_total(edges, best), lean * best.sum()) {
          best = moved
        }
      }
    }

    if best == levels { step /= 2 }
    levels = best
  }

  levels
}

data Partial { total: i128, levels: List<Int> }

// If no edge joins nodes more than two apart, only the last two levels matter to the nodes that
// follow. So this adds a node at a time, and keeps the best assignment for each such pair.
fn by_adding_nodes(node_count: Size, edges: [Edge<Int>], level_count: Int) -> List<Int> {
  var partials: List<Partial> = [Partial { total: 0, levels: [] }]
  for node in 0..node_count {
    new_edges = edges.filter(edge => max(edge.from, edge.to) == node)
    var best = Map<(Int?, Int), Partial>()
    for partial in partials {
      for level in 0..level_count {
        levels = partial.levels + [level]
        longer = Partial { total: partial.total + plain_total(new_edges, levels), levels }
        edit rival = best.get_or_insert((partial.levels.last(), level), longer)
        if longer.badness() < rival.badness() { rival = longer }
      }
    }

    partials = best.values()
  }

  partials.sorted_by(partial => partial.badness())[0].levels
}

fn Partial.badness(self) -> (i128, Int) { (@total, @levels.sum()) }

fn expect_levels(edges: [Edge<Int>], limit: Int?, expected: [Int]) {
  hierarchy = rank(edges, limit)
  expect List.filled_by(expected.size, node => hierarchy.levels[node]) == expected
  expect hierarchy.total_penalty == plain_total(edges, expected)
}

test "ten nodes that are joined in any way get the lowest of the best levels" {
  weights = each(Weights.all)
  limit = each(none, 2, 3, 4)
  for seed in 0..12 {
    edges = random_edges(10, 10, weights, u32(seed))
    expect_levels(edges, limit, by_raising_sets(10, edges, limit else 10))
  }
}

test "so does a long, narrow graph" {
  weights = each(Weights.all)
  (node_count, limit): (Size, Int?) = each((14, none), (40, 7), (150, 3))
  for seed in 0..6 {
    edges = random_edges(node_count, 2, weights, u32(seed))
    expect_levels(edges, limit, by_adding_nodes(node_count, edges, limit else node_count))
  }
}

test "scaling a large graph's weights up to the limit changes no level" {
  reach = each(5, 1000)
  limit = each(none, 2, 20)
  light = rank(random_edges(1000, reach, :light, 1), limit)
  heavy = rank(random_edges(1000, reach, :heavy, 1), limit)
  expect heavy.total_weight > max_total_weight - light.total_weight
  expect heavy.levels == light.levels
  expect heavy.total_penalty == light.total_penalty * (heavy.total_weight / light.total_weight)
}

test "bounds that are far apart give the lowest and the highest of the best levels" {
  weights = each(Weights.all)
  spread = each(12, 600, max_bound)
  for seed in 0..10 {
    var rng = random.new(u32(seed)), entries = List<Entry<Int>>()
    limit: Int? = if rng.chance(0.3) { spread + 1 } else { none }
    for node in 0..6 {
      floor = if rng.chance(0.5) { rng.between(0, spread) } else { 0 }
      ceiling = if rng.chance(0.5) { floor } else { rng.between(floor, spread) }
      entries.push(Entry { node, floor, ceiling: if rng.chance(0.4) { ceiling } else { none } })
    }

    floors = entries.map(entry => entry.floor else 0)
    var edges = random_edges(6, 6, weights, u32(seed))
    divisor =
      edges.sum(edge => edge.weight).ceil_div(max_total_weight / ((floors.max() else 0) + 1))
    for edit edge in edges { edge.weight /= max(divisor, 1) }

    ceilings = entries.map(entry => entry.ceiling else ((limit else (2 * max_bound)) - 1))
    lowest = by_moving_sets(edges, floors, ceilings, 1)
    caps = ceilings.map(ceiling => min(ceiling, lowest.max() else 0))

    (hierarchy, highest) = rank_with_highest(edges, entries, limit)
    expect List.filled_by(6, node => hierarchy.levels[node]) == lowest
    expect List.filled_by(6, node => highest[node]) == by_moving_sets(edges, floors, caps, -1)
    expect hierarchy.total_penalty == plain_total(edges, lowest)
  }
}
