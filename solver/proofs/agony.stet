// Why a solution of the circulation problem has the least agony, and keeps to the limit.

part of agony

spec fn is_answer(node_count: Int, edges: [Edge], levels: [Int], max_levels: Int?) -> Bool {
  levels.size == node_count
    and (every level in levels { 0 <= level < node_count })
    and is_within(levels, max_levels)
    and is_best(edges, levels, max_levels)
    and wins_ties(edges, levels, max_levels)
}

spec fn links_of(edges: [Edge]) -> [Link] { edges.map(edge => link_of(edge)) }

spec fn is_lowest_solution(node_count: Int, links: [Link], solution: Solution) -> Bool {
  node_count <= duality.max_size
    and duality.joins(links, node_count)
    and solution.solves(node_count, links)
    and lowest.is_lowest(links, solution.flows, solution.levels)
}

// The link keeps some node from going below the ground, or from going too far above it.
spec fn is_bound(link: Link, ground: Int, limit: Int) -> Bool {
  is_floor = link.from == ground and link.to < ground and link.rise == 0
  is_ceiling = link.to == ground and link.from < ground and link.rise == 1 - limit
  link.capacity == unbreakable and (is_floor or is_ceiling)
}

spec fn is_bounded(bounds: [Link], node: Int) -> Bool {
  (any link in bounds { link.to == node }) and any link in bounds { link.from == node }
}

spec fn enforces_limit(bounds: [Link], ground: Int, limit: Int) -> Bool {
  (every link in bounds { is_bound(link, ground, limit) })
    and every node in 0..ground { is_bounded(bounds, node) }
}

// Levels that keep to the bounds cost just their agony.
proof fn cost_is_agony(edges: [Edge], bounds: [Link], levels: [Int], extended: [Int]) {
  require every edge in edges { fall(edge, extended) == fall(edge, levels) }
  require every link in bounds { duality.climb(link, extended) >= link.rise }
  claim cost(links_of(edges) + bounds, extended) == total(edges, levels)

  prove links_of(edges).sum(link => duality.link_cost(link, extended)) == total(edges, levels)
}

proof fn flat_costs_the_weight(edges: [Edge], bounds: [Link]) {
  require every link in bounds { link.rise <= 0 }
  claim cost(links_of(edges) + bounds, []) == edges.sum(edge => edge.weight)
}

// No levels cost less, and none that cost the same have any node lower.
proof fn solution_beats(links: [Link], solution: Solution, other: [Int]) {
  require is_lowest_solution(other.size, links, solution),
    every level in other { Int.min_value() <= level <= Int.max_value() }
  claim cost(links, solution.levels) <= cost(links, other)
  claim if cost(links, other) <= cost(links, solution.levels)
      and every level in other { level >= 0 } {
    every node, level in solution.levels { level <= other[node] }
  }

  duality.agreeing_is_best(links, solution.flows, solution.levels, other)
}

proof fn unlimited_answer(node_count: Int, edges: [Edge], solution: Solution, max_levels: Int?) {
  require is_lowest_solution(node_count, links_of(edges), solution),
    (max_levels else node_count) >= node_count
  claim is_answer(node_count, edges, solution.levels, max_levels)

  levels = solution.levels
  prove every node, level in levels { level < node_count } by {
    level_is_below_count(edges, solution, node)
  }

  cost_is_agony(edges, [], levels, levels)
  prove every other: List<Int> {
    if other.size == node_count {
      total(edges, levels) <= total(edges, other) and wins_tie(edges, levels, other)
    }
  } by {
    cost_is_agony(edges, [], other, other)
    solution_beats(links_of(edges), solution, other)
  }
}

proof fn level_is_below_count(edges: [Edge], solution: Solution, node: Int) {
  require is_lowest_solution(solution.levels.size, links_of(edges), solution),
    0 <= node < solution.levels.size
  claim solution.levels[node] < solution.levels.size

  levels = solution.levels
  prove every gap in 0..levels[node] { levels.has(gap) } by {
    no_level_is_empty(edges, solution, node, gap)
  }

  enough_to_fill(levels, levels[node] + 1)
}

proof fn enough_to_fill(levels: [Int], count: Int) {
  require every level in 0..count { levels.has(level) }
  claim count <= levels.size

  pigeonhole(range_list(0, count), level => level, levels)
}

// Otherwise all the nodes above that level could move down one.
proof fn no_level_is_empty(edges: [Edge], solution: Solution, node: Int, gap: Int) {
  require is_lowest_solution(solution.levels.size, links_of(edges), solution)
  require 0 <= node < solution.levels.size and 0 <= gap < solution.levels[node]
  claim solution.levels.has(gap)

  if not solution.levels.has(gap) {
    closed = solution.levels.map(level => if level > gap { level - 1 } else { level })
    lowest.is_no_higher(links_of(edges), solution.flows, solution.levels, closed, node)
  }
}

proof fn limited_answer(
  ground: Int,
  edges: [Edge],
  bounds: [Link],
  solution: Solution,
  limit: Int,
) {
  require limit <= ground, is_rankable(ground, edges, limit), enforces_limit(bounds, ground, limit)
  require is_lowest_solution(ground + 1, links_of(edges) + bounds, solution)
  claim is_answer(ground, edges, solution.levels[..ground], limit)

  levels = solution.levels[..ground]
  solution_keeps_limit(ground, edges, bounds, solution, limit)
  cost_is_agony(edges, bounds, levels, solution.levels)
  prove every other: List<Int> {
    if other.size == ground and is_within(other, limit) {
      total(edges, levels) <= total(edges, other) and wins_tie(edges, levels, other)
    }
  } by {
    cost_is_agony(edges, bounds, other, other + [0])
    solution_beats(links_of(edges) + bounds, solution, other + [0])
  }
}

proof fn solution_keeps_limit(
  ground: Int,
  edges: [Edge],
  bounds: [Link],
  solution: Solution,
  limit: Int,
) {
  require limit <= ground, is_rankable(ground, edges, limit), enforces_limit(bounds, ground, limit)
  require is_lowest_solution(ground + 1, links_of(edges) + bounds, solution)
  claim solution.levels[ground] == 0, is_within(solution.levels[..ground], limit)

  links = links_of(edges) + bounds
  levels = solution.levels

  // Breaking a bound would cost more than putting every node on one level does.
  flat = levels.map(_ => 0)
  flat_costs_the_weight(edges, bounds)
  duality.cost_when_flat(links, flat)
  duality.agreeing_is_best(links, solution.flows, levels, flat)
  prove every at, link in bounds { duality.climb(link, levels) >= link.rise } by {
    duality.short_link_costs_its_capacity(links, edges.size + at, levels)
  }

  // No node is below the ground, so if that weren't on level 0, they could all move down.
  prove every node in 0..ground { 0 <= levels[node] - levels[ground] < limit }

  lowest.is_no_higher(
    links,
    solution.flows,
    levels,
    levels.map(level => level - levels[ground]),
    ground,
  )
}
