// Why a solution of the circulation problem has the least agony, and keeps each node in its range.

part of agony

// The links are one for each edge, and then those that enforce the ranges.
spec fn is_model(ranges: [Range], edges: [Edge], links: [Link]) -> Bool {
  edges.size <= links.size <= edges.size + 2 * ranges.size
    and (every index, edge in edges { stands_for(links[index], edge, ranges) })
    and (every index in edges.size..links.size { is_bound(links[index], ranges) })
    and if every range in ranges { range.ceiling >= highest_needed(ranges) } {
      links.size == edges.size
    } else {
      every node in 0..ranges.size { is_bounded(links, ranges, node) }
    }
}

spec fn stands_for(link: Link, edge: Edge, ranges: [Range]) -> Bool {
  link.from == edge.from < ranges.size
    and link.to == edge.to < ranges.size
    and link.capacity == edge.weight
    and link.rise == 1 + ranges[edge.from].floor - ranges[edge.to].floor
}

// The link keeps some node from going below its floor, or above a ceiling that can matter.
spec fn is_bound(link: Link, ranges: [Range]) -> Bool {
  is_floor = link.from == ranges.size and link.to < ranges.size and link.rise == 0
  is_ceiling = link.to == ranges.size
    and link.from < ranges.size
    and ranges[link.from].ceiling < highest_needed(ranges)
    and link.rise == ranges[link.from].floor - ranges[link.from].ceiling
  link.capacity == unbreakable and (is_floor or is_ceiling)
}

spec fn is_bounded(links: [Link], ranges: [Range], node: Int) -> Bool {
  range = ranges.get(node) else return false
  (any link in links { link.from == ranges.size and link.to == node })
    and (range.ceiling >= highest_needed(ranges)
      or any link in links { link.from == node and link.to == ranges.size })
}

// The levels are within the ranges, if the ceilings that have no link are left out.
spec fn keeps_bounds(levels: [Int], ranges: [Range]) -> Bool {
  levels.size == ranges.size and every node, range in ranges {
    range.floor <= levels[node] <= no_ceiling
      and (levels[node] <= range.ceiling or range.ceiling >= highest_needed(ranges))
  }
}

// `heights` has each node's level less its floor, and then a 0 for the ground.
spec fn are_heights(heights: [Int], levels: [Int], ranges: [Range]) -> Bool {
  levels.size == ranges.size
    and heights.size == ranges.size + 1
    and heights[ranges.size] == 0
    and every node, range in ranges { heights[node] == levels[node] - range.floor }
}

spec fn heights_of(levels: [Int], ranges: [Range]) -> [Int] {
  claim if levels.size == ranges.size { are_heights(result, levels, ranges) }

  range_list(0, ranges.size + 1).map(node => {
    if ranges.get(node) is some(range) { (levels.get(node) else 0) - range.floor } else { 0 }
  })
}

spec fn is_solved(ranges: [Range], edges: [Edge], links: [Link], solution: Solution) -> Bool {
  is_rankable(ranges, edges)
    and is_model(ranges, edges, links)
    and solution.solves(ranges.size + 1, links)
    and lowest.is_lowest(links, solution.flows, solution.levels)
    and every level in solution.levels { level <= lowest.max_level }
}

pub spec fn Optimum.is_for(self, ranges: [Range], edges: [Edge]) -> Bool {
  is_solved(ranges, edges, @links, @solution)
    and are_heights(@solution.levels, @levels, ranges)
    and lowest.is_guided(@links, @solution.flows, @components.labels, @solution.levels)
    and @components.spec_count() <= duality.max_size
}

// Levels that keep the bounds cost just their agony.
proof fn cost_is_agony(
  ranges: [Range],
  edges: [Edge],
  links: [Link],
  levels: [Int],
  heights: [Int],
) {
  require is_model(ranges, edges, links), keeps_bounds(levels, ranges)
  require are_heights(heights, levels, ranges)
  claim cost(links, heights) == total(edges, levels)

  prove every index in edges.size..links.size { duality.link_cost(links[index], heights) == 0 }
  prove links[..edges.size].sum(link => duality.link_cost(link, heights)) == total(edges, levels)
}

// With every node on its floor, no edge falls farther than the highest floor.
proof fn model_is_solvable(ranges: [Range], edges: [Edge], links: [Link]) {
  require is_rankable(ranges, edges), is_model(ranges, edges, links)
  claim duality.is_solvable(ranges.size + 1, links)
  claim cost(links, []) <= edges.sum(edge => edge.weight) * (highest_floor(ranges) + 1)

  floors = ranges.map(range => range.floor)
  heights = heights_of(floors, ranges)
  cost_is_agony(ranges, edges, links, floors, heights)
  duality.cost_when_flat(links, heights)
  short_falls_cost_little(edges, floors, highest_floor(ranges))
}

proof fn short_falls_cost_little(edges: [Edge], levels: [Int], top: Int) {
  require top >= 0, every level in levels { 0 <= level <= top }
  claim total(edges, levels) <= edges.sum(edge => edge.weight) * (top + 1)
  decreases edges.size

  if edges.last() is some(last) {
    short_falls_cost_little(edges[..edges.size - 1], levels, top)
  }
}

proof fn solution_is_answer(
  ranges: [Range],
  edges: [Edge],
  links: [Link],
  solution: Solution,
  levels: [Int],
) {
  require is_solved(ranges, edges, links, solution), levels.size == ranges.size
  require every node, range in ranges { levels[node] == range.floor + solution.levels[node] }
  claim is_answer(ranges, edges, levels), are_heights(solution.levels, levels, ranges)

  solution_keeps_bounds(ranges, edges, links, solution)
  cost_is_agony(ranges, edges, links, levels, solution.levels)
  prove every node, level in levels { level <= highest_needed(ranges) } by {
    level_is_needed(ranges, edges, links, solution, levels, node)
  }

  prove every other: List<Int> {
    if is_within(other, ranges) { beats(edges, levels, other) }
  } by {
    solution_beats(ranges, edges, links, solution, levels, other)
  }
}

proof fn solution_keeps_bounds(ranges: [Range], edges: [Edge], links: [Link], solution: Solution) {
  require is_solved(ranges, edges, links, solution)
  claim solution.levels[ranges.size] == 0
  claim every index in edges.size..links.size {
    duality.climb(links[index], solution.levels) >= links[index].rise
  }

  claim cost(links, solution.levels) <= edges.sum(edge => edge.weight) * (highest_floor(ranges) + 1)

  ground = ranges.size
  heights = solution.levels

  // Breaking a bound would cost more than leaving every node on its floor does.
  flat = heights.map(_ => 0)
  model_is_solvable(ranges, edges, links)
  duality.cost_when_flat(links, flat)
  duality.agreeing_is_best(links, solution.flows, heights, flat)
  prove every index in edges.size..links.size {
    duality.climb(links[index], heights) >= links[index].rise
  } by {
    duality.short_link_costs_its_capacity(links, index, heights)
  }

  // If the ground weren't on 0, it could move down: alone if it has no links, and otherwise with
  // all the nodes, since none is below it.
  if links.size == edges.size {
    lowest.is_no_higher(links, solution.flows, heights, heights.with_item_at(ground, 0), ground)
  } else {
    prove every node in 0..ground { heights[node] >= heights[ground] }
    lowered = heights.map(height => height - heights[ground])
    lowest.is_no_higher(links, solution.flows, heights, lowered, ground)
  }
}

proof fn solution_beats(
  ranges: [Range],
  edges: [Edge],
  links: [Link],
  solution: Solution,
  levels: [Int],
  other: [Int],
) {
  require is_solved(ranges, edges, links, solution), are_heights(solution.levels, levels, ranges)
  require keeps_bounds(levels, ranges), keeps_bounds(other, ranges)
  claim beats(edges, levels, other)

  heights = heights_of(other, ranges)

  // Both cost just their agony, and the solution has the least cost.
  cost_is_agony(ranges, edges, links, levels, solution.levels)
  cost_is_agony(ranges, edges, links, other, heights)
  duality.agreeing_is_best(links, solution.flows, solution.levels, heights)
}

// No level from the highest floor up to this node's is empty, or all the nodes above it could move
// down one. So the ceilings that have no link are kept too.
proof fn level_is_needed(
  ranges: [Range],
  edges: [Edge],
  links: [Link],
  solution: Solution,
  levels: [Int],
  node: Int,
) {
  require is_solved(ranges, edges, links, solution), are_heights(solution.levels, levels, ranges)
  require keeps_bounds(levels, ranges), 0 <= node < levels.size
  claim levels[node] <= highest_needed(ranges)

  prove every gap in highest_floor(ranges)..levels[node] { levels.has(gap) } by {
    if not levels.has(gap) {
      closed = levels.map(level => if level > gap { level - 1 } else { level })
      closing_costs_nothing(edges, levels, gap, closed)
      solution_beats(ranges, edges, links, solution, levels, closed)
    }
  }

  enough_to_fill(levels, highest_floor(ranges), levels[node] + 1)
}

proof fn closing_costs_nothing(edges: [Edge], levels: [Int], gap: Int, closed: [Int]) {
  require every edge in edges { edge.from < levels.size and edge.to < levels.size }
  require not levels.has(gap),
    closed == levels.map(level => if level > gap { level - 1 } else { level })
  claim total(edges, closed) <= total(edges, levels)
}

proof fn enough_to_fill(levels: [Int], start: Int, end: Int) {
  require every level in start..end { levels.has(level) }
  claim end - start <= levels.size

  if start < end { pigeonhole(range_list(start, end), level => level, levels) }
}

// Levels within the ranges do as well as the optimum just when they agree with its flows.
proof fn ties_agree(
  ranges: [Range],
  edges: [Edge],
  optimum: Optimum,
  other: [Int],
  heights: [Int],
) {
  require optimum.is_for(ranges, edges), is_within(optimum.levels, ranges)
  require is_within(other, ranges), are_heights(heights, other, ranges)
  claim (total(edges, other) == total(edges, optimum.levels))
    == duality.agrees(optimum.links, optimum.solution.flows, heights)

  links = optimum.links
  solution = optimum.solution
  cost_is_agony(ranges, edges, links, optimum.levels, solution.levels)
  cost_is_agony(ranges, edges, links, other, heights)
  duality.agreeing_is_best(links, solution.flows, solution.levels, heights)
  if duality.agrees(links, solution.flows, heights) {
    duality.agreeing_is_best(links, solution.flows, heights, solution.levels)
  }
}
