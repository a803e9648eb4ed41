// Why a solution of the circulation problem has the least agony, and keeps each node in its range.

part of agony

// The links are one for each edge, and then those that enforce the ranges.
spec fn is_model(ranges: [Range], edges: [Edge], links: [Link]) -> Bool {
  edges.size <= links.size <= edges.size + 2 * ranges.size
    and (every index, edge in edges { stands_for(links[index], edge, ranges) })
    and (every index in edges.size..links.size { is_bound(links[index], ranges) })
    and if every range in ranges { range.ceiling >= highest_needed(ranges) } {
      links.size == edges.size
    } else {
      every node in 0..ranges.size { is_bounded(links, ranges, node) }
    }
}

spec fn stands_for(link: Link, edge: Edge, ranges: [Range]) -> Bool {
  link.from == edge.from < ranges.size
    and link.to == edge.to < ranges.size
    and link.capacity == edge.weight
    and link.rise == 1 + ranges[edge.from].floor - ranges[edge.to].floor
}

// The link keeps some node from going below its floor, or above a ceiling that can matter.
spec fn is_bound(link: Link, ranges: [Range]) -> Bool {
  is_floor = link.from == ranges.size and link.to < ranges.size and link.rise == 0
  is_ceiling = link.to == ranges.size
    and link.from < ranges.size
    and ranges[link.from].ceiling < highest_needed(ranges)
    and link.rise == ranges[link.from].floor - ranges[link.from].ceiling
  link.capacity == unbreakable and (is_floor or is_ceiling)
}

spec fn is_bounded(links: [Link], ranges: [Range], node: Int) -> Bool {
  range = ranges.get(node) else return false
  (any link in links { link.from == ranges.size and link.to == node })
    and (range.ceiling >= highest_needed(ranges)
      or any link in links { link.from == node and link.to == ranges.size })
}

// The levels are within the ranges, if the ceilings that have no link are left out.
spec fn keeps_bounds(levels: [Int], ranges: [Range]) -> Bool {
  levels.size == ranges.size and every node, range in ranges {
    range.floor <= levels[node] <= no_ceiling
      and (levels[node] <= range.ceiling or range.ceiling >= highest_needed(ranges))
  }
}

// `heights` has each node's level less its floor, and then a 0 for the ground.
spec fn are_heights(heights: [Int], levels: [Int], ranges: [Range]) -> Bool {
  levels.size == ranges.size
    and heights.size == ranges.size + 1
    and heights[ranges.size] == 0
    and every node, range in ranges { heights[node] == levels[node] - range.floor }
}

spec fn heights_of(levels: [Int], ranges: [Range]) -> [Int] {
  claim if levels.size == ranges.size { are_heights(result, levels, ranges) }

  range_list(0, ranges.size + 1).map(node => {
    if ranges.get(node) is some(range) { (levels.get(node) else 0) - range.floor } else { 0 }
  })
}

spec fn is_solved(ranges: [Range], edges: [Edge], links: [Link], solution: Solution) -> Bool {
  is_rankable(ranges, edges)
    and is_model(ranges, edges, links)
    and solution.solves(ranges.size + 1, links)
    and lowest.is_lowest(links, solution.flows, solution.levels)
    and every level in solution.levels { level <= lowest.max_level }
}

pub spec fn Optimum.is_for(self, ranges: [Range], edges: [Edge]) -> Bool {
  is_solved(ranges, edges, @links, @solution)
    and are_heights(@solution.levels, @levels, ranges)
    and lowest.is_guided(@links, @solution.flows, @components.labels, @solution.levels)
    and @components.count() <= duality.max_size
}

// Levels that keep the bounds cost just their agony.
proof fn cost_is_agony(
  ranges: [Range],
  edges: [Edge],
  links: [Link],
  levels: [Int],
  heights: [Int],
) {
  require is_model(ranges, edges, links), keeps_bounds(levels, ranges)
  require are_heights(heights, levels, ranges)
  claim cost(links, heights) == total(edges, levels)
}

// With every node on its floor, no edge falls farther than the highest floor.
proof fn model_is_solvable(ranges: [Range], edges: [Edge], links: [Link]) {
  require is_rankable(ranges, edges), is_model(ranges, edges, links)
  claim duality.is_solvable(ranges.size + 1, links)
  claim cost(links, []) <= edges.sum(edge => edge.weight) * (highest_floor(ranges) + 1)
}

proof fn solution_is_answer(
  ranges: [Range],
  edges: [Edge],
  links: [Link],
  solution: Solution,
  levels: [Int],
) {
  require is_solved(ranges, edges, links, solution), levels.size == ranges.size
  require every node, range in ranges { levels[node] == range.floor + solution.levels[node] }
  claim is_answer(ranges, edges, levels), are_heights(solution.levels, levels, ranges)
}
