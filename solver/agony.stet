// Minimizes agony on a graph whose nodes are numbered, by way of its dual, a circulation problem.
//
// DEVELOPING.md shows the path from edges to levels. Read its "Editing a proof" before you change a
// clause, since `stet prove` accepts some that stop the release of a program that imports us.

// This covers the whole solver. It's not in peckingorder.stet, where it would stop the release of a
// program whose nodes are of a recursive type, since comparing those can run out of stack.
must not panic

part ends, proofs/agony, proofs/loops

import ./circulation
import ./components { Components }
import ./drafts { Base }
import ./duality { Link, cost, unbreakable }
import ./highest
import ./lowest
import ./primal_dual { Solution }

pub data Edge { from: Size, to: Size, weight: Int } where weight >= 0

pub const max_floor = 1_000_000
pub const no_ceiling = Int.max_value()

// The levels that a node may have, including both ends. A level limit is a ceiling for every node.
pub data Range { floor: Int, ceiling: Int } where 0 <= floor <= max_floor and floor <= ceiling

// An edge brings at most two nodes, and ceilings add at most two links for each node. So with this
// many edges, there are at most 5/8 as many links as the circulation solver takes.
pub const max_edges = duality.max_size / 16

// The links that enforce the ranges have to outweigh the penalty of every node on its floor.
pub const max_total_weight = unbreakable - 1

// The lowest levels that have the least agony, and the circulation that shows they do.
pub type Optimum {
  pub readonly levels: List<Int>,
  links: List<Link>,
  solution: Solution,
  components: Components,
}

// There's a range for each node.
pub fn solve(ranges: [Range], edges: [Edge]) -> Optimum {
  proved require is_rankable(ranges, edges)
  claim never panics
  claim terminates
  claim result.is_for(ranges, edges), is_answer(ranges, edges, result.levels)
  claim if has_no_ceiling(ranges) and total(edges, result.levels) > 0 { has_loop(edges) }

  links = links_for(ranges, edges)
  proof model_is_solvable(ranges, edges, links)
  (solution, components) = circulation.solve(ranges.size + 1, links, flat_base(ranges))
  levels = above_floors(ranges, solution.levels)
  proof solution_is_answer(ranges, edges, links, solution, levels)
  proof if has_no_ceiling(ranges) { penalty_needs_a_loop(ranges, edges, links, solution, levels) }
  Optimum { levels, links, solution, components }
}

// Returns the highest levels that do as well, and don't pass the top one that's in use. Levels do
// as well just when they agree with the same flows, so nothing has to be solved again.
pub fn Optimum.highest_levels(self, ranges: [Range], edges: [Edge]) -> List<Int> {
  proved require @is_for(ranges, edges), is_answer(ranges, edges, @levels)
  claim never panics
  claim terminates
  claim are_highest(ranges, edges, @levels, result)

  top = @levels.max() else 0
  var caps = ranges.map(range => min(range.ceiling, top) - range.floor)
  caps.push(0)
  heights = highest.agreeing_levels(@links, @solution.flows, @components, @solution.levels, caps)
  raised = above_floors(ranges, heights)
  proof ties_agree(ranges, edges, self, raised, heights)
  prove every other: List<Int> {
    if is_alternative(ranges, edges, @levels, other) {
      every node, level in other { level <= raised[node] }
    }
  } by {
    other_heights = heights_of(other, ranges)
    ties_agree(ranges, edges, self, other, other_heights)

    // The other levels agree with the flows.
    prove every node, level in other { level <= raised[node] } by {
      // Ours are the highest that do.
      highest.is_no_lower(@links, @solution.flows, caps, heights, other_heights, node)
    }
  }

  raised
}

// The circulation problem has an extra node after the graph's own. It stays on level 0, and the
// links that enforce the ranges are tied to it.
fn ground_of(ranges: [Range]) -> Size { ranges.size }

// Puts every node on the highest floor, and the ground on 0. It's where the solver starts from.
fn flat_base(ranges: [Range]) -> Base {
  proved require ranges.size <= 2 * max_edges
  claim never panics
  claim result.levels.size == ranges.size + 1, lowest.are_levels(result.levels)

  top = find_highest_floor(ranges)
  var heights = ranges.map(range => top - range.floor)
  heights.push(0)
  Base { levels: heights, ground: ground_of(ranges) }
}

fn above_floors(ranges: [Range], heights: [Int]) -> List<Int> {
  proved require heights.size > ranges.size,
    every height in heights { 0 <= height <= lowest.max_level }
  claim never panics
  claim result.size == ranges.size,
    every node, range in ranges { result[node] == range.floor + heights[node] }

  List.filled_by(ranges.size, node => ranges[node].floor + heights[node])
}

// The circulation problem measures each node from its own floor, so flat levels keep every range.
// The ground is only linked to the others if a ceiling needs it.
fn links_for(ranges: [Range], edges: [Edge]) -> List<Link> {
  proved require is_rankable(ranges, edges)
  claim never panics
  claim is_model(ranges, edges, result)

  var links = edges.map(edge => Link {
    from: edge.from,
    to: edge.to,
    capacity: edge.weight,
    rise: 1 + ranges[edge.from].floor - ranges[edge.to].floor,
  })

  top = find_highest_floor(ranges) + ranges.size - 1
  if ranges.all(range => range.ceiling >= top) { return links }

  ground = ground_of(ranges)
  for node, range in ranges {
    links.push(Link { from: ground, to: node, capacity: unbreakable, rise: 0 })
    if range.ceiling < top {
      rise = range.floor - range.ceiling
      links.push(Link { from: node, to: ground, capacity: unbreakable, rise })
    }
  }

  links
}

pub fn find_highest_floor(ranges: [Range]) -> Int {
  claim never panics
  claim result == highest_floor(ranges)

  var floor = 0
  for range in ranges { floor = max(floor, range.floor) }

  floor
}

// A `proved require` can't call `find_highest_floor` (DEVELOPING.md, "Editing a proof").
pub spec fn highest_floor(ranges: [Range]) -> Int {
  claim every range in ranges { range.floor <= result }
  claim result == 0 or any range in ranges { range.floor == result }

  last = ranges.last() else return 0
  max(highest_floor(ranges[..ranges.size - 1]), last.floor)
}

// The lowest levels leave none empty above the highest floor, so no node gets higher than this.
spec fn highest_needed(ranges: [Range]) -> Int { highest_floor(ranges) + ranges.size - 1 }

pub spec fn is_rankable(ranges: [Range], edges: [Edge]) -> Bool {
  edges.size <= max_edges
    and ranges.size <= 2 * max_edges
    and (every edge in edges { edge.from < ranges.size and edge.to < ranges.size })
    and edges.sum(edge => edge.weight) * (highest_floor(ranges) + 1) <= max_total_weight
}

pub spec fn is_answer(ranges: [Range], edges: [Edge], levels: [Int]) -> Bool {
  is_within(levels, ranges)
    and (every level in levels { level < max_floor + ranges.size })
    and total(edges, levels) <= edges.sum(edge => edge.weight) * (highest_floor(ranges) + 1)
    and every other: List<Int> {
      if is_within(other, ranges) { beats(edges, levels, other) }
    }
}

// The levels cost less than the others, or else cost the same and have no node higher.
pub spec fn beats(edges: [Edge], levels: [Int], other: [Int]) -> Bool {
  saving = total(edges, other) - total(edges, levels)
  saving > 0 or (saving == 0 and every node, level in levels { level <= (other.get(node) else 0) })
}

// `raised` is an alternative to the levels, and no other one has any node higher.
pub spec fn are_highest(ranges: [Range], edges: [Edge], levels: [Int], raised: [Int]) -> Bool {
  is_alternative(ranges, edges, levels, raised) and every other: List<Int> {
    if is_alternative(ranges, edges, levels, other) {
      every node, level in other { level <= raised[node] }
    }
  }
}

// The other levels are within the ranges, cost the same, and are no taller.
pub spec fn is_alternative(ranges: [Range], edges: [Edge], levels: [Int], other: [Int]) -> Bool {
  is_within(other, ranges)
    and total(edges, other) == total(edges, levels)
    and every level in other { level <= top_of(levels) }
}

// This is given lists that only a proof holds, whose items needn't fit in an Int. So it can't call
// `levels.max()`, which is ordinary code (DEVELOPING.md, "Editing a proof").
pub spec fn top_of(levels: [Int]) -> Int {
  claim result >= 0, every level in levels { level <= result }
  claim result == 0 or any level in levels { level == result }

  last = levels.last() else return 0
  max(top_of(levels[..levels.size - 1]), last)
}

pub spec fn is_within(levels: [Int], ranges: [Range]) -> Bool {
  levels.size == ranges.size
    and every node, range in ranges { range.floor <= levels[node] <= range.ceiling }
}

pub spec fn has_no_ceiling(ranges: [Range]) -> Bool {
  every range in ranges { range.ceiling == no_ceiling }
}

// How many levels an edge falls. It's negative if the edge climbs.
pub spec fn fall(edge: Edge, levels: [Int]) -> Int {
  (levels.get(edge.from) else 0) - (levels.get(edge.to) else 0)
}

pub spec fn penalty(edge: Edge, levels: [Int]) -> Int {
  if fall(edge, levels) < 0 { 0 } else { edge.weight * (fall(edge, levels) + 1) }
}

pub spec fn total(edges: [Edge], levels: [Int]) -> Int { edges.sum(edge => penalty(edge, levels)) }

pub spec fn has_loop(edges: [Edge]) -> Bool {
  any steps: List<Int> { is_loop(edges, steps) }
}

// The steps are positions in `edges`. Each starts where the one before it ended, and the first
// starts where the last ended.
pub spec fn is_loop(edges: [Edge], steps: [Int]) -> Bool {
  is_walk(edges, steps) and edges[steps[steps.size - 1]].to == edges[steps[0]].from
}

pub spec fn is_walk(edges: [Edge], steps: [Int]) -> Bool {
  steps.size > 0
    and (every step in steps { 0 <= step < edges.size })
    and every at in 1..steps.size { edges[steps[at - 1]].to == edges[steps[at]].from }
}
