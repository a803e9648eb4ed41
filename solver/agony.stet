// Minimizes agony on a graph whose nodes are numbered, by way of its dual, a circulation problem.

// This covers the whole solver. It's not in peckingorder.stet, where it would stop the release of a
// program whose nodes are of a recursive type, since comparing those can run out of stack.
must not panic

part proofs/agony, proofs/loops

import ./circulation
import ./duality { Link, cost }
import ./lowest
import ./primal_dual { Solution }

pub data Edge { from: Size, to: Size, weight: Int } where weight >= 0

// An edge brings at most two nodes, and a level limit adds two links for each node. So with this
// many edges, there are at most 5/8 as many links as the circulation solver takes.
pub const max_edges = duality.max_size / 16

// The links that enforce a level limit have to outweigh all the edges together.
const unbreakable = Int.max_value()
pub const max_total_weight = unbreakable - 1

// Returns the lowest levels that have the least agony.
pub fn best_levels(node_count: Size, edges: [Edge], max_levels: Int?) -> List<Int> {
  proved require is_rankable(node_count, edges, max_levels)
  claim never panics
  claim terminates
  claim result.size == node_count and is_within(result, max_levels)
  claim every level in result { 0 <= level < node_count }
  claim is_best(edges, result, max_levels), wins_ties(edges, result, max_levels)
  claim if max_levels is none and total(edges, result) > 0 { has_loop(edges) }

  var links = edges.map(edge => link_of(edge))

  // The lowest levels leave none empty, so a limit of one for each node can't matter.
  limit = max_levels else node_count
  if limit >= node_count {
    solution = circulation.solve(node_count, links)
    proof unlimited_answer(node_count, edges, solution, max_levels)
    proof penalty_needs_a_loop(edges, solution.flows, solution.levels)
    return take solution.levels
  }

  bounds = limit_links(node_count, limit)
  proof flat_costs_the_weight(edges, bounds)
  links.extend(bounds)
  var solution = circulation.solve(node_count + 1, links)
  proof limited_answer(node_count, edges, bounds, solution, limit)
  solution.levels.truncate(node_count)
  take solution.levels
}

fn link_of(edge: Edge) -> Link {
  Link { from: edge.from, to: edge.to, capacity: edge.weight, rise: 1 }
}

// An extra node marks level 0. No node before it may be below it, or `limit` levels above it.
fn limit_links(ground: Size, limit: Int) -> List<Link> {
  proved require 1 <= limit <= ground <= duality.max_size
  claim never panics
  claim result.size == 2 * ground, enforces_limit(result, ground, limit)

  var links = List<Link>()
  for node in 0..ground {
    links.push(Link { from: ground, to: node, capacity: unbreakable, rise: 0 })
    links.push(Link { from: node, to: ground, capacity: unbreakable, rise: 1 - limit })
  }

  links
}

pub spec fn is_rankable(node_count: Int, edges: [Edge], max_levels: Int?) -> Bool {
  (max_levels else 1) >= 1
    and edges.size <= max_edges
    and node_count <= 2 * max_edges
    and (every edge in edges { edge.from < node_count and edge.to < node_count })
    and edges.sum(edge => edge.weight) <= max_total_weight
}

// No other levels that do as well have any node lower, unless they go below 0.
pub spec fn wins_ties(edges: [Edge], levels: [Int], max_levels: Int?) -> Bool {
  every other: List<Int> {
    if other.size == levels.size and is_within(other, max_levels) { wins_tie(edges, levels, other) }
  }
}

pub spec fn wins_tie(edges: [Edge], levels: [Int], other: [Int]) -> Bool {
  if (every level in other { level >= 0 }) and total(edges, other) <= total(edges, levels) {
    every node, level in levels { level <= (other.get(node) else 0) }
  } else {
    true
  }
}

// No other levels within the limit have a lower total penalty.
pub spec fn is_best(edges: [Edge], levels: [Int], max_levels: Int?) -> Bool {
  every other: List<Int> {
    if other.size == levels.size and is_within(other, max_levels) {
      total(edges, levels) <= total(edges, other)
    }
  }
}

pub spec fn is_within(levels: [Int], max_levels: Int?) -> Bool {
  every level in levels {
    if max_levels is some(limit) { 0 <= level < limit }
  }
}

// How many levels an edge falls. It's negative if the edge climbs.
pub spec fn fall(edge: Edge, levels: [Int]) -> Int {
  (levels.get(edge.from) else 0) - (levels.get(edge.to) else 0)
}

pub spec fn penalty(edge: Edge, levels: [Int]) -> Int {
  if fall(edge, levels) < 0 { 0 } else { edge.weight * (fall(edge, levels) + 1) }
}

pub spec fn total(edges: [Edge], levels: [Int]) -> Int { edges.sum(edge => penalty(edge, levels)) }

pub spec fn has_loop(edges: [Edge]) -> Bool {
  any steps: List<Int> { is_loop(edges, steps) }
}

// The steps are positions in `edges`. Each starts where the one before it ended, and the first
// starts where the last ended.
pub spec fn is_loop(edges: [Edge], steps: [Int]) -> Bool {
  is_walk(edges, steps) and edges[steps[steps.size - 1]].to == edges[steps[0]].from
}

pub spec fn is_walk(edges: [Edge], steps: [Int]) -> Bool {
  steps.size > 0
    and (every step in steps { 0 <= step < edges.size })
    and every at in 1..steps.size { edges[steps[at - 1]].to == edges[steps[at]].from }
}
