// Proves that with no ceiling, only a graph with a loop has a penalty.
//
// An edge with a penalty carries flow. Every node sends on what it receives, so the flow can be
// followed from edge to edge, and it has to come back to one that it has already used.

part of agony

// Each link joins the same nodes as its edge, and every node sends on what it receives.
spec fn is_flow_on(edges: [Edge], links: [Link], flows: [Int]) -> Bool {
  links.size == edges.size and flows.size == edges.size and every index, edge in edges {
    links[index].from == edge.from
      and links[index].to == edge.to
      and flows[index] >= 0
      and duality.inflow(links, flows, links.size, edge.to) == 0
  }
}

proof fn penalty_needs_a_loop(
  ranges: [Range],
  edges: [Edge],
  links: [Link],
  solution: Solution,
  levels: [Int],
) {
  require is_solved(ranges, edges, links, solution), has_no_ceiling(ranges)
  require are_heights(solution.levels, levels, ranges)
  claim if total(edges, levels) > 0 { has_loop(edges) }

  if edges.find_where(edge => penalty(edge, levels) > 0) is some(first) {
    follow_flow(edges, links, solution.flows, [first])
  }
}

proof fn follow_flow(edges: [Edge], links: [Link], flows: [Int], steps: [Int]) {
  require edges.size <= max_edges, is_flow_on(edges, links, flows)
  require is_walk(edges, steps), steps.all_distinct(step => step), flows[steps[steps.size - 1]] > 0
  claim has_loop(edges)
  decreases edges.size - steps.size

  last = steps[steps.size - 1]
  node = edges[last].to
  pigeonhole_in_range(steps, step => step, 0, edges.size)
  next = way_out(edges, flows, edges.size, node)
  if next < 0 {
    dead_end_has_excess(edges, links, flows, edges.size, last)
  } else if steps.find(next) is some(at) {
    found_loop(edges, steps[at..])
  } else {
    follow_flow(edges, links, flows, steps + [next])
  }
}

proof fn found_loop(edges: [Edge], steps: [Int]) {
  require is_loop(edges, steps), steps.size <= max_edges
  claim has_loop(edges)
}

// One of the first `count` edges that carries flow out of a node, or -1 if none does.
spec fn way_out(edges: [Edge], flows: [Int], count: Int, node: Int) -> Int {
  claim result < 0
    or (result < edges.size
      and result < flows.size
      and edges[result].from == node
      and flows[result] > 0)

  if count <= 0 or count > edges.size or count > flows.size { return -1 }
  if edges[count - 1].from == node and flows[count - 1] > 0 { return count - 1 }
  way_out(edges, flows, count - 1, node)
}

proof fn dead_end_has_excess(edges: [Edge], links: [Link], flows: [Int], count: Int, way_in: Int) {
  require is_flow_on(edges, links, flows), 0 <= count <= edges.size, 0 <= way_in < edges.size
  require way_out(edges, flows, count, edges[way_in].to) < 0
  claim duality.inflow(links, flows, count, edges[way_in].to)
    >= if way_in < count { flows[way_in] } else { 0 }
  decreases count

  if count > 0 { dead_end_has_excess(edges, links, flows, count - 1, way_in) }
}
