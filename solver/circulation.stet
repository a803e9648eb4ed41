// Solves a circulation problem, and picks the lowest of the levels that go with its answer.

import ./components as strong { Components }
import ./duality { Link, circulates, inflow }
import ./lowest { guides, is_inner, is_lowest }
import ./primal_dual { Solution }
import ./scaling

// The search starts from the levels in `guess`, which only affect its time and may pass the
// ceilings. It also returns the strong components.
pub fn solve(node_count: Size, links: [Link], guess: [Int]) -> (Solution, Components) {
  proved require duality.is_solvable(node_count, links)
  proved require guess.size == node_count, lowest.are_levels(guess)
  claim never panics
  claim terminates
  claim result.0.solves(node_count, links), is_lowest(links, result.0.flows, result.0.levels)
  claim every level in result.0.levels { level <= lowest.max_level }
  claim lowest.is_guided(links, result.0.flows, result.1.labels, result.0.levels)
  claim result.1.count() <= node_count

  // Flow can't circulate between components, so only the links inside them need the slow part.
  components = strong.of_links(node_count, links)
  inner = links.filter(link => components.labels[link.from] == components.labels[link.to])
  prove inner == links.filter(link => is_inner(link, components.labels))
  proof inner_links_cost_less(links, components.labels)
  within = scaling.solve(node_count, inner, guess)

  flows = all_flows(links, components.labels, within)
  levels = lowest.agreeing_levels(links, flows, components, within.levels)
  (Solution { flows, levels }, components)
}

// Gives the inner links their flows, and the others none.
fn all_flows(links: [Link], labels: [u32], within: Solution) -> List<Int> {
  spec inner = links.filter(link => is_inner(link, labels))

  proved require duality.joins(links, labels.size), within.solves(labels.size, inner)
  claim never panics
  claim circulates(links, result, labels.size), guides(links, result, labels, within.levels)

  var flows = List.filled(links.size, 0), used = 0
  proof duality.no_flow_circulates(links, flows, links.size)
  for index, link in links {
    invariant flows.size == links.size, every later in index..flows.size { flows[later] == 0 }
    invariant used == links[..index].count(earlier => is_inner(earlier, labels))
    invariant every done in 0..index {
      lowest.guides_link(links[done], flows[done], labels, within.levels)
    }

    invariant every node in 0..labels.size {
      inflow(links, flows, links.size, node) == inflow(inner, within.flows, used, node)
    }

    if labels[link.from] != labels[link.to] { continue }
    proof place_among_inner(links, labels, index)
    spec before = flows
    flows[index] = within.flows[used]
    used += 1
    prove every node in 0..labels.size {
      inflow(links, flows, links.size, node) == inflow(inner, within.flows, used, node)
    } by {
      duality.inflow_after_change(links, before, index, flows[index], links.size, node)
    }
  }

  flows
}

proof fn inner_links_cost_less(links: [Link], labels: [u32]) {
  claim duality.cost(links.filter(link => is_inner(link, labels)), []) <= duality.cost(links, [])
}

proof fn place_among_inner(links: [Link], labels: [u32], index: Int) {
  require 0 <= index < links.size, is_inner(links[index], labels)

  spec place = links[..index].count(link => is_inner(link, labels))

  claim links.filter(link => is_inner(link, labels)).get(place) == links[index]
}
