// Splits a circulation problem by its strong components. Flow can't circulate between them, so only
// the links inside them need the slow part.

import ./components as strong { Components }
import ./duality { Link, circulates, inflow }
import ./lowest { guides, is_inner, is_lowest }
import ./primal_dual { Solution }

// Returns the components, and the links that are inside them.
pub fn inner_links(node_count: Size, links: [Link]) -> (Components, List<Link>) {
  proved require duality.is_solvable(node_count, links)
  claim never panics
  claim terminates
  claim is_split(node_count, links, result.0), result.0.spec_count() <= node_count
  claim result.1 == links.filter(link => is_inner(link, result.0.labels))
  claim duality.is_solvable(node_count, result.1)

  components = strong.of_links(node_count, links)
  inner = links.filter(link => components.labels[link.from] == components.labels[link.to])
  proof inner_links_cost_less(links, components.labels)
  (components, inner)
}

// Turns a solution for the inner links into the lowest one for them all.
pub fn whole_solution(links: [Link], components: Components, within: Solution) -> Solution {
  spec node_count = components.labels.size

  proved require is_split(node_count, links, components)
  proved require within.solves(node_count, links.filter(link => is_inner(link, components.labels)))
  claim never panics
  claim terminates
  claim result.solves(node_count, links), is_lowest(links, result.flows, result.levels)
  claim lowest.are_levels(result.levels)
  claim lowest.is_guided(links, result.flows, components.labels, result.levels)

  flows = all_flows(links, components.labels, within)
  levels = lowest.agreeing_levels(links, flows, components, within.levels)
  Solution { flows, levels }
}

// No link leads to an earlier component.
pub spec fn is_split(node_count: Int, links: [Link], components: Components) -> Bool {
  duality.is_solvable(node_count, links)
    and components.labels.size == node_count
    and every link in links { components.labels[link.from] <= components.labels[link.to] }
}

// Gives the inner links their flows, and the others none.
fn all_flows(links: [Link], labels: [u32], within: Solution) -> List<Int> {
  spec inner = links.filter(link => is_inner(link, labels))

  proved require duality.joins(links, labels.size), within.solves(labels.size, inner)
  claim never panics
  claim circulates(links, result, labels.size), guides(links, result, labels, within.levels)

  var flows = List.filled(links.size, 0), used = 0
  proof duality.no_flow_circulates(links, flows, links.size)
  for index, link in links {
    invariant flows.size == links.size, every later in index..flows.size { flows[later] == 0 }
    invariant used == links[..index].count(earlier => is_inner(earlier, labels))
    invariant every done in 0..index {
      lowest.guides_link(links[done], flows[done], labels, within.levels)
    }

    invariant every node in 0..labels.size {
      inflow(links, flows, links.size, node) == inflow(inner, within.flows, used, node)
    }

    if labels[link.from] != labels[link.to] { continue }
    proof place_among_inner(links, labels, index)
    spec before = flows
    flows[index] = within.flows[used]
    used += 1
    prove every node in 0..labels.size {
      inflow(links, flows, links.size, node) == inflow(inner, within.flows, used, node)
    } by {
      duality.inflow_after_change(links, before, index, flows[index], links.size, node)
    }
  }

  flows
}

proof fn inner_links_cost_less(links: [Link], labels: [u32]) {
  claim duality.cost(links.filter(link => is_inner(link, labels)), []) <= duality.cost(links, [])
}

proof fn place_among_inner(links: [Link], labels: [u32], index: Int) {
  require 0 <= index < links.size, is_inner(links[index], labels)

  spec place = links[..index].count(link => is_inner(link, labels))

  claim links.filter(link => is_inner(link, labels)).get(place) == links[index]
}
