// Finds the lowest levels that agree with a circulation.
//
// It starts every node at 0, and lifts it only as far as the flows demand. The components go in
// topological order. Inside one, a guide already meets the demands, so this can be Dijkstra's
// algorithm on how far each node drops below its guide, and it settles each node once.

part proofs/lowest

import graph
import ./components as strong { Components }
import ./duality { Link, agrees, climb, link_agrees, max_size }
import ./frontier { Frontier }

// Each node adds at most one rise, so no level passes this.
pub const max_level = max_size * max_size

pub spec fn are_levels(levels: [Int]) -> Bool {
  every level in levels { 0 <= level <= max_level }
}

// No levels that agree with the flows have any node lower, unless they go below 0.
pub spec fn is_lowest(links: [Link], flows: [Int], levels: [Int]) -> Bool {
  opaque

  every other: List<Int> {
    if other.size == levels.size
        and (every level in other { level >= 0 })
        and agrees(links, flows, other) {
      every node, level in levels { level <= other[node] }
    }
  }
}

pub spec fn is_inner(link: Link, labels: [u32]) -> Bool {
  labels.get(link.from) == labels.get(link.to)
}

// The guide agrees with the flows inside each component, and none flows between components.
pub spec fn guides(links: [Link], flows: [Int], labels: [u32], guide: [Int]) -> Bool {
  flows.size == links.size
    and every index, link in links { guides_link(link, flows[index], labels, guide) }
}

pub spec fn guides_link(link: Link, flow: Int, labels: [u32], guide: [Int]) -> Bool {
  if is_inner(link, labels) { link_agrees(link, flow, guide) } else { flow == 0 }
}

// What stays the same while the nodes are lifted.
type Demands { links: [Link], flows: [Int], labels: [u32], guide: [Int], both_ways: graph.Network }

type Lifting { levels: List<Int>, is_settled: List<Bool>, waiting: Frontier = Frontier.new() }

pub fn agreeing_levels(
  links: [Link],
  flows: [Int],
  components: Components,
  guide: [Int],
) -> List<Int> {
  proved require is_guided(links, flows, components.labels, guide)
  claim never panics
  claim terminates
  claim result.size == guide.size, every level in result { 0 <= level <= max_level }
  claim agrees(links, flows, result), is_lowest(links, flows, result)

  both_ways = links_by_node(guide.size, links)
  demands = Demands { links, flows, labels: components.labels, guide, both_ways }
  var lifting = Lifting {
    levels: List.filled(guide.size, 0),
    is_settled: List.filled(guide.size, false),
  }

  for component in 0..components.count() {
    // The earlier components are finished, and no later one can lift them.
    invariant lifting.is_sound(demands), lifting.has_settled_before(demands, component)

    lifting.settle_component(demands, component, components.members(component))
  }

  take lifting.levels
}

fn links_by_node(node_count: Size, links: [Link]) -> graph.Network {
  proved require node_count <= max_size,
    2 * links.size <= max_size,
    duality.joins(links, node_count)
  claim never panics
  claim terminates
  claim lists_both_ends(result, node_count, links)

  ends = links.map(link => (Int(link.from), Int(link.to)))
  both_ways = graph.Network.undirected(node_count, ends) else never

  both_ways
}

inline fn Lifting.settle_component(edit self, demands: Demands, component: Size, members: [u32]) {
  proved require demands.is_valid(), @is_sound(demands), @has_settled_before(demands, component)
  proved require every node in members {
    node < demands.labels.size and demands.labels[node] == component
  }

  proved require every node, label in demands.labels {
    label != component or any member in members { member == node }
  }

  claim never panics
  claim terminates
  claim @is_sound(demands), @has_settled_before(demands, component + 1)

  for index, node in members {
    invariant @waits_only_for(demands, component)
    invariant every done in 0..index { @waiting.has(members[done], @drop(demands, members[done])) }

    @waiting.push(node, demands.guide[node] - @levels[node])
  }

  spec var floor = -max_level
  while @waiting.pop() is some(visit) {
    invariant @is_sound(demands),
      @is_split(demands, component, floor),
      @is_queued(demands, component, -1)
    decreases (@unsettled_count(), @waiting.visits().size)

    if @is_settled[visit.node] { continue }
    spec floor = visit.distance
    @settle(demands, component, visit.node)
  }
}

// Fixes a node's level, and lifts its neighbors as far as that demands.
inline fn Lifting.settle(edit self, demands: Demands, component: Size, node: Size) {
  spec floor = (old self).drop(demands, node)

  proved require demands.is_valid(), @is_sound(demands)
  proved require node < @levels.size and demands.labels[node] == component and not @is_settled[node]
  proved require @is_split(demands, component, floor), @is_queued(demands, component, node)
  claim never panics
  claim @is_sound(demands), @is_split(demands, component, floor), @is_queued(demands, component, -1)
  claim @unsettled_count() < (old self).unsettled_count()

  @is_settled[node] = true
  touching = demands.both_ways.out_edges(node)
  for at, index in touching {
    invariant @is_low(demands),
      @is_split(demands, component, floor),
      @is_queued(demands, component, -1)
    invariant every other, level in old @levels {
      @levels[other] == level or (@levels[other] > level and not @is_settled[other])
    }

    invariant every done in 0..at { demands.is_met(touching[done], node, @levels) }

    (other, rise) = demand(demands.links[index], demands.flows[index], node) else continue
    needed = @levels[node] + rise
    if needed <= @levels[other] { continue }

    prove guides_link(demands.links[index], demands.flows[index], demands.labels, demands.guide)
    prove not @is_settled[other]

    // Any levels that agree with the flows have to meet this demand too.
    proof lifting_stays_lowest(demands.links, demands.flows, @levels, index, node, other, rise)
    @levels[other] = needed
    if demands.labels[other] == component { @waiting.push(other, demands.guide[other] - needed) }
  }
}

// If a link keeps its other end at least some number of levels above `node`, returns that end and
// the number.
fn demand(link: Link, flow: Int, node: Size) -> (Size, Int)? {
  if link.from == node and flow < link.capacity { return (link.to, link.rise) }
  if link.to == node and flow > 0 { return (link.from, -link.rise) }
  none
}
