// The circulation problem, and the proofs that tie its flows to the cost of levels.
//
// Under any levels, a link costs at least its flow times how far it falls short of its rise. In the
// sum of those bounds, the levels cancel out at each node that sends on all it receives. So the sum
// bounds every assignment, and levels that meet it exactly can't be beaten.

// The most nodes or links, and the largest rise. The graph package takes no more than this.
pub const max_size = 1 << 30

// A `proved require` can't call `Int.max_value` (DEVELOPING.md, "Editing a proof").
pub const max_int = Int.max_value()

pub type Rise = Int where -max_size <= it <= max_size

// Carries a flow from 0 to `capacity`. Each unit gains `rise`, which is also how many levels `to`
// should be above `from`.
pub data Link { from: Size, to: Size, capacity: Int, rise: Rise } where capacity >= 0

// No best levels let a link with this capacity climb less than its rise, since that would cost more
// than leaving every node on level 0 does.
pub const unbreakable = max_int

// What the solver takes. `cost(links, [])` is the cost of leaving every node on level 0.
pub spec fn is_solvable(node_count: Int, links: [Link]) -> Bool {
  node_count <= max_size
    and 2 * links.size <= max_size
    and joins(links, node_count)
    and cost(links, []) < max_int
}

pub spec fn joins(links: [Link], node_count: Int) -> Bool {
  every link in links { link.from < node_count and link.to < node_count }
}

pub spec fn climb(link: Link, levels: [Int]) -> Int {
  (levels.get(link.to) else 0) - (levels.get(link.from) else 0)
}

pub spec fn link_cost(link: Link, levels: [Int]) -> Int {
  claim result >= 0

  if climb(link, levels) >= link.rise {
    0
  } else {
    link.capacity * (link.rise - climb(link, levels))
  }
}

pub spec fn cost(links: [Link], levels: [Int]) -> Int {
  opaque

  claim result >= 0

  links.sum(link => link_cost(link, levels))
}

// A link that climbs less than its rise is full, and one that climbs more is empty.
pub spec fn link_agrees(link: Link, flow: Int, levels: [Int]) -> Bool {
  0 <= flow <= link.capacity
    and (flow == link.capacity or climb(link, levels) >= link.rise)
    and (flow == 0 or climb(link, levels) <= link.rise)
}

pub spec fn agrees(links: [Link], flows: [Int], levels: [Int]) -> Bool {
  flows.size == links.size
    and every index, link in links { link_agrees(link, flows[index], levels) }
}

// What the first `count` links carry into a node, less what they carry out.
pub spec fn inflow(links: [Link], flows: [Int], count: Int, node: Int) -> Int {
  if count <= 0 or count > links.size or count > flows.size { return 0 }
  arrives = if links[count - 1].to == node { flows[count - 1] } else { 0 }
  leaves = if links[count - 1].from == node { flows[count - 1] } else { 0 }
  inflow(links, flows, count - 1, node) + arrives - leaves
}

// Every node sends on all that it receives.
pub spec fn circulates(links: [Link], flows: [Int], node_count: Int) -> Bool {
  every node in 0..node_count { inflow(links, flows, links.size, node) == 0 }
}

// Levels that agree with a circulation cost the least, and any that tie with them agree with it
// too.
pub proof fn agreeing_is_best(links: [Link], flows: [Int], levels: [Int], other: [Int]) {
  require joins(links, levels.size), other.size == levels.size
  require agrees(links, flows, levels), circulates(links, flows, levels.size)
  claim cost(links, levels) <= cost(links, other)
  claim if cost(links, other) <= cost(links, levels) { agrees(links, flows, other) }

  links_meet_their_bound(links, flows, levels, other, links.size)
}

// Raising a node that has an excess, and none that has a deficit, saves at least that much.
pub proof fn raising_saves(links: [Link], flows: [Int], levels: [Int], higher: [Int], node: Int) {
  require joins(links, levels.size), agrees(links, flows, higher)
  require raises_no_deficit(links, flows, levels, higher)
  require 0 <= node < levels.size, inflow(links, flows, links.size, node) > 0
  claim cost(links, higher) + higher[node] - levels[node] <= cost(links, levels)

  links_meet_their_bound(links, flows, higher, levels, links.size)
  raising_lifts(links, flows, levels, higher, node, levels.size)
}

pub spec fn raises_no_deficit(links: [Link], flows: [Int], levels: [Int], higher: [Int]) -> Bool {
  higher.size == levels.size and every node, level in levels {
    higher[node] == level or (higher[node] > level and inflow(links, flows, links.size, node) >= 0)
  }
}

// The sum of inflow times level over the first `nodes` nodes, which is how far the first `count`
// links lift their flow.
spec fn lift(links: [Link], flows: [Int], count: Int, levels: [Int], nodes: Int) -> Int {
  if nodes <= 0 or nodes > levels.size { return 0 }
  lift(links, flows, count, levels, nodes - 1)
    + inflow(links, flows, count, nodes - 1) * levels[nodes - 1]
}

// A link's cost plus its lift is at least what its flow gains, and exactly that if it agrees.
proof fn link_meets_its_bound(link: Link, flow: Int, levels: [Int]) {
  require 0 <= flow <= link.capacity, link.from < levels.size, link.to < levels.size

  spec lifted = link_cost(link, levels) + flow * levels[link.to] - flow * levels[link.from]

  claim lifted >= flow * link.rise
  claim (lifted == flow * link.rise) == link_agrees(link, flow, levels)
}

proof fn links_meet_their_bound(
  links: [Link],
  flows: [Int],
  levels: [Int],
  other: [Int],
  count: Int,
) {
  require joins(links, levels.size), other.size == levels.size, 0 <= count <= links.size
  require agrees(links, flows, levels)

  spec ours = cost(links[..count], levels) + lift(links, flows, count, levels, levels.size)
  spec theirs = cost(links[..count], other) + lift(links, flows, count, other, other.size)

  claim ours <= theirs
  claim if ours == theirs {
    every index in 0..count { link_agrees(links[index], flows[index], other) }
  }

  decreases count

  if count == 0 {
    circulation_lifts_nothing(links, flows, 0, levels, levels.size)
  } else {
    links_meet_their_bound(links, flows, levels, other, count - 1)
    one_more_link(links, flows, count - 1, levels, levels.size)
    one_more_link(links, flows, count - 1, other, other.size)
    cost_of_one_more(links, count - 1, levels)
    cost_of_one_more(links, count - 1, other)
    link_meets_its_bound(links[count - 1], flows[count - 1], other)
  }
}

pub proof fn cost_of_one_more(links: [Link], index: Int, levels: [Int]) {
  require 0 <= index < links.size
  claim cost(links[..index + 1], levels)
    == cost(links[..index], levels) + link_cost(links[index], levels)
  claim cost(links[..index + 1], levels) <= cost(links, levels)
}

proof fn circulation_lifts_nothing(
  links: [Link],
  flows: [Int],
  count: Int,
  levels: [Int],
  nodes: Int,
) {
  require every node in 0..nodes { inflow(links, flows, count, node) == 0 }
  claim lift(links, flows, count, levels, nodes) == 0
}

proof fn one_more_link(links: [Link], flows: [Int], index: Int, levels: [Int], nodes: Int) {
  require flows.size == links.size, 0 <= index < links.size, 0 <= nodes <= levels.size
  claim lift(links, flows, index + 1, levels, nodes)
    == lift(links, flows, index, levels, nodes)
      + (if links[index].to < nodes { flows[index] * levels[links[index].to] } else { 0 })
      - (if links[index].from < nodes { flows[index] * levels[links[index].from] } else { 0 })
  decreases nodes

  if nodes > 0 { one_more_link(links, flows, index, levels, nodes - 1) }
}

proof fn raising_lifts(
  links: [Link],
  flows: [Int],
  levels: [Int],
  higher: [Int],
  node: Int,
  nodes: Int,
) {
  require raises_no_deficit(links, flows, levels, higher), 0 <= nodes <= levels.size
  require 0 <= node < levels.size, inflow(links, flows, links.size, node) > 0
  claim lift(links, flows, links.size, higher, nodes)
      - lift(links, flows, links.size, levels, nodes)
    >= if node < nodes { higher[node] - levels[node] } else { 0 }
  decreases nodes

  if nodes > 0 { raising_lifts(links, flows, levels, higher, node, nodes - 1) }
}

pub proof fn inflow_after_change(
  links: [Link],
  flows: [Int],
  index: Int,
  flow: Int,
  count: Int,
  node: Int,
) {
  require flows.size == links.size, 0 <= index < links.size, count <= links.size

  spec change = if index < count { flow - flows[index] } else { 0 }

  claim inflow(links, flows.with_item_at(index, flow), count, node)
    == inflow(links, flows, count, node)
      + (if links[index].to == node { change } else { 0 })
      - (if links[index].from == node { change } else { 0 })
}

pub proof fn cost_when_flat(links: [Link], levels: [Int]) {
  require every level in levels { level == 0 }
  claim cost(links, levels) == cost(links, [])
}

pub proof fn no_flow_circulates(links: [Link], flows: [Int], count: Int) {
  require every flow in flows { flow == 0 }
  claim every node: Int { inflow(links, flows, count, node) == 0 }
}

pub proof fn short_link_costs_its_capacity(links: [Link], index: Int, levels: [Int]) {
  require 0 <= index < links.size
  claim climb(links[index], levels) >= links[index].rise
    or cost(links, levels) >= links[index].capacity
}
