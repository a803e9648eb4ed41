// Finds the circulation that gains the most, together with levels that show it does.
//
// An arc's slack is how much more it climbs than its rise, and no arc with room ever has negative
// slack. Each phase raises nodes until every excess has a path of arcs with no slack to a deficit,
// and then routes what it can along those. Once no excess is left, the flow is a circulation.

part proofs/primal_dual

import ./duality { Link, agrees, circulates, cost, max_int }
import ./frontier { Frontier }
import ./layout
import ./residual { Residual, surplus }
import ./routing

// A flow for each link and a level for each node. It's only a draft until it `solves` the problem.
pub data Solution { flows: List<Int>, levels: List<Int> }

pub spec fn Solution.is_draft(self, node_count: Int, links: [Link]) -> Bool {
  @levels.size == node_count
    and (every level in @levels { level >= 0 })
    and @flows.size == links.size
}

// Every node sends on all that it receives. A link that climbs less than its rise is full, and one
// that climbs more is empty.
pub spec fn Solution.solves(self, node_count: Int, links: [Link]) -> Bool {
  @levels.size == node_count
    and (every level in @levels { level >= 0 })
    and circulates(links, @flows, node_count)
    and agrees(links, @flows, @levels)
}

// When `improve` gives up, and leaves a draft that a later call can go on from.
pub type Stop =
  // It never does.
  | when_solved
  // A round is two phases.
  | after_rounds(Size)
  // The work that's left would take more than `patience` rounds at the last one's pace.
  | when_slow

// This many rounds is about what it costs to start again from a better draft.
const patience = 48

// Turns any draft into a solution, or returns false if it stops first. The nearer the draft is to a
// solution, the fewer rounds that tends to take.
pub fn improve(
  node_count: Size,
  links: [Link],
  edit draft: Solution,
  stop: Stop = :when_solved,
) -> Bool {
  proved require duality.is_solvable(node_count, links), draft.is_draft(node_count, links)
  claim never panics
  claim terminates
  claim draft.is_draft(node_count, links)
  claim if result { draft.solves(node_count, links) } else { stop is not :when_solved }

  var levels = replace(edit draft.levels, [])
  var flows = agreeing_flows(links, draft.flows, levels)

  // A draft can cost far more than flat levels do, and then a phase could overflow.
  if not has_headroom(links, flows, levels) {
    levels.fill(0)
    flows = links.map(link => if link.rise > 0 { link.capacity } else { 0 })
    proof flat_start_is_safe(links, flows, levels)
  }

  (start, backward_arcs) = residual.of_links(node_count, links, flows)
  spec start_layout = start.layout
  var network = start, height = levels.max() else 0
  var rounds_left: Size? = if stop is :after_rounds(count) { count } else { none }
  while rounds_left != 0 and network.has_excess() {
    invariant network.layout == start_layout, levels.size == node_count
    invariant is_between_phases(network, levels, height),
      (rounds_left is none) == (stop is not :after_rounds(_))
    decreases work_left(network, levels)

    before = network.total_excess()

    // A phase only leads an excess to its nearest deficit, so one large excess could need a phase
    // for each of many small deficits. In the mirror image, they all come to it at once.
    run_phase(edit network, edit levels, edit height)
    if not network.has_excess() { break }
    mirror(edit network, edit levels, height)
    run_phase(edit network, edit levels, edit height)
    mirror(edit network, edit levels, height)
    if rounds_left is some(count) { rounds_left = count - 1 }

    after = network.total_excess()
    if stop is :when_slow and before - after < after / patience { break }
  }

  proof residual.excess_is_inflow(network)
  flows = backward_arcs.map(position => network.arcs[position].room)
  prove flows == network.flows
  draft = Solution { flows, levels }
  not network.has_excess()
}

// Changes each flow as little as it takes to agree with the levels.
fn agreeing_flows(links: [Link], flows: [Int], levels: [Int]) -> List<Int> {
  proved require duality.joins(links, levels.size), flows.size == links.size
  proved require every level in levels { level >= 0 }
  claim never panics
  claim agrees(links, result, levels)

  List.filled_by(links.size, index => {
    link = links[index]
    climb = levels[link.to] - levels[link.from]
    if climb < link.rise {
      link.capacity
    } else if climb > link.rise {
      0
    } else {
      flows[index].clamp(0, link.capacity)
    }
  })
}

// Whether the phases can start here. No excess will pass the total flow, and no level will rise by
// more than the cost.
fn has_headroom(links: [Link], flows: [Int], levels: [Int]) -> Bool {
  proved require duality.joins(links, levels.size), agrees(links, flows, levels)
  proved require every level in levels { level >= 0 }
  claim never panics
  claim if result { is_safe_start(links, flows, levels) }

  spec height = levels.max() else 0
  var total_flow: i128 = 0, ceiling: i128 = levels.max() else 0
  for index, link in links {
    invariant total_flow == flows[..index].sum(), 0 <= total_flow < max_int
    invariant ceiling == height + cost(links[..index], levels), ceiling <= max_int

    shortfall = i128(link.rise) + levels[link.from] - levels[link.to]
    if shortfall > 0 { ceiling += link.capacity * shortfall }
    total_flow += flows[index]
    if max(total_flow, ceiling) >= max_int { return false }
  }

  ceiling < max_int
}

// `height` is at least as high as any level.
fn run_phase(edit network: Residual, edit levels: [Int], edit height: Int) {
  proved require is_between_phases(network, levels, height)
  claim never panics
  claim terminates
  claim is_between_phases(network, levels, height), network.layout == old network.layout
  claim work_left(network, levels) + Int(surplus(old network.excess) > 0)
    <= work_left(old network, old levels)

  height += raise_levels(network, edit levels)
  (part, old_positions) = network.tight_part(levels)
  var tight = part
  routing.route(edit tight)
  proof residual.tight_flows_agree(tight, levels)
  network.absorb(tight, old_positions)
}

// Mirrors the network, and turns the levels upside down to match.
fn mirror(edit network: Residual, edit levels: [Int], height: Int) {
  proved require is_between_phases(network, levels, height)
  claim never panics
  claim is_between_phases(network, levels, height),
    network.layout == (old network.layout).mirrored()
  claim work_left(network, levels) == work_left(old network, old levels)

  for edit level in levels { level = height - level }
  proof layout.cost_of_turned(network.layout.links, old levels, levels, height)
  network.mirror()
}

// Raises each node by the least total slack of a path from it to a deficit, but no more than the
// farthest excess rises, and returns that amount.
fn raise_levels(network: Residual, edit levels: [Int]) -> Int {
  proved require is_feasible(network, levels)
  proved require every level in levels { level + cost(network.layout.links, levels) < max_int }

  claim never panics
  claim terminates
  claim is_feasible(network, levels)
  claim result >= 0, every node, level in old levels { levels[node] <= level + result }
  claim cost(network.layout.links, levels) + result <= cost(network.layout.links, old levels)
  claim if result == 0 and surplus(network.excess) > 0 { not network.is_stuck_on(levels) }

  (distances, radius) = measure_distances(network, levels)
  proof raising_is_safe(network, levels, distances, radius)
  for node, distance in distances { levels[node] += min(distance, radius) }

  prove levels == raised(old levels, distances, radius)
  radius
}

// Dijkstra's algorithm, partway through. No settled node is farther than `radius`, and no other is
// nearer. Most nodes are as far away as the one that led to them, and those skip the heap.
type Search {
  distances: List<Int>,
  is_settled: List<Bool>,
  radius: Int = 0,
  at_radius: List<Size> = [],
  beyond: Frontier = Frontier.new(),
}

const unreached = max_int

// Searches backward from all the deficits until it has found every excess, and returns the
// distances and how far it got.
fn measure_distances(network: Residual, levels: [Int]) -> (List<Int>, Int) {
  proved require is_feasible(network, levels),
    levels.is_empty() or cost(network.layout.links, levels) < unreached
  claim never panics
  claim terminates
  claim is_measured(network, levels, result.0, result.1),
    reaches_an_excess(network.excess, result.0, result.1)
  claim if result.1 == 0 and surplus(network.excess) > 0 { not network.is_stuck_on(levels) }

  var search = Search.from_deficits(network.excess)
  var unfound = network.excess.count(excess => excess > 0)
  spec var unfound_excess = network.excess
  while unfound > 0 {
    invariant search.is_ordered(network.excess), search.is_queued(-1)
    invariant search.has_relaxed(network, levels, -1, 0),
      search.is_inside_every_cut(network, levels)
    invariant reaches_an_excess(network.excess, search.distances, search.radius)
    invariant unfound == unfound_excess.count(excess => excess > 0),
      unfound_excess.size == levels.size
    invariant every node, excess in unfound_excess {
      excess == if search.is_settled[node] { 0 } else { network.excess[node] }
    }

    decreases search.is_settled.count(is_settled => not is_settled)

    // If nothing were left to visit, the excesses could rise by more than there is cost to save.
    proof exhaustion_is_impossible(search, network, levels)
    node = search.nearest_unsettled()
    search.settle(network, levels, node)
    if network.excess[node] > 0 { unfound -= 1 }
    spec unfound_excess = unfound_excess.with_item_at(node, 0)
  }

  prove every node, excess in network.excess { excess <= 0 or search.is_settled[node] }
  proof if search.radius == 0 and surplus(network.excess) > 0 {
    found_excess_is_not_stuck(search, network, levels)
  }

  proof settled_is_measured(search, network, levels, search.radius)
  (take search.distances, search.radius)
}

fn Search.from_deficits(excesses: [Int]) -> Search {
  claim never panics
  claim result.is_ordered(excesses), result.is_queued(-1), result.radius == 0
  claim every node, excess in excesses {
    not result.is_settled[node] and (result.distances[node] == 0) == (excess < 0)
  }

  var search = Search {
    distances: excesses.map(excess => if excess < 0 { 0 } else { unreached }),
    is_settled: List.filled(excesses.size, false),
  }

  for node, excess in excesses {
    invariant every queued in search.at_radius { queued < node and excesses[queued] < 0 }
    invariant every done in 0..node {
      excesses[done] >= 0 or any queued in search.at_radius { queued == done }
    }

    if excess < 0 { search.at_radius.push(node) }
  }

  search
}

// Takes the next node to settle off its queue, and moves the radius out to it.
inline fn Search.nearest_unsettled(edit self) -> Size {
  proved require @is_split(), @is_queued(-1), not @is_exhausted()
  claim never panics
  claim terminates
  claim @is_split(), @is_queued(result)
  claim result < @distances.size and not @is_settled[result] and @distances[result] == @radius

  while @at_radius.pop() is some(node) {
    if not @is_settled[node] { return node }
  }

  loop {
    invariant @is_queued(-1)
    decreases @beyond.visits().size

    visit = @beyond.pop() else never
    if not @is_settled[visit.node] {
      @radius = visit.distance
      return visit.node
    }
  }
}

inline fn Search.settle(edit self, network: Residual, levels: [Int], node: Size) {
  proved require is_feasible(network, levels), @is_ordered(network.excess), @is_queued(node)
  proved require @has_relaxed(network, levels, -1, 0), @is_inside_every_cut(network, levels)
  proved require node < @distances.size and not @is_settled[node] and @distances[node] == @radius
  claim never panics
  claim @is_ordered(network.excess), @is_queued(-1)
  claim @has_relaxed(network, levels, -1, 0), @is_inside_every_cut(network, levels)
  claim @is_settled == (old @is_settled).with_item_at(node, true), @distances[node] == @radius

  @is_settled[node] = true
  proof residual.arcs_are_sound(network)
  for position in network.starts[node]..network.starts[node + 1] {
    invariant @is_ordered(network.excess), @is_queued(-1), @distances[node] == @radius
    invariant @has_relaxed(network, levels, node, position), @is_inside_every_cut(network, levels)

    proof residual.arc_leaves(network, node, position)
    proof residual.slack_is_not_negative(network, levels, position)
    arc = network.arcs[position]
    if not arc.twin_has_room() { continue }

    // This is wide because the proof only bounds the levels by the total weight.
    distance = i128(@radius) + (levels[node] - levels[arc.target]) + arc.rise
    if distance >= @distances[arc.target] { continue }

    @distances[arc.target] = Int(distance)
    if distance == @radius {
      @at_radius.push(arc.target)
    } else {
      @beyond.push(arc.target, Int(distance))
    }
  }
}
