// A flow that's being worked on, laid out so that a node's arcs are next to each other in memory.

part proofs/residual

import ./duality { Link, Rise, inflow, max_int, max_size }
import ./layout as layouts { Layout }

// One direction of a link. Its twin is the other direction, which takes flow back, so the two
// have `capacity` of room between them.
pub data Arc { target: u32, twin: u32, room: Int, capacity: Int, rise: Rise }

pub inline fn Arc.twin_has_room(self) -> Bool { @room < @capacity }

// A `proved require` can't call `twin_has_room` (DEVELOPING.md, "Editing a proof").
pub spec fn Arc.spec_twin_has_room(self) -> Bool { @room < @capacity }

pub type Residual {
  // The arcs that leave node v are `arcs[starts[v]..starts[v + 1]]`.
  pub readonly starts: List<u32>,
  pub readonly arcs: List<Arc>,
  // What flows into each node, less what flows out. A node where it's negative has a deficit.
  pub readonly excess: List<Int>,
  // The links and flows that those stand for.
  pub readonly layout: ProofOnly<Layout>,
  pub readonly flows: ProofOnly<List<Int>>,
}
  claim are_ranges(@starts, @excess.size, @arcs.size)
  claim are_arcs_of(@layout, @flows, @starts, @arcs)
  claim is_excess_of(@layout.links, @flows, @excess)
  claim surplus(@excess) == shortfall(@excess), surplus(@excess) < max_int

// The total of the excesses, and that of the deficits.
pub spec fn surplus(excess: [Int]) -> Int {
  claim result >= 0, every amount in excess { amount <= result }

  excess.sum(amount => max(amount, 0))
}

pub spec fn shortfall(excess: [Int]) -> Int {
  claim result >= 0, every amount in excess { -amount <= result }

  excess.sum(amount => max(-amount, 0))
}

// Starts with these flows. It also returns the position of each link's backward arc, whose room is
// the link's flow.
pub fn of_links(node_count: Size, links: [Link], flows: [Int]) -> (Residual, List<u32>) {
  proved require duality.is_solvable(node_count, links), can_carry(links, flows)
  proved require flows.sum() < max_int
  claim never panics
  claim result.0.excess.size == node_count, result.0.flows == flows
  claim result.0.layout.links == links, result.0.layout.is_whole()
  claim result.1.size == links.size
    and every index, position in result.1 { result.0.layout.backward.get(index) == Int(position) }

  starts = count_arcs(node_count, links)
  (arcs, backward_arcs, layout) = place_arcs(starts, links, flows)
  excess = first_excess(node_count, links, flows)
  (Residual { starts, arcs, excess, layout, flows: proof_only(flows) }, backward_arcs)
}

spec fn can_carry(links: [Link], flows: [Int]) -> Bool {
  flows.size == links.size and every index, link in links { 0 <= flows[index] <= link.capacity }
}

// Returns where each node's arcs start.
fn count_arcs(node_count: Size, links: [Link]) -> List<u32> {
  proved require duality.is_solvable(node_count, links)
  claim never panics
  claim are_ranges(result, node_count, 2 * links.size)
  claim every node, start in result { start == ends_below(links, links.size, node) }

  var starts = List.filled(node_count + 1, u32(0))
  for index, link in links {
    invariant starts.size == node_count + 1 and starts[0] == 0
    invariant every next in 1..starts.size { starts[next] == degree(links, index, next - 1) }

    starts[link.from + 1] += 1
    starts[link.to + 1] += 1
  }

  for node in 0..node_count {
    invariant every done in 0..node + 1 { starts[done] == ends_below(links, links.size, done) }
    invariant every next in node + 1..starts.size {
      starts[next] == degree(links, links.size, next - 1)
    }

    starts[node + 1] += starts[node]
  }

  starts
}

fn place_arcs(
  starts: [u32],
  links: [Link],
  flows: [Int],
) -> (List<Arc>, List<u32>, ProofOnly<Layout>) {
  proved require can_carry(links, flows)
  proved require duality.joins(links, starts.size - 1),
    are_ranges(starts, starts.size - 1, 2 * links.size)
  proved require every node, start in starts { start == ends_below(links, links.size, node) }
  claim never panics
  claim result.0.size == 2 * links.size, are_arcs_of(result.2, flows, starts, result.0)
  claim result.2.links == links, result.2.is_whole()
  claim result.1.size == links.size
    and every index, position in result.1 { result.2.backward.get(index) == Int(position) }

  blank = Arc { target: 0, twin: 0, room: 0, capacity: 0, rise: 0 }
  var arcs = List.filled(2 * links.size, blank), free = copy starts, backward_arcs = List<u32>()
  spec var forwards = List<Int>()
  spec var link_at = arcs.map(_ => -1)
  for index, link in links {
    invariant arcs.size == 2 * links.size and link_at.size == arcs.size and free.size == starts.size
    invariant forwards.size == index and backward_arcs.size == index
    invariant every node, position in free { position == starts[node] + degree(links, index, node) }
    invariant every done in 0..index {
      starts[links[done].from] <= forwards[done] < free[links[done].from]
        and starts[links[done].to] <= backward_arcs[done] < free[links[done].to]
        and forwards[done] != backward_arcs[done]
        and link_at.get(forwards[done]) == done
        and link_at.get(backward_arcs[done]) == done
        and are_twins(links[done], flows[done], forwards[done], backward_arcs[done], starts, arcs)
    }

    invariant every position, done in link_at {
      done < 0 or (done < index and (forwards[done] == position or backward_arcs[done] == position))
    }

    invariant link_at.count(done => done < 0) == 2 * (links.size - index)

    Link { from, to, capacity, rise } = link
    proof degree_grows(links, index + 1, links.size, from)
    proof degree_grows(links, index + 1, links.size, to)
    forward = free[from]
    free[from] += 1
    backward = free[to]
    free[to] += 1

    prove starts[from] <= forward < starts[from + 1] and starts[to] <= backward < starts[to + 1]
    prove link_at[forward] < 0
    prove link_at[backward] < 0
    flow = flows[index]
    arcs[forward] = Arc { target: u32(to), twin: backward, room: capacity - flow, capacity, rise }
    arcs[backward] = Arc { target: u32(from), twin: forward, room: flow, capacity, rise: -rise }
    backward_arcs.push(backward)
    spec forwards = forwards + [Int(forward)]
    spec link_at = link_at.with_item_at(forward, index).with_item_at(backward, index)
  }

  spec backwards = backward_arcs.map(position => Int(position))
  spec layout = Layout { links, forward: forwards, backward: backwards, link_at, idle: flows }

  (arcs, backward_arcs, proof_only(layout))
}

fn first_excess(node_count: Size, links: [Link], flows: [Int]) -> List<Int> {
  proved require duality.joins(links, node_count), can_carry(links, flows)
  proved require flows.sum() < max_int
  claim never panics
  claim result.size == node_count, is_excess_of(links, flows, result)
  claim surplus(result) == shortfall(result), surplus(result) < max_int

  var excess = List.filled(node_count, 0)
  for index, link in links {
    invariant every node, amount in excess { amount == inflow(links, flows, index, node) }

    invariant surplus(excess) == shortfall(excess) and surplus(excess) <= flows[..index].sum()

    flow = flows[index]
    excess[link.from] -= flow
    excess[link.to] += flow
  }

  excess
}

pub inline fn Residual.node_count(self) -> Size { @excess.size }

pub inline fn Residual.has_excess(self) -> Bool { @excess.any(excess => excess > 0) }

pub fn Residual.total_excess(self) -> Int {
  claim never panics
  claim result == surplus(@excess)

  var total = 0
  for node, excess in @excess {
    invariant total == surplus(@excess[..node])

    total += max(excess, 0)
  }

  total
}

pub inline fn Residual.arcs_from(self, node: Size) -> [Arc] {
  // `node_count` is ordinary code, so this can't call it (DEVELOPING.md, "Editing a proof").
  proved require node < @excess.size
  claim never panics

  @arcs[@starts[node]..@starts[node + 1]]
}

// Sends as much of a node's excess as fits along its arc at this position, and returns how much.
pub inline fn Residual.push(edit self, node: Size, position: Size) -> Int {
  proved require node < @excess.size
    and @excess[node] >= 0
    and @starts[node] <= position < @starts[node + 1]
  claim never panics
  spec next = (old @arcs)[position].target

  claim result == min((old @arcs)[position].room, (old @excess)[node]), result >= 0
  claim is_moved(old @excess, @excess, node, next, result)
  claim surplus(@excess) == surplus(old @excess) - min(result, max(-(old @excess)[next], 0))
  claim @arcs.size == old @arcs.size and every at, arc in old @arcs {
    @arcs[at].target == arc.target and (at == position or @arcs[at].room >= arc.room)
  }

  spec before = self
  proof arc_is_sound(self, position)
  Arc { target, twin, room, .. } = @arcs[position]
  amount = min(room, @excess[node])
  @arcs[position].room -= amount
  @arcs[twin].room += amount
  @excess[node] -= amount
  @excess[target] += amount
  @flows = proof_only(flows_after(before, position, amount))
  proof push_keeps_arcs(before, position, amount, @arcs)
  proof push_keeps_excess(before, position, amount, @excess)
  amount
}

// `after` is `before`, with an amount moved from one node to another.
pub spec fn is_moved(before: [Int], after: [Int], from: Int, to: Int, amount: Int) -> Bool {
  after.size == before.size and every node, held in before {
    after[node]
      == held + (if node == to { amount } else { 0 }) - (if node == from { amount } else { 0 })
  }
}

// Turns every arc into its twin and every excess into a deficit. Doing it twice changes nothing.
pub fn Residual.mirror(edit self) {
  claim never panics
  claim @layout == (old @layout).mirrored(), @flows == old @flows
  claim @excess.size == old @excess.size, surplus(@excess) == surplus(old @excess)

  spec before = self
  proof arcs_are_sound(self)
  for edit arc in @arcs {
    arc.room = arc.capacity - arc.room
    arc.rise = -arc.rise
  }

  for edit excess in @excess { excess = -excess }
  @layout = proof_only(@layout.mirrored())
  proof mirror_keeps_excess(before, @excess)
}

// Returns a network of just the arcs that climb exactly their rise, and their positions in this
// one.
pub fn Residual.tight_part(self, levels: [Int]) -> (Residual, List<u32>) {
  proved require levels.size == @excess.size, every level in levels { level >= 0 }
  claim never panics
  claim @has_part(result.0.layout, result.1), has_only_tight(result.0.layout, levels)
  claim result.0.excess == @excess
  claim if result.0.is_stuck() { @is_stuck_on(levels) }

  var starts: List<u32> = [0], arcs = List<Arc>()
  var old_positions = List<u32>(), new_positions = List.filled(@arcs.size, u32(0))
  for node in 0..@node_count() {
    invariant are_ranges(starts, node, arcs.size), are_in_step(@starts, starts, old_positions)
    invariant @has_picked(levels, @starts[node], arcs, old_positions, new_positions)

    for position in @starts[node]..@starts[node + 1] {
      invariant @has_picked(levels, position, arcs, old_positions, new_positions)

      proof arc_leaves(self, node, position)
      arc = @arcs[position]
      if levels[arc.target] - levels[node] != arc.rise { continue }
      new_positions[position] = u32(arcs.size)
      old_positions.push(position)
      arcs.push(arc)
    }

    starts.push(u32(arcs.size))
  }

  spec picked = arcs
  proof arcs_are_sound(self)
  for edit arc in arcs { arc.twin = new_positions[arc.twin] }

  proof picking_keeps_arcs(self, levels, starts, picked, arcs, old_positions, new_positions)
  layout: ProofOnly<Layout> = proof_only(@picked_layout(levels, old_positions, new_positions))
  tight = Residual { starts, arcs, excess: @excess, layout, flows: @flows }
  prove every cut: List<Bool> {
    if tight.is_cut(cut) { @is_cut_on(levels, cut) }
  } by {
    cut_of_part(self, levels, tight, cut)
  }

  (tight, old_positions)
}

// Takes over the flow of a network that `tight_part` returned.
pub fn Residual.absorb(edit self, tight: Residual, old_positions: [u32]) {
  proved require @has_part(tight.layout, old_positions), tight.excess.size == @excess.size
  claim never panics
  claim @flows == tight.flows, @excess == tight.excess

  spec before = self
  prove every at, origin in old_positions {
    origin < @arcs.size and @position_in(tight.layout, origin) == at
  }

  for position, arc in tight.arcs { @arcs[old_positions[position]].room = arc.room }

  @excess = tight.excess
  @flows = tight.flows
  proof absorbing_keeps_arcs(before, tight, old_positions, @arcs)
}

// No excess has a path to a deficit.
pub spec fn Residual.is_stuck(self) -> Bool {
  opaque

  any cut: List<Bool> { @is_cut(cut) }
}

// No excess has a path of tight arcs to a deficit.
pub spec fn Residual.is_stuck_on(self, levels: [Int]) -> Bool {
  opaque

  any cut: List<Bool> { @is_cut_on(levels, cut) }
}

// The marked nodes have every deficit and no excess, and no arc that enters them has room.
pub spec fn Residual.is_cut(self, cut: [Bool]) -> Bool {
  separates(cut, @excess) and every position in 0..@arcs.size { not @leaks(cut, position) }
}

pub spec fn Residual.is_cut_on(self, levels: [Int], cut: [Bool]) -> Bool {
  separates(cut, @excess) and every position in 0..@arcs.size {
    not (@is_tight(levels, position) and @leaks(cut, position))
  }
}

pub spec fn separates(cut: [Bool], excess: [Int]) -> Bool {
  cut.size == excess.size
    and every node, amount in excess { amount == 0 or cut[node] == (amount < 0) }
}

// The twin of the arc at this position has room, and enters the marked nodes.
pub spec fn Residual.leaks(self, cut: [Bool], position: Int) -> Bool {
  arc = @arcs.get(position) else return false
  arc.spec_twin_has_room()
    and cut.get(@layout.source(position)) == true
    and cut.get(arc.target) == false
}

pub spec fn Residual.is_tight(self, levels: [Int], position: Int) -> Bool {
  arc = @arcs.get(position) else return false
  (levels.get(arc.target) else 0) - (levels.get(@layout.source(position)) else 0) == arc.rise
}
