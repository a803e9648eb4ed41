// What it means for a residual network to stand for some links and flows, and why each change keeps
// that true.

part of residual

// The starts cut the arcs into one range for each node.
pub spec fn are_ranges(starts: [u32], node_count: Int, arc_count: Int) -> Bool {
  0 <= node_count <= max_size
    and arc_count <= max_size
    and starts.size == node_count + 1
    and starts[0] == 0
    and starts[node_count] == arc_count
    and (every start in starts { start <= arc_count })
    and every high in 0..starts.size {
      every low in 0..high { starts[low] <= starts[high] }
    }
}

pub spec fn are_arcs_of(layout: Layout, flows: [Int], starts: [u32], arcs: [Arc]) -> Bool {
  opaque

  layout.is_paired()
    and layout.link_at.size == arcs.size
    and flows.size == layout.links.size
    and every index, link in layout.links {
      if layout.forward[index] < 0 {
        flows[index] == layout.idle[index]
      } else {
        are_twins(link, flows[index], layout.forward[index], layout.backward[index], starts, arcs)
      }
    }
}

// The arcs at these two positions are the two directions of this link.
spec fn are_twins(
  link: Link,
  flow: Int,
  forward: Int,
  backward: Int,
  starts: [u32],
  arcs: [Arc],
) -> Bool {
  0 <= flow <= link.capacity
    and leaves(starts, link.from, forward)
    and leaves(starts, link.to, backward)
    and forward < arcs.size
    and backward < arcs.size
    and is_arc(arcs[forward], link.to, backward, link.capacity - flow, link.capacity, link.rise)
    and is_arc(arcs[backward], link.from, forward, flow, link.capacity, -link.rise)
}

spec fn is_arc(arc: Arc, target: Int, twin: Int, room: Int, capacity: Int, rise: Int) -> Bool {
  arc.target == target
    and arc.twin == twin
    and arc.room == room
    and arc.capacity == capacity
    and arc.rise == rise
}

// The arc at this position is one of this node's.
pub spec fn leaves(starts: [u32], node: Int, position: Int) -> Bool {
  0 <= node < starts.size - 1 and starts[node] <= position < starts[node + 1]
}

pub spec fn is_excess_of(links: [Link], flows: [Int], excess: [Int]) -> Bool {
  opaque

  every node, amount in excess { amount == inflow(links, flows, links.size, node) }
}

// All that a search needs to know about an arc, with no mention of links.
pub spec fn Residual.is_sound_at(self, position: Int) -> Bool {
  arc = @arcs.get(position) else return false
  leaves(@starts, @layout.source(position), position)
    and arc.target < @excess.size
    and arc.twin < @arcs.size
    and 0 <= arc.room <= arc.capacity
}

pub proof fn arcs_are_sound(network: Residual) {
  claim every position in 0..network.arcs.size { network.is_sound_at(position) }
}

pub proof fn arc_is_sound(network: Residual, position: Int) {
  require 0 <= position < network.arcs.size

  spec arc = network.arcs[position]

  claim network.is_sound_at(position)
  claim arc.twin != position
    and leaves(network.starts, arc.target, arc.twin)
    and network.arcs[arc.twin].target == network.layout.source(position)
    and network.arcs[arc.twin].room == arc.capacity - arc.room
}

pub proof fn arc_leaves(network: Residual, node: Int, position: Int) {
  require leaves(network.starts, node, position)
  claim network.is_sound_at(position), network.layout.source(position) == node
}

pub proof fn excess_is_inflow(network: Residual) {
  claim every node, amount in network.excess {
    amount == inflow(network.layout.links, network.flows, network.layout.links.size, node)
  }
}

// The twin of the arc at this position has no room, or else climbs at least its rise.
pub spec fn Residual.allows(self, levels: [Int], position: Int) -> Bool {
  arc = @arcs.get(position) else return true
  not arc.spec_twin_has_room()
    or (levels.get(@layout.source(position)) else 0) - (levels.get(arc.target) else 0) + arc.rise
      >= 0
}

pub proof fn slack_is_not_negative(network: Residual, levels: [Int], position: Int) {
  require duality.agrees(network.layout.links, network.flows, levels)
  claim network.allows(levels, position)
}

pub proof fn allowed_levels_agree(network: Residual, levels: [Int]) {
  require network.layout.is_whole(),
    every position in 0..network.arcs.size { network.allows(levels, position) }
  claim duality.agrees(network.layout.links, network.flows, levels)
}

// A tight link agrees with the levels whatever its flow is.
pub proof fn tight_flows_agree(tight: Residual, levels: [Int]) {
  require has_only_tight(tight.layout, levels),
    duality.agrees(tight.layout.links, tight.layout.idle, levels)
  claim duality.agrees(tight.layout.links, tight.flows, levels)
}

pub proof fn cut_shows_stuck(network: Residual, cut: [Bool]) {
  require network.is_cut(cut)
  claim network.is_stuck()
}

// How many ends of the first `count` links are at nodes below this one.
spec fn ends_below(links: [Link], count: Int, node: Int) -> Int {
  claim 0 <= result <= max(2 * count, 0), node > 0 or result == 0

  if count <= 0 or count > links.size { return 0 }
  ends_below(links, count - 1, node)
    + Int(links[count - 1].from < node)
    + Int(links[count - 1].to < node)
}

spec fn degree(links: [Link], count: Int, node: Int) -> Int {
  claim result >= 0, result == ends_below(links, count, node + 1) - ends_below(links, count, node)

  if count <= 0 or count > links.size { return 0 }
  degree(links, count - 1, node)
    + Int(links[count - 1].from == node)
    + Int(links[count - 1].to == node)
}

proof fn degree_grows(links: [Link], fewer: Int, more: Int, node: Int) {
  require 0 <= fewer <= more <= links.size
  claim degree(links, fewer, node) <= degree(links, more, node)
}

// The flows once the arc at this position has carried `amount` more.
spec fn flows_after(network: Residual, position: Int, amount: Int) -> [Int] {
  index = network.layout.link_at.get(position) else return []
  flow = network.flows.get(index) else return []
  change = if network.layout.forward.get(index) == position { amount } else { -amount }
  network.flows.with_item_at(index, flow + change)
}

proof fn push_keeps_arcs(network: Residual, position: Int, amount: Int, arcs: [Arc]) {
  require 0 <= position < network.arcs.size, 0 <= amount <= network.arcs[position].room
  require arcs.size == network.arcs.size
  require every at, arc in network.arcs {
    change = if at == position {
      -amount
    } else if at == network.arcs[position].twin {
      amount
    } else {
      0
    }

    is_arc(arcs[at], arc.target, arc.twin, arc.room + change, arc.capacity, arc.rise)
  }

  claim are_arcs_of(network.layout, flows_after(network, position, amount), network.starts, arcs)
}

proof fn push_keeps_excess(network: Residual, position: Int, amount: Int, excess: [Int]) {
  require 0 <= position < network.arcs.size, excess.size == network.excess.size
  require every node, before in network.excess {
    excess[node]
      == before
        + (if node == network.arcs[position].target { amount } else { 0 })
        - (if node == network.layout.source(position) { amount } else { 0 })
  }

  claim is_excess_of(network.layout.links, flows_after(network, position, amount), excess)
}

proof fn mirror_keeps_excess(network: Residual, excess: [Int]) {
  require excess.size == network.excess.size
  require every node, amount in network.excess { excess[node] == -amount }
  claim is_excess_of(network.layout.mirrored().links, network.flows, excess)
  claim surplus(excess) == shortfall(network.excess), shortfall(excess) == surplus(network.excess)

  links = network.layout.links
  prove every node in 0..excess.size {
    excess[node] == inflow(layouts.turned(links), network.flows, links.size, node)
  }
}

// `picked` has the tight arcs among the first `count`, and the two lists of positions match them
// up.
spec fn Residual.has_picked(
  self,
  levels: [Int],
  count: Int,
  picked: [Arc],
  old_positions: [u32],
  new_positions: [u32],
) -> Bool {
  picked.size <= count <= @arcs.size
    and old_positions.size == picked.size
    and new_positions.size == @arcs.size
    and (every at, origin in old_positions {
      origin < count
        and @is_tight(levels, origin)
        and new_positions[origin] == at
        and picked[at] == @arcs[origin]
    })
    and every origin in 0..count {
      if @is_tight(levels, origin) {
        new_positions[origin] < picked.size and old_positions[new_positions[origin]] == origin
      }
    }
}

// Each picked arc is in the same node's range as it was.
spec fn are_in_step(old_starts: [u32], starts: [u32], old_positions: [u32]) -> Bool {
  starts.size <= old_starts.size and every node, start in starts {
    every at, origin in old_positions { (at < start) == (origin < old_starts[node]) }
  }
}

spec fn Residual.picked_layout(
  self,
  levels: [Int],
  old_positions: [u32],
  new_positions: [u32],
) -> Layout {
  Layout {
    links: @layout.links,
    forward: @layout.forward.map(position => @picked_position(levels, new_positions, position)),
    backward: @layout.backward.map(position => @picked_position(levels, new_positions, position)),
    link_at: old_positions.map(origin => @layout.link_at.get(origin) else -1),
    idle: @flows,
  }
}

spec fn Residual.picked_position(self, levels: [Int], new_positions: [u32], position: Int) -> Int {
  if @is_tight(levels, position) { Int(new_positions.get(position) else 0) } else { -1 }
}

// The layout has some of this network's links, and the others keep the flows that they have here.
pub spec fn Residual.has_part(self, layout: Layout, old_positions: [u32]) -> Bool {
  layout.links == @layout.links
    and layout.idle == @flows
    and layout.link_at.size == old_positions.size
    and every index, forward in layout.forward {
      forward < 0
        or (old_positions.get(forward) is some(first)
          and @layout.forward.get(index) == Int(first)
          and old_positions.get(layout.backward.get(index) else -1) is some(second)
          and @layout.backward.get(index) == Int(second))
    }
}

pub spec fn has_only_tight(layout: Layout, levels: [Int]) -> Bool {
  every index, link in layout.links {
    (layout.forward.get(index) else -1) < 0 or duality.climb(link, levels) == link.rise
  }
}

// The layout has each of this network's links that's tight.
spec fn Residual.has_all_tight_in(self, layout: Layout, levels: [Int]) -> Bool {
  layout.links == @layout.links and every index, link in layout.links {
    (layout.forward.get(index) else -1) >= 0
      or (@layout.forward.get(index) else -1) < 0
      or duality.climb(link, levels) != link.rise
  }
}

proof fn picking_keeps_arcs(
  network: Residual,
  levels: [Int],
  starts: [u32],
  picked: [Arc],
  arcs: [Arc],
  old_positions: [u32],
  new_positions: [u32],
) {
  require network.has_picked(levels, network.arcs.size, picked, old_positions, new_positions)
  require starts.size == network.starts.size, are_in_step(network.starts, starts, old_positions)
  require arcs.size == picked.size
  require every at, arc in picked {
    is_arc(
      arcs[at],
      arc.target,
      new_positions.get(arc.twin) else 0,
      arc.room,
      arc.capacity,
      arc.rise,
    )
  }

  spec layout = network.picked_layout(levels, old_positions, new_positions)

  claim are_arcs_of(layout, network.flows, starts, arcs)
  claim network.has_part(layout, old_positions),
    has_only_tight(layout, levels),
    network.has_all_tight_in(layout, levels)
}

proof fn cut_of_part(network: Residual, levels: [Int], tight: Residual, cut: [Bool]) {
  require network.has_all_tight_in(tight.layout, levels), tight.is_cut(cut)
  require tight.flows == network.flows, tight.excess == network.excess
  claim network.is_cut_on(levels, cut)

  prove every position in 0..network.arcs.size {
    not (network.is_tight(levels, position) and network.leaks(cut, position))
  } by {
    at = network.position_in(tight.layout, position)
    unfold tight.layout.source(at)
  }
}

// Where another layout of the same links has the arc that's at this position here.
spec fn Residual.position_in(self, layout: Layout, position: Int) -> Int {
  opaque

  index = @layout.link_at.get(position) else return -1
  if @layout.forward.get(index) == position {
    layout.forward.get(index) else -1
  } else {
    layout.backward.get(index) else -1
  }
}

// These are this network's arcs, with the room that the first `count` of the part's arcs have.
spec fn Residual.has_absorbed(self, tight: Residual, count: Int, arcs: [Arc]) -> Bool {
  arcs.size == @arcs.size and count <= tight.arcs.size and every origin, arc in @arcs {
    at = @position_in(tight.layout, origin)
    room = if 0 <= at < count { tight.arcs[at].room } else { arc.room }
    is_arc(arcs[origin], arc.target, arc.twin, room, arc.capacity, arc.rise)
  }
}

proof fn absorbing_keeps_arcs(
  network: Residual,
  tight: Residual,
  old_positions: [u32],
  arcs: [Arc],
) {
  require network.has_part(tight.layout, old_positions),
    network.has_absorbed(tight, tight.arcs.size, arcs)
  claim are_arcs_of(network.layout, tight.flows, network.starts, arcs)
}
