// A flow that's being worked on, laid out so that a node's arcs are next to each other in memory.

import ./duality { Link }

// One direction of a link. Its twin is the other direction, which takes flow back, so the two
// have `capacity` of room between them.
pub data Arc { target: u32, twin: u32, room: Int, capacity: Int, rise: Int }

pub inline fn Arc.twin_has_room(self) -> Bool { @room < @capacity }

pub type Residual {
  // The arcs that leave node v are `arcs[starts[v]..starts[v + 1]]`.
  pub readonly starts: List<u32>,
  pub readonly arcs: List<Arc>,
  // What flows into each node, less what flows out. A node where it's negative has a deficit.
  pub readonly excess: List<Int>,
}

// Starts with every link that gains something full, and the others empty. It also returns the
// position of each link's backward arc, whose room is the link's flow.
pub fn of_links(node_count: Size, links: [Link]) -> (Residual, List<u32>) {
  var starts = List.filled(node_count + 1, u32(0))
  for link in links {
    starts[link.from + 1] += 1
    starts[link.to + 1] += 1
  }

  for node in 0..node_count { starts[node + 1] += starts[node] }

  blank = Arc { target: 0, twin: 0, room: 0, capacity: 0, rise: 0 }
  var arcs = List.filled(2 * links.size, blank), excess = List.filled(node_count, 0)
  var free = copy starts, backward_arcs = List<u32>()
  for link in links {
    Link { from, to, capacity, rise } = link
    forward = free[from]
    free[from] += 1
    backward = free[to]
    free[to] += 1

    flow = if rise > 0 { capacity } else { 0 }
    arcs[forward] = Arc { target: u32(to), twin: backward, room: capacity - flow, capacity, rise }
    arcs[backward] = Arc { target: u32(from), twin: forward, room: flow, capacity, rise: -rise }
    excess[from] -= flow
    excess[to] += flow
    backward_arcs.push(backward)
  }

  (Residual { starts, arcs, excess }, backward_arcs)
}

pub inline fn Residual.node_count(self) -> Size { @excess.size }

pub inline fn Residual.arcs_from(self, node: Size) -> [Arc] {
  @arcs[@starts[node]..@starts[node + 1]]
}

// Sends as much of a node's excess as fits along its arc at this position, and returns how much.
pub inline fn Residual.push(edit self, node: Size, position: Size) -> Int {
  Arc { target, twin, room, .. } = @arcs[position]
  amount = min(room, @excess[node])
  @arcs[position].room -= amount
  @arcs[twin].room += amount
  @excess[node] -= amount
  @excess[target] += amount
  amount
}

// Turns every arc into its twin and every excess into a deficit. Doing it twice changes nothing.
pub fn Residual.mirror(edit self) {
  for edit arc in @arcs {
    arc.room = arc.capacity - arc.room
    arc.rise = -arc.rise
  }

  for edit excess in @excess { excess = -excess }
}

// Lends `work` a network of just the arcs that pass `keep`, and then takes over its flow. An arc
// and its twin have to be kept or left out together.
pub fn Residual.with_only(edit self, keep: fn(Size, Arc) -> Bool, work: fn(edit Residual)) {
  var part = Residual { starts: [0], arcs: [], excess: replace(edit @excess, []) }
  var old_positions = List<u32>(), new_positions = List.filled(@arcs.size, u32(0))
  for node in 0..part.node_count() {
    for position in @starts[node]..@starts[node + 1] {
      if not keep(node, @arcs[position]) { continue }
      new_positions[position] = u32(part.arcs.size)
      old_positions.push(position)
      part.arcs.push(@arcs[position])
    }

    part.starts.push(u32(part.arcs.size))
  }

  for edit arc in part.arcs { arc.twin = new_positions[arc.twin] }
  work(edit part)
  for position, arc in part.arcs { @arcs[old_positions[position]].room = arc.room }
  @excess = take part.excess
}
