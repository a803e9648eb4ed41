// Moves excess to deficits until no more can get there, by the push-relabel method for maximum
// flows. The graph package's max_flow has 32-bit capacities, which is too few for our weights.

import ./residual { Residual }

// A node's label estimates how many arcs it is from a deficit. This one says that it has no path.
const cut_off: u32 = 0xffff_ffff

// What it costs to take a node from the queue, counted in arcs that could be scanned instead.
const visit_cost = 4

// Afterward, no node with an excess has a path to a deficit. What's left of an excess may have
// moved to another node.
pub fn route(edit network: Residual) {
  var labels = List.filled(network.node_count(), cut_off)
  loop {
    // A large excess that should spread over many small deficits tends to visit them one at a
    // time. In the mirror image they all come to it at once, so the rounds take turns.
    if not push_round(edit network, edit labels) { return }
    network.mirror()
    moved = push_round(edit network, edit labels)
    network.mirror()
    if not moved { return }
  }
}

// Gets some of the excess to a deficit, or returns false if none can get there.
fn push_round(edit network: Residual, edit labels: [u32]) -> Bool {
  nearest_first = relabel_all(network, edit labels)
  if not nearest_first.any(node => network.excess[node] > 0) { return false }

  // Starting far away lets the excesses along a long path merge, and cross it in one pass.
  for node in reverse nearest_first {
    if network.excess[node] > 0 {
      _ = push_downhill(edit network, labels, node, _ => {})
    }
  }

  find_detours(edit network, edit labels, nearest_first)
  true
}

// Makes every label exact, and returns the nodes that aren't cut off, in order of their labels.
fn relabel_all(network: Residual, edit labels: [u32]) -> List<u32> {
  var found = List<u32>()
  for node, excess in network.excess {
    labels[node] = if excess < 0 { 0 } else { cut_off }
    if excess < 0 { found.push(u32(node)) }
  }

  var done = 0
  while done < found.size {
    node = found[done]
    done += 1
    for arc in network.arcs_from(node) {
      if arc.twin_has_room() and labels[arc.target] == cut_off {
        labels[arc.target] = labels[node] + 1
        found.push(arc.target)
      }
    }
  }

  found
}

// Relabels each node whose excess is stuck, and pushes again. Excess that has no way out would go
// back and forth for a long time, so this stops after about as much work as `relabel_all` takes.
fn find_detours(edit network: Residual, edit labels: [u32], nearest_first: [u32]) {
  var queue = Deque<u32>()
  for node in reverse nearest_first {
    if network.excess[node] > 0 { queue.push_back(node) }
  }

  var budget = (network.arcs.size + network.node_count()) / 2
  while budget > 0 and queue.pop_front() is some(node) {
    budget -= visit_cost + network.arcs_from(node).size
    lowest = push_downhill(edit network, labels, node, target => queue.push_back(target))
    if network.excess[node] == 0 { continue }

    labels[node] = if lowest < network.node_count() { lowest + 1 } else { cut_off }
    if labels[node] != cut_off { queue.push_back(node) }
  }
}

// Pushes a node's excess to neighbors with lower labels, and reports each one that gains an excess
// by it. If some is left, the result is the lowest label that the node still has room to reach.
inline fn push_downhill(edit network: Residual, labels: [u32], node: u32, on_gain: fn(u32)) -> u32 {
  var lowest = cut_off
  for position in network.starts[node]..network.starts[node + 1] {
    if network.arcs[position].room == 0 { continue }
    target = network.arcs[position].target
    if labels[target] >= labels[node] {
      lowest = min(lowest, labels[target])
      continue
    }

    amount = network.push(node, position)
    if 0 < network.excess[target] <= amount { on_gain(target) }
    if network.excess[node] == 0 { break }
  }

  lowest
}
