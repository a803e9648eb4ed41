// Moves excess to deficits until no more can get there, by the push-relabel method for maximum
// flows. The graph package's max_flow has 32-bit capacities, which is too few for our weights.

part proofs/routing

import ./layout
import ./residual { Residual, surplus }

// A node's label estimates how many arcs it is from a deficit. This one says that it has no path.
const cut_off: u32 = 0xffff_ffff

// What it costs to take a node from the queue, counted in arcs that could be scanned instead.
const visit_cost = 4

// How long a round may look for detours, counted in halves of the work that `relabel_all` takes.
const max_effort = 16

type Effort = Int where 1 <= it <= max_effort

// Afterward, no node with an excess has a path to a deficit. What's left of an excess may have
// moved to another node.
pub fn route(edit network: Residual) {
  claim never panics
  claim terminates
  claim is_no_worse(old network, network)
  claim surplus(network.excess) < surplus(old network.excess) or (old network).is_stuck()

  var labels = List.filled(network.node_count(), cut_off), effort: Effort = 1
  loop {
    invariant surplus(network.excess) < surplus(old network.excess)
      or identical(network, old network)
    decreases surplus(network.excess)

    proof layout.mirrored_twice(network.layout)

    // A large excess that should spread over many small deficits tends to visit them one at a
    // time. In the mirror image they all come to it at once, so the rounds take turns.
    if not push_round(edit network, edit labels, effort) { return }
    network.mirror()
    moved = push_round(edit network, edit labels, effort)
    network.mirror()
    if not moved { return }

    // Where most of the network is nearly full, exact labels only show the way for a few units.
    effort = min(effort + 1, max_effort)
  }
}

// Gets some of the excess to a deficit, or returns false if none can get there.
fn push_round(edit network: Residual, edit labels: [u32], effort: Effort) -> Bool {
  proved require labels.size == network.excess.size
  claim never panics
  claim terminates
  claim is_no_worse(old network, network)
  claim if result {
    surplus(network.excess) < surplus(old network.excess)
  } else {
    (old network).is_stuck()
  }

  nearest_first = relabel_all(network, edit labels)
  if not nearest_first.any(node => network.excess[node] > 0) {
    proof residual.cut_shows_stuck(network, reached(labels))
    return false
  }

  sweep(edit network, labels, nearest_first)
  find_detours(edit network, edit labels, nearest_first, effort)
  true
}

// Makes every label exact, and returns the nodes that aren't cut off, in order of their labels.
fn relabel_all(network: Residual, edit labels: [u32]) -> List<u32> {
  proved require labels.size == network.excess.size
  claim never panics
  claim terminates
  claim lists_by_label(result, labels), all_lead_down(network, labels, result)
  claim every node, excess in network.excess { excess >= 0 or labels[node] != cut_off }
  claim every position in 0..network.arcs.size { not network.leaks(reached(labels), position) }

  var found = label_deficits(network.excess, edit labels), done = 0
  spec var is_scanned = labels.map(_ => false)
  while done < found.size {
    invariant 0 <= done <= found.size, is_searching(network, labels, found)
    invariant done == found.size
      or every other in found { labels[other] <= labels[found[done]] + 1 }
    invariant is_scanned.size == labels.size, every at in 0..done { is_scanned[found[at]] }

    // Each node that has room to send flow to a scanned one has a label.
    invariant every position in 0..network.arcs.size {
      if is_scanned.get(network.layout.source(position)) == true {
        is_followed(network, labels, position)
      }
    }

    decreases labels.size - done

    node = found[done]
    for position in network.starts[node]..network.starts[node + 1] {
      invariant done < found.size, found[done] == node, is_searching(network, labels, found)
      invariant every other in found { labels[other] <= labels[node] + 1 }
      invariant every earlier in network.starts[node]..position {
        is_followed(network, labels, earlier)
      }

      proof residual.arc_leaves(network, node, position)
      proof residual.arc_is_sound(network, position)
      arc = network.arcs[position]
      if arc.twin_has_room() and labels[arc.target] == cut_off {
        proof labeling_keeps_searching(network, labels, found, node, position)
        labels[arc.target] = labels[node] + 1
        found.push(arc.target)
      }
    }

    proof residual.arcs_are_sound(network)
    spec is_scanned = is_scanned.with_item_at(node, true)
    done += 1
  }

  found
}

// Cuts off every node but the deficits, and returns those.
fn label_deficits(excesses: [Int], edit labels: [u32]) -> List<u32> {
  proved require labels.size == excesses.size, labels.size < cut_off
  claim never panics
  claim every node, excess in excesses {
    labels[node] == if excess < 0 { 0 } else { cut_off }
  }

  claim lists_by_label(result, labels),
    result.size + labels.count(label => label == cut_off) == labels.size

  var found = List<u32>()
  for node, excess in excesses {
    labels[node] = if excess < 0 { 0 } else { cut_off }
    if excess < 0 { found.push(u32(node)) }
  }

  found
}

// Pushes each node's excess once. Starting far away lets the excesses along a long path merge, and
// cross it in one pass.
fn sweep(edit network: Residual, labels: [u32], nearest_first: [u32]) {
  proved require labels.size == network.excess.size, lists_by_label(nearest_first, labels)
  proved require can_deliver(network, labels, nearest_first)
  claim never panics
  claim is_no_worse(old network, network), surplus(network.excess) < surplus(old network.excess)

  var gainers = Deque<u32>()
  for at, node in reverse nearest_first {
    // Until some excess has reached a deficit, there's some on a node that's still to come.
    invariant is_no_worse(old network, network)
    invariant surplus(network.excess) < surplus(old network.excess)
      or can_deliver(network, labels, nearest_first[..at])

    if network.excess[node] > 0 {
      _ = push_downhill(edit network, labels, node, edit gainers)
      gainers.clear()
    }
  }
}

// Relabels each node whose excess is stuck, and pushes again. Excess that has no way out would go
// back and forth for a long time, so this stops once the effort is spent.
fn find_detours(edit network: Residual, edit labels: [u32], nearest_first: [u32], effort: Effort) {
  proved require labels.size == network.excess.size,
    every node in nearest_first { node < labels.size }
  claim never panics
  claim terminates
  claim is_no_worse(old network, network)

  var queue = Deque<u32>()
  for node in reverse nearest_first {
    if network.excess[node] > 0 { queue.push_back(node) }
  }

  var budget = (network.arcs.size + network.node_count()) / 2 * effort
  while budget > 0 and queue.pop_front() is some(node) {
    invariant is_no_worse(old network, network), have_no_deficit(queue.items(), network.excess)

    budget -= visit_cost + network.arcs_from(node).size
    lowest = push_downhill(edit network, labels, node, edit queue)
    if network.excess[node] == 0 { continue }

    labels[node] = if lowest < network.node_count() { lowest + 1 } else { cut_off }
    if labels[node] != cut_off { queue.push_back(node) }
  }
}

// Pushes a node's excess to neighbors with lower labels, and queues each one that gains an excess
// by it. If some is left, the result is the lowest label that the node still has room to reach.
inline fn push_downhill(
  edit network: Residual,
  labels: [u32],
  node: u32,
  edit gainers: Deque<u32>,
) -> u32 {
  proved require labels.size == network.excess.size,
    node < labels.size and network.excess[node] >= 0
  proved require have_no_deficit(gainers.items(), network.excess)
  claim never panics
  claim is_no_worse(old network, network), network.excess[node] >= 0
  claim have_no_deficit(gainers.items(), network.excess)
  claim surplus(network.excess) < surplus(old network.excess)
    or only_drains(old network, network, node)
  claim if (old network.excess)[node] > 0 and has_way_down(old network, labels, node) {
    surplus(network.excess) < surplus(old network.excess)
      or has_excess_below(network.excess, labels, labels[node])
  }

  // Odd labels try their arcs from last to first. If all went the same way, the flow through a grid
  // would pile up along one side.
  (start, end) = (Int(network.starts[node]), Int(network.starts[node + 1]))
  is_reversed = labels[node] % 2 == 1
  var lowest = cut_off
  for turn in start..end {
    invariant (old network.excess)[node] == 0
      or surplus(network.excess) < surplus(old network.excess)
      or has_excess_below(network.excess, labels, labels[node])
      or (identical(network, old network) and every other in start..end {
        (if is_reversed { start + end - 1 - other } else { other }) >= turn
          or not goes_down(network, labels, node, other)
      })

    position = if is_reversed { start + end - 1 - turn } else { turn }
    proof residual.arc_leaves(network, node, position)
    if network.arcs[position].room == 0 { continue }
    target = network.arcs[position].target
    if labels[target] >= labels[node] {
      lowest = min(lowest, labels[target])
      continue
    }

    amount = network.push(node, position)
    if 0 < network.excess[target] <= amount { gainers.push_back(target) }
    if network.excess[node] == 0 { break }
  }

  lowest
}
