// Finds the circulation that gains the most, together with levels that show it does.
//
// An arc's slack is how much more it climbs than its rise, and no arc with room ever has negative
// slack. Each phase raises nodes until every excess has a path of arcs with no slack to a deficit,
// and then routes what it can along those. Once no excess is left, the flow is a circulation.

import ./duality { Link }
import ./residual { Residual }
import ./routing

// A flow for each link and a level for each node. Every node sends on all that it receives. A link
// that climbs less than its rise is full, and one that climbs more is empty.
pub data Solution { flows: List<Int>, levels: List<Int> }

// The capacities of the links with a positive rise have to add up to an Int.
pub fn solve(node_count: Size, links: [Link]) -> Solution {
  (start, backward_arcs) = residual.of_links(node_count, links)
  var network = start, levels = List.filled(node_count, 0)
  while network.excess.any(excess => excess > 0) {
    // A phase only leads an excess to its nearest deficit, so one large excess could need a phase
    // for each of many small deficits. In the mirror image, they all come to it at once.
    for _ in 0..2 {
      raise_levels(network, edit levels)
      (part, old_positions) = network.tight_part(levels)
      var tight = part
      routing.route(edit tight)
      network.absorb(tight, old_positions)

      network.mirror()
      for edit level in levels { level = -level }
    }
  }

  Solution { flows: backward_arcs.map(position => network.arcs[position].room), levels }
}

data Visit { distance: Int, node: Size }

fn is_nearer(a: Visit, b: Visit) -> Bool { a.distance < b.distance }

// Raises each node by the least total slack of a path from it to a deficit. This is Dijkstra's
// algorithm, run backward from all the deficits until it has found every excess.
fn raise_levels(network: Residual, edit levels: [Int]) {
  var distances = network.excess.map(excess => if excess < 0 { 0 } else { Int.max_value() })
  var unfound = network.excess.count(excess => excess > 0), radius = 0

  // Most nodes are as far away as the one that led to them, and those skip the heap.
  var at_radius = List<Size>(), beyond = Heap<Visit>()
  for node, excess in network.excess {
    if excess < 0 { at_radius.push(node) }
  }

  while unfound > 0 {
    node = at_radius.pop() else {
      visit = beyond.pop(is_nearer) else panic("an excess can always go back the way it came")
      if visit.distance > distances[visit.node] { continue }
      radius = visit.distance
      visit.node
    }

    if network.excess[node] > 0 { unfound -= 1 }
    for arc in network.arcs_from(node) {
      if not arc.twin_has_room() { continue }
      slack = levels[node] - levels[arc.target] + arc.rise
      distance = radius + slack
      if distance >= distances[arc.target] { continue }

      distances[arc.target] = distance
      if slack == 0 {
        at_radius.push(arc.target)
      } else {
        beyond.push(Visit { distance, node: arc.target }, is_nearer)
      }
    }
  }

  for node, distance in distances { levels[node] += min(distance, radius) }
}
