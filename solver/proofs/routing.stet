// Why routing ends: each round gets some excess to a deficit, and nothing adds to the excess.

part of routing

// The network has the same links as before, and no more excess.
pub spec fn is_no_worse(before: Residual, after: Residual) -> Bool {
  after.layout == before.layout
    and after.excess.size == before.excess.size
    and surplus(after.excess) <= surplus(before.excess)
}

spec fn reached(labels: [u32]) -> [Bool] { labels.map(label => label != cut_off) }

// The list has just the nodes that aren't cut off, once each and in order of their labels.
spec fn lists_by_label(nodes: [u32], labels: [u32]) -> Bool {
  (every node in nodes { node < labels.size and labels[node] != cut_off })
    and (every node, label in labels {
      label == cut_off or any other in nodes { other == node }
    })
    and every later in 0..nodes.size {
      every earlier in 0..later {
        nodes[earlier] != nodes[later] and labels[nodes[earlier]] <= labels[nodes[later]]
      }
    }
}

spec fn goes_down(network: Residual, labels: [u32], node: Int, position: Int) -> Bool {
  arc = network.arcs.get(position) else return false
  arc.room > 0 and (labels.get(arc.target) else cut_off) < (labels.get(node) else 0)
}

spec fn has_way_down(network: Residual, labels: [u32], node: Int) -> Bool {
  any position in 0..network.arcs.size {
    residual.leaves(network.starts, node, position) and goes_down(network, labels, node, position)
  }
}

// Each node has a deficit, or room to send flow to a lower label.
spec fn all_lead_down(network: Residual, labels: [u32], nodes: [u32]) -> Bool {
  every node in nodes {
    (network.excess.get(node) else 0) < 0 or has_way_down(network, labels, node)
  }
}

// What holds throughout the search in `relabel_all`.
spec fn is_searching(network: Residual, labels: [u32], found: [u32]) -> Bool {
  labels.size == network.excess.size
    and lists_by_label(found, labels)
    and all_lead_down(network, labels, found)
    and found.size + labels.count(label => label == cut_off) == labels.size
    and (every node in found { labels[node] < found.size })
    and every node, excess in network.excess { excess >= 0 or labels[node] != cut_off }
}

spec fn is_followed(network: Residual, labels: [u32], position: Int) -> Bool {
  arc = network.arcs.get(position) else return true
  not arc.spec_twin_has_room() or labels.get(arc.target) != cut_off
}

proof fn labeling_keeps_searching(
  network: Residual,
  labels: [u32],
  found: [u32],
  node: u32,
  position: Int,
) {
  require is_searching(network, labels, found), residual.leaves(network.starts, node, position)
  require labels[node] < found.size, every other in found { labels[other] <= labels[node] + 1 }
  require not is_followed(network, labels, position)

  spec target = network.arcs[position].target

  claim is_searching(network, labels.with_item_at(target, u32(labels[node] + 1)), found + [target])

  residual.arc_leaves(network, node, position)
}

spec fn can_deliver(network: Residual, labels: [u32], nodes: [u32]) -> Bool {
  all_lead_down(network, labels, nodes)
    and any node in nodes { (network.excess.get(node) else 0) > 0 }
}

// Only this node has lost any excess or room, and every deficit is still there.
spec fn only_drains(before: Residual, after: Residual, node: Int) -> Bool {
  after.starts == before.starts
    and after.arcs.size == before.arcs.size
    and after.excess.size == before.excess.size
    and (every other, excess in before.excess { excess >= 0 or after.excess[other] < 0 })
    and (every other, excess in before.excess { other == node or after.excess[other] >= excess })
    and every position, arc in before.arcs {
      after.arcs[position].target == arc.target
        and (after.arcs[position].room >= arc.room
          or residual.leaves(before.starts, node, position))
    }
}

spec fn has_excess_below(excess: [Int], labels: [u32], limit: Int) -> Bool {
  any node, label in labels { label < limit and (excess.get(node) else 0) > 0 }
}

spec fn have_no_deficit(nodes: [u32], excess: [Int]) -> Bool {
  every node in nodes { node < excess.size and excess[node] >= 0 }
}
