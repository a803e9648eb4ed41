// Finds the strong components by Kosaraju's algorithm. The graph package has a search for them too,
// but it makes no claim about their order, and can't be proved not to panic.

import graph
import ./duality { Link, max_size }

// It's proved that no link leads to an earlier component, which is all that the answer depends on.
// That they're as small as they can be only matters for speed, and is tested.
pub type Components {
  // Each node's component.
  pub readonly labels: List<u32>,
  // The members of component c are `order[starts[c]..starts[c + 1]]`.
  order: List<u32>,
  starts: List<Size>,
}
  claim are_groups(@labels, @order, @starts)
  claim @starts.first() == 0, every label in @labels { label < @spec_count() }

pub inline fn Components.count(self) -> Size { @starts.size - 1 }

// A `proved require` can't call `count` (DEVELOPING.md, "Editing a proof").
pub spec fn Components.spec_count(self) -> Int { @starts.size - 1 }

pub inline fn Components.members(self, component: Size) -> [u32] {
  proved require component < @spec_count()
  claim never panics
  claim every node in result { node < @labels.size and @labels[node] == component }
  claim every node, label in @labels {
    label != component or any member in result { member == node }
  }

  @order[@starts[component]..@starts[component + 1]]
}

// The same components in the opposite order, which suits the links if they're turned around.
pub fn Components.reversed(self) -> Components {
  proved require @spec_count() <= max_size
  claim never panics
  claim result.labels.size == @labels.size
  claim every node, label in @labels { result.labels[node] == @count() - 1 - label }

  Components {
    labels: @labels.map(label => u32(@count() - 1 - label)),
    order: @order.reversed(),
    starts: List.filled_by(@starts.size, at => Size(@order.size - @starts[@count() - at])),
  }
}

const unlabeled: u32 = 0xffff_ffff

pub fn of_links(node_count: Size, links: [Link]) -> Components {
  proved require node_count <= max_size, links.size <= max_size, duality.joins(links, node_count)
  claim never panics
  claim terminates
  claim result.labels.size == node_count, result.count() <= node_count
  claim every link in links { result.labels[link.from] <= result.labels[link.to] }

  ends = links.map(link => (Int(link.from), Int(link.to)))
  roots = postorder(graph.Network.from_edges(node_count, ends) else never)
  backward = graph.Network.from_edges(node_count, ends.map(((from, to)) => (to, from))) else never
  prove every link in links {
    any next in backward.successors(link.to) { next == link.from }
  }

  var labels = List.filled(node_count, unlabeled), order = List<u32>(), starts: List<Size> = [0]
  for at, root in reverse roots {
    // Each root adds at most one component.
    invariant labels.size == node_count, starts.size + at <= roots.size + 1

    // The components so far are whole groups of `order`.
    invariant starts.first() == 0, are_groups(labels, order, starts), is_counted(labels, order)
    invariant every label in labels { label == unlabeled or label < starts.size - 1 }
    invariant every done in at..roots.size { labels[roots[done]] != unlabeled }

    // Whatever leads to a labeled node has a label too, since `unlabeled` is above every label.
    invariant every link in links { labels[link.from] <= labels[link.to] }

    if labels[root] != unlabeled { continue }
    spread(backward, root, u32(starts.size - 1), edit labels, edit order)
    starts.push(order.size)
  }

  Components { labels, order, starts }
}

// Gives a label to the root and to each unlabeled node that it leads to, and adds them to `order`.
inline fn spread(
  network: graph.Network,
  root: u32,
  label: u32,
  edit labels: [u32],
  edit order: List<u32>,
) {
  proved require labels.size == network.graph.node_count, is_counted(labels, order)
  proved require label != unlabeled, labels.get(root) == unlabeled
  claim never panics
  claim terminates
  claim labels[root] == label, is_counted(labels, order)
  claim is_extended(old labels, old order, labels, order, label)
  claim every at in old order.size..order.size { leads_to_labeled(network, labels, order[at]) }

  var done = order.size
  labels[root] = label
  order.push(root)
  while done < order.size {
    invariant old order.size <= done <= order.size, labels[root] == label, is_counted(labels, order)
    decreases labels.size - done

    spec before = order
    successors = network.successors(order[done])
    for index, next in successors {
      invariant before.is_prefix_of(order), labels[root] == label, is_counted(labels, order)

      // Only the nodes that were added to `order` have been given a label.
      invariant is_extended(old labels, old order, labels, order, label)
      invariant every earlier in 0..index { labels[successors[earlier]] != unlabeled }

      if labels[next] != unlabeled { continue }
      labels[next] = label
      order.push(next)
    }

    done += 1
  }
}

// A node on the path of a depth-first search, and how many of its successors it has yet to try.
data Step { node: u32, untried: Size }

// Returns all the nodes, in the order that a depth-first search leaves them.
fn postorder(network: graph.Network) -> List<u32> {
  claim never panics
  claim terminates
  claim result.size <= network.graph.node_count,
    every node in result { node < network.graph.node_count }
  claim every node in 0..network.graph.node_count {
    any listed in result { listed == node }
  }

  var is_seen = List.filled(network.graph.node_count, false)
  var order = List<u32>()
  var path = List<Step>()
  for root in 0..is_seen.size {
    invariant is_searching(network, is_seen, order, path), path.is_empty()
    invariant every done in 0..root { is_seen[done] }

    enter(network, u32(root), edit is_seen, edit path)
    while path.pop() is some(Step { node, untried }) {
      invariant is_searching(network, is_seen, order, path)
      decreases (is_seen.count(seen => not seen), path.sum(step => step.untried + 1))

      if untried == 0 {
        order.push(node)
      } else {
        path.push(Step { node, untried: untried - 1 })
        enter(network, network.successors(node)[untried - 1], edit is_seen, edit path)
      }
    }
  }

  order
}

inline fn enter(network: graph.Network, node: u32, edit is_seen: [Bool], edit path: List<Step>) {
  if is_seen[node] { return }
  is_seen[node] = true
  path.push(Step { node, untried: network.successors(node).size })
}

// Each node that's been seen is either in `order` or on the path.
spec fn is_searching(network: graph.Network, is_seen: [Bool], order: [u32], path: [Step]) -> Bool {
  is_seen.size == network.graph.node_count
    and order.size + path.size + is_seen.count(seen => not seen) == is_seen.size
    and (every node in order { node < is_seen.size })
    and (every step in path {
      step.node < is_seen.size and step.untried <= network.successors(step.node).size
    })
    and every node, seen in is_seen {
      not seen or (any listed in order { listed == node }) or any step in path { step.node == node }
    }
}

// Each range of `order` has just the nodes with that label.
spec fn are_groups(labels: [u32], order: [u32], starts: [Size]) -> Bool {
  starts.last() == order.size
    and (every start in starts { start <= order.size })
    and every next in 1..starts.size {
      is_group(labels, order, next - 1, starts[next - 1], starts[next])
    }
}

spec fn is_group(labels: [u32], order: [u32], component: Int, start: Int, end: Int) -> Bool {
  0 <= start <= end <= order.size
    and (every at in start..end { order[at] < labels.size and labels[order[at]] == component })
    and every node, label in labels {
      label != component or any at in start..end { order[at] == node }
    }
}

spec fn is_counted(labels: [u32], order: [u32]) -> Bool {
  order.size + labels.count(label => label == unlabeled) == labels.size
}

// The nodes that were added to `order` are just those that went from having no label to this one.
spec fn is_extended(
  old_labels: [u32],
  old_order: [u32],
  labels: [u32],
  order: [u32],
  label: u32,
) -> Bool {
  labels.size == old_labels.size
    and old_order.is_prefix_of(order)
    and (every at in old_order.size..order.size { labels.get(order[at]) == label })
    and every node, was in old_labels {
      labels[node] == was
        or (was == unlabeled and any at in old_order.size..order.size { order[at] == node })
    }
}

spec fn leads_to_labeled(network: graph.Network, labels: [u32], node: u32) -> Bool {
  node < network.graph.node_count
    and every next in network.successors(node) { labels.get(next) != unlabeled }
}
