// What holds while the nodes are being lifted.

part of lowest

pub spec fn is_guided(links: [Link], flows: [Int], labels: [u32], guide: [Int]) -> Bool {
  labels.size == guide.size
    and guide.size <= max_size
    and 2 * links.size <= max_size
    and (every level in guide { level >= 0 })
    and duality.joins(links, guide.size)
    and (every link in links { labels[link.from] <= labels[link.to] })
    and guides(links, flows, labels, guide)
}

spec fn lists_both_ends(network: graph.Network, node_count: Int, links: [Link]) -> Bool {
  network.graph.node_count == node_count
    and network.edge_count == links.size
    and every index, link in links {
      network.has_numbered_edge(link.from, link.to, index)
        and network.has_numbered_edge(link.to, link.from, index)
    }
}

spec fn Demands.is_valid(self) -> Bool {
  is_guided(@links, @flows, @labels, @guide) and lists_both_ends(@both_ways, @guide.size, @links)
}

// This link's other end is high enough for `node`.
spec fn Demands.is_met(self, index: Int, node: Int, levels: [Int]) -> Bool {
  link = @links.get(index) else return true
  flow = @flows.get(index) else return true
  (link.from != node or flow == link.capacity or climb(link, levels) >= link.rise)
    and (link.to != node or flow == 0 or climb(link, levels) <= link.rise)
}

spec fn Lifting.unsettled_count(self) -> Int { @is_settled.count(is_settled => not is_settled) }

spec fn Lifting.drop(self, demands: Demands, node: Int) -> Int {
  (demands.guide.get(node) else 0) - (@levels.get(node) else 0)
}

// No node is higher than it has to be. Each settled node adds at most one rise, so none overflows.
spec fn Lifting.is_low(self, demands: Demands) -> Bool {
  @levels.size == demands.guide.size
    and @is_settled.size == @levels.size
    and (every level in @levels { 0 <= level <= max_size * (@levels.size - @unsettled_count()) })
    and is_lowest(demands.links, demands.flows, @levels)
}

// The settled nodes' demands are met too.
spec fn Lifting.is_sound(self, demands: Demands) -> Bool {
  @is_low(demands) and every index, link in demands.links {
    (@is_settled.get(link.from) != true or demands.is_met(index, link.from, @levels))
      and (@is_settled.get(link.to) != true or demands.is_met(index, link.to, @levels))
  }
}

spec fn Lifting.has_settled_before(self, demands: Demands, component: Int) -> Bool {
  @waiting.visits().is_empty()
    and every node, label in demands.labels { @is_settled.get(node) == (label < component) }
}

// Earlier components are settled, and later ones aren't. In this one, the settled nodes drop no
// more than `floor`, and the others no less.
spec fn Lifting.is_split(self, demands: Demands, component: Int, floor: Int) -> Bool {
  every node, label in demands.labels {
    if @is_settled.get(node) == true {
      label < component or (label == component and @drop(demands, node) <= floor)
    } else {
      label > component or (label == component and @drop(demands, node) >= floor)
    }
  }
}

spec fn Lifting.waits_only_for(self, demands: Demands, component: Int) -> Bool {
  every visit in @waiting.visits() {
    visit.node < demands.labels.size
      and demands.labels[visit.node] == component
      and visit.distance >= @drop(demands, visit.node)
  }
}

// Each of the component's unsettled nodes is waiting at its drop, apart from `taken`.
spec fn Lifting.is_queued(self, demands: Demands, component: Int, taken: Int) -> Bool {
  @waits_only_for(demands, component) and every node, label in demands.labels {
    label != component
      or node == taken
      or @is_settled.get(node) == true
      or @waiting.has(node, @drop(demands, node))
  }
}

proof fn lifting_stays_lowest(
  links: [Link],
  flows: [Int],
  levels: [Int],
  index: Int,
  node: Size,
  lifted: Size,
  rise: Int,
) {
  require duality.joins(links, levels.size), is_lowest(links, flows, levels)
  require 0 <= index < links.size, flows.size == links.size
  require demand(links[index], flows[index], node) is some((end, amount))
    and end == lifted
    and amount == rise
  claim is_lowest(links, flows, levels.with_item_at(lifted, levels[node] + rise))
}

pub proof fn is_no_higher(links: [Link], flows: [Int], levels: [Int], other: [Int], node: Int) {
  require is_lowest(links, flows, levels), agrees(links, flows, other)
  require other.size == levels.size, 0 <= node < levels.size <= max_size
  require every level in other { 0 <= level <= Int.max_value() }
  claim levels[node] <= other[node]
}
