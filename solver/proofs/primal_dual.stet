// Why the phases end, with no overflow. Raising the levels by some amount saves at least that much
// cost, so no level passes the cost at the start. And a phase that raises nothing has found a path
// of tight arcs, so it delivers some excess.

part of primal_dual

spec fn is_feasible(network: Residual, levels: [Int]) -> Bool {
  network.layout.is_whole()
    and levels.size == network.excess.size
    and (every level in levels { level >= 0 })
    and duality.joins(network.layout.links, levels.size)
    and agrees(network.layout.links, network.flows, levels)
}

spec fn is_between_phases(network: Residual, levels: [Int], height: Int) -> Bool {
  is_feasible(network, levels)
    and height >= 0
    and (every level in levels { level <= height })
    and height + cost(network.layout.links, levels) < max_int
}

// This may call `levels.max()`, since it's only given the code's own lists, and no `proved require`
// uses it (DEVELOPING.md, "Editing a proof").
spec fn is_safe_start(links: [Link], flows: [Int], levels: [Int]) -> Bool {
  flows.sum() < max_int and (levels.max() else 0) + cost(links, levels) < max_int
}

proof fn flat_start_is_safe(links: [Link], flows: [Int], levels: [Int]) {
  require duality.is_solvable(levels.size, links), every level in levels { level == 0 }
  require flows == links.map(link => if link.rise > 0 { link.capacity } else { 0 })
  claim agrees(links, flows, levels), is_safe_start(links, flows, levels)

  prove flows.sum() <= links.sum(link => duality.link_cost(link, []))
}

spec fn work_left(network: Residual, levels: [Int]) -> Int {
  surplus(network.excess) + cost(network.layout.links, levels)
}

spec fn raised(levels: [Int], distances: [Int], radius: Int) -> [Int] {
  range_list(0, levels.size)
    .map(node => (levels.get(node) else 0) + min(distances.get(node) else 0, radius))
}

// The twin of the arc at this position isn't a shortcut.
spec fn is_relaxed(network: Residual, levels: [Int], distances: [Int], position: Int) -> Bool {
  arc = network.arcs.get(position) else return true
  source = network.layout.source(position)
  slack = (levels.get(source) else 0) - (levels.get(arc.target) else 0) + arc.rise
  not arc.spec_twin_has_room()
    or (distances.get(arc.target) else 0) <= (distances.get(source) else 0) + slack
}

spec fn start_at_deficits(excesses: [Int], distances: [Int]) -> Bool {
  distances.size == excesses.size and every node, distance in distances {
    distance >= 0 and (excesses[node] >= 0 or distance == 0)
  }
}

// There's no shortcut to a node that's nearer than the radius.
spec fn is_measured(network: Residual, levels: [Int], distances: [Int], radius: Int) -> Bool {
  radius >= 0
    and start_at_deficits(network.excess, distances)
    and every position in 0..network.arcs.size {
      (distances.get(network.layout.source(position)) else 0) >= radius
        or is_relaxed(network, levels, distances, position)
    }
}

spec fn reaches_an_excess(excesses: [Int], distances: [Int], radius: Int) -> Bool {
  radius == 0
    or any node, excess in excesses { excess > 0 and (distances.get(node) else 0) >= radius }
}

spec fn Search.is_split(self) -> Bool {
  @radius >= 0 and @is_settled.size == @distances.size and every node, distance in @distances {
    if @is_settled[node] { distance <= @radius } else { distance >= @radius }
  }
}

spec fn Search.is_ordered(self, excesses: [Int]) -> Bool {
  @is_split() and start_at_deficits(excesses, @distances)
}

// Each node that's reached and not settled is in a queue at its distance, apart from `taken`.
spec fn Search.is_queued(self, taken: Int) -> Bool {
  (every node in @at_radius { @distances.get(node) == @radius })
    and (every visit in @beyond.visits() {
      visit.node < @distances.size and visit.distance >= @distances[visit.node]
    })
    and every node, distance in @distances {
      node == taken
        or distance == unreached
        or @is_settled.get(node) == true
        or (any queued in @at_radius { queued == node })
        or @beyond.has(node, distance)
    }
}

spec fn Search.is_exhausted(self) -> Bool {
  every node, distance in @distances { distance == unreached or @is_settled.get(node) == true }
}

// The arcs of the settled nodes are relaxed, apart from those of `current` from `next` on.
spec fn Search.has_relaxed(
  self,
  network: Residual,
  levels: [Int],
  current: Int,
  next: Int,
) -> Bool {
  every position in 0..network.arcs.size {
    source = network.layout.source(position)
    if @is_settled.get(source) == true and (source != current or position < next) {
      is_relaxed(network, levels, @distances, position)
    }
  }
}

// The nodes at distance 0 have a path of tight arcs to a deficit, so no cut leaves them out.
spec fn Search.is_inside_every_cut(self, network: Residual, levels: [Int]) -> Bool {
  every cut: List<Bool> {
    if network.is_cut_on(levels, cut) {
      every node, distance in @distances { distance != 0 or cut.get(node) == true }
    }
  }
}

proof fn settled_is_measured(search: Search, network: Residual, levels: [Int], radius: Int) {
  require search.is_ordered(network.excess), search.has_relaxed(network, levels, -1, 0), radius >= 0
  require every node, distance in search.distances { search.is_settled[node] or distance >= radius }
  claim is_measured(network, levels, search.distances, radius)
}

proof fn raising_is_safe(network: Residual, levels: [Int], distances: [Int], radius: Int) {
  require is_feasible(network, levels), is_measured(network, levels, distances, radius)
  require reaches_an_excess(network.excess, distances, radius)

  spec links = network.layout.links
  spec higher = raised(levels, distances, radius)

  claim agrees(links, network.flows, higher), cost(links, higher) + radius <= cost(links, levels)

  // No node rises so far that one of its arcs with room gets negative slack.
  prove every position in 0..network.arcs.size { network.allows(higher, position) }

  residual.allowed_levels_agree(network, higher)
  prove every node, excess in network.excess {
    if excess > 0 and distances[node] >= radius {
      cost(links, higher) + radius <= cost(links, levels)
    }
  } by {
    duality.raising_saves(links, network.flows, levels, higher, node)
  }
}

proof fn exhaustion_is_impossible(search: Search, network: Residual, levels: [Int]) {
  require is_feasible(network, levels), cost(network.layout.links, levels) < unreached
  require search.is_ordered(network.excess), search.has_relaxed(network, levels, -1, 0)
  require any node, excess in network.excess { excess > 0 and not search.is_settled[node] }
  claim not search.is_exhausted()

  if search.is_exhausted() {
    raising_is_safe(network, levels, search.distances, unreached)
  }
}

proof fn found_excess_is_not_stuck(search: Search, network: Residual, levels: [Int]) {
  require search.is_inside_every_cut(network, levels)
  require any node, excess in network.excess { excess > 0 and search.distances.get(node) == 0 }
  claim not network.is_stuck_on(levels)
}
