// Guesses the levels, for the circulation solver to start from. This only affects the time.
//
// From flat levels, bounds that are far apart can take the primal-dual method about a phase for
// each of their values. So this finds the levels a digit at a time, from the highest. At that scale
// an edge's one level of climb rounds to nothing, and each stage leaves the next one little to
// move.

part of agony

// Each stage's unit of levels is this many times the next one's.
const radix = 8

type Unit = Int where 1 <= it <= max_floor

// Returns a height above its floor for each node, and one for the ground.
fn guess_heights(ranges: [Range], edges: [Edge], links: [Link]) -> List<Int> {
  proved require is_rankable(ranges, edges), is_model(ranges, edges, links)
  claim never panics
  claim terminates
  claim result.size == ranges.size + 1, every height in result { height >= 0 }

  // With no ceiling to pull against them, the floors leave nothing to find.
  top = find_highest_floor(ranges)
  if top < radix or links.size == edges.size {
    return nearest_heights(ranges, List.filled(ranges.size, top))
  }

  var unit: Unit = 1
  while unit <= top / radix { unit *= radix }

  var levels = List.filled(ranges.size, top / unit), flows = List.filled(links.size, 0)
  while unit >= radix {
    invariant levels.size == ranges.size, flows.size == links.size
    decreases unit

    coarse = ranges.map(range => Range { floor: range.floor / unit, ceiling: range.ceiling / unit })
    stage = coarse_links(coarse, links)
    proof coarse_is_solvable(ranges, edges, links, stage)
    var draft = Solution { flows, levels: nearest_heights(coarse, levels) }
    _ = primal_dual.improve(ranges.size + 1, stage, edit draft)

    // The ground may have risen too, and no node gains by passing the highest floor.
    for node, range in coarse {
      height = draft.levels[node] - draft.levels[ranges.size]
      levels[node] = (range.floor + height.clamp(0, top / unit - range.floor)) * radix
    }

    flows = take draft.flows
    unit /= radix
  }

  nearest_heights(ranges, levels)
}

// Moves each level into its range, and measures it from the floor.
fn nearest_heights(ranges: [Range], levels: [Int]) -> List<Int> {
  proved require levels.size == ranges.size, ranges.size <= 2 * max_edges
  claim never panics
  claim result.size == ranges.size + 1, every height in result { height >= 0 }

  var heights = List.filled(ranges.size + 1, 0)
  for node, range in ranges {
    heights[node] = levels[node].clamp(range.floor, range.ceiling) - range.floor
  }

  heights
}

// The same links for coarser ranges, in which an edge only has to stay level.
fn coarse_links(coarse: [Range], links: [Link]) -> List<Link> {
  ground = coarse.size
  links.map(link => {
    rise = if link.from == ground {
      0
    } else if link.to == ground {
      coarse[link.from].floor - coarse[link.from].ceiling
    } else {
      coarse[link.from].floor - coarse[link.to].floor
    }

    Link { ..link, rise }
  })
}

proof fn coarse_is_solvable(ranges: [Range], edges: [Edge], links: [Link], stage: [Link]) {
  require is_rankable(ranges, edges), is_model(ranges, edges, links), stage.size == links.size
  require every index, link in links {
    stage[index] == Link { ..link, rise: stage[index].rise }
      and stage[index].rise <= max(link.rise, 0)
  }

  claim duality.is_solvable(ranges.size + 1, stage)

  model_is_solvable(ranges, edges, links)
  prove every index, link in links {
    duality.link_cost(stage[index], []) <= duality.link_cost(link, [])
  }
}
