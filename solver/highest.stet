// Finds the highest levels that agree with a circulation. If each node is measured down from its
// cap, and each link is turned around, those are the lowest ones.

import ./components { Components }
import ./duality { Link, agrees, max_size }
import ./lowest

// Caps and rises up to this much still give a `Rise` when they're turned around.
pub const max_cap = max_size / 2

// `guide` is any levels within the caps that agree with the flows.
pub fn agreeing_levels(
  links: [Link],
  flows: [Int],
  components: Components,
  guide: [Int],
  caps: [Int],
) -> List<Int> {
  proved require lowest.is_guided(links, flows, components.labels, guide),
    components.spec_count() <= max_size
  proved require caps.size == guide.size,
    every node, cap in caps { 0 <= guide[node] <= cap <= max_cap }
  proved require agrees(links, flows, guide),
    every link in links { -max_cap <= link.rise <= max_cap }
  claim never panics
  claim terminates
  claim result.size == guide.size,
    every node, level in result { guide[node] <= level <= caps[node] }
  claim agrees(links, flows, result), is_highest(links, flows, caps, result)

  turned = links.map(link => Link {
    ..link,
    from: link.to,
    to: link.from,
    rise: link.rise + caps[link.from] - caps[link.to],
  })

  guide_depths = flip(guide, caps)
  depths = lowest.agreeing_levels(turned, flows, components.reversed(), guide_depths)

  levels = flip(depths, caps)
  prove every other: List<Int> {
    if is_within(other, caps) and agrees(links, flows, other) {
      every node, level in levels { other[node] <= level }
    }
  } by {
    other_depths =
      range_list(0, caps.size).map(node => (caps.get(node) else 0) - (other.get(node) else 0))
    prove every node, level in levels { other[node] <= level } by {
      lowest.is_no_higher(turned, flows, depths, other_depths, node)
    }
  }

  levels
}

// Turns levels into depths below the caps, or back.
fn flip(levels: [Int], caps: [Int]) -> List<Int> {
  List.filled_by(caps.size, node => caps[node] - levels[node])
}

pub spec fn is_within(levels: [Int], caps: [Int]) -> Bool {
  levels.size == caps.size and every node, cap in caps { 0 <= levels[node] <= cap }
}

// No levels from 0 to the caps that agree with the flows have any node higher.
pub spec fn is_highest(links: [Link], flows: [Int], caps: [Int], levels: [Int]) -> Bool {
  levels.size == caps.size and every other: List<Int> {
    if is_within(other, caps) and agrees(links, flows, other) {
      every node, level in levels { other[node] <= level }
    }
  }
}

pub proof fn is_no_lower(
  links: [Link],
  flows: [Int],
  caps: [Int],
  levels: [Int],
  other: [Int],
  node: Int,
) {
  require is_highest(links, flows, caps, levels), agrees(links, flows, other)
  require other.size == levels.size == caps.size, 0 <= node < levels.size <= max_size
  require every at, cap in caps { 0 <= other[at] <= cap <= max_cap }
  claim other[node] <= levels[node]
}
