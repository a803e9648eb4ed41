// Small generated networks, and what the solver's tests ask of a solution.

import ./drafts { Base }
import ./duality { Link }
import ./primal_dual { Solution }

pub const node_count = 7

pub type Node = Int where 0 <= it < node_count
pub type Rise = Int where -3 <= it <= 3
pub data SmallLink { from: Node, to: Node, capacity: u8, rise: Rise }

// The last node is the ground, as in a ranking.
pub fn base_of(take levels: List<Int>) -> Base { Base { ground: Size(levels.size - 1), levels } }

pub fn flat() -> Base { base_of(List.filled(node_count, 0)) }

pub fn links_of(sample: [SmallLink]) -> List<Link> {
  sample.map(link => Link {
    from: link.from,
    to: link.to,
    capacity: link.capacity,
    rise: link.rise,
  })
}

pub fn is_solved(links: [Link], solution: Solution) -> Bool {
  var excess = List.filled(solution.levels.size, 0)
  for index, link in links {
    flow = solution.flows[index]
    climb = solution.levels[link.to] - solution.levels[link.from]
    if not 0 <= flow <= link.capacity { return false }
    if climb < link.rise and flow < link.capacity { return false }
    if climb > link.rise and flow > 0 { return false }
    excess[link.from] -= flow
    excess[link.to] += flow
  }

  excess.all(amount => amount == 0)
}
