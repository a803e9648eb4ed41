// Solves a circulation problem, and picks the lowest of the levels that go with its answer.

import ./components { Components }
import ./drafts { Base }
import ./duality { Link }
import ./lowest { is_lowest }
import ./primal_dual { Solution }
import ./scaling
import ./split

// The base only affects the time. This also returns the strong components.
pub fn solve(node_count: Size, links: [Link], base: Base) -> (Solution, Components) {
  proved require base.levels.size == node_count, base.is_for(links)
  claim never panics
  claim terminates
  claim result.0.solves(node_count, links), is_lowest(links, result.0.flows, result.0.levels)
  claim every level in result.0.levels { level <= lowest.max_level }
  claim lowest.is_guided(links, result.0.flows, result.1.labels, result.0.levels)
  claim result.1.count() <= node_count

  (parts, inner) = split.inner_links(node_count, links)
  within = scaling.solve(node_count, inner, base)
  solution = split.whole_solution(links, parts, within)
  (solution, parts)
}
