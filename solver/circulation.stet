// Solves a circulation problem, and picks the lowest of the levels that go with its answer.

import ./components { Components }
import ./duality { Link }
import ./lowest { is_lowest }
import ./primal_dual { Solution }
import ./scaling
import ./split

// The search starts from the levels in `guess`, which only affect its time and may pass the
// ceilings. It also returns the strong components.
pub fn solve(node_count: Size, links: [Link], guess: [Int]) -> (Solution, Components) {
  proved require duality.is_solvable(node_count, links)
  proved require guess.size == node_count, lowest.are_levels(guess)
  claim never panics
  claim terminates
  claim result.0.solves(node_count, links), is_lowest(links, result.0.flows, result.0.levels)
  claim every level in result.0.levels { level <= lowest.max_level }
  claim lowest.is_guided(links, result.0.flows, result.1.labels, result.0.levels)
  claim result.1.count() <= node_count

  (parts, inner) = split.inner_links(node_count, links)
  within = scaling.solve(node_count, inner, guess)
  solution = split.whole_solution(links, parts, within)
  (solution, parts)
}
