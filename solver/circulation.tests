import ./samples { SmallLink }

// Lifts nodes from 0, one link at a time, until the levels agree with the flows.
fn plain_lowest_levels(links: [Link], flows: [Int]) -> List<Int> {
  var levels = List.filled(samples.node_count, 0)
  for _ in 0..samples.node_count {
    for index, link in links {
      if flows[index] < link.capacity {
        levels[link.to] = max(levels[link.to], levels[link.from] + link.rise)
      }

      if flows[index] > 0 {
        levels[link.from] = max(levels[link.from], levels[link.to] - link.rise)
      }
    }
  }

  levels
}

test "the levels are the lowest that solve the problem" (sample: List<SmallLink>) {
  links = samples.links_of(sample)
  (solution, _) = solve(samples.node_count, links, samples.flat())
  expect samples.is_solved(links, solution)
  expect solution.levels == plain_lowest_levels(links, solution.flows)
}

test "lifting one node of a ring lifts the whole ring" {
  links = [
    Link { from: 0, to: 1, capacity: 1, rise: 5 },
    Link { from: 1, to: 2, capacity: 1, rise: 1 },
    Link { from: 2, to: 1, capacity: 2, rise: 1 },
  ]

  expect solve(3, links, samples.base_of(each([0, 0, 0], [9, 0, 70]))).0
    == Solution { flows: [0, 1, 1], levels: [0, 5, 4] }
}
