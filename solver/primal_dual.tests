import ./samples { SmallLink }

test "the flow circulates, and agrees with the levels" (sample: List<SmallLink>) {
  links = samples.links_of(sample)
  expect samples.is_solved(links, solve(samples.node_count, links))
}

test "a ring carries what its narrowest link can, if going around gains something" {
  ring = [
    Link { from: 0, to: 1, capacity: 9, rise: 1 },
    Link { from: 1, to: 2, capacity: 4, rise: 1 },
    Link { from: 2, to: 0, capacity: 7, rise: -1 },
  ]

  expect solve(3, ring).flows == [4, 4, 4]
  expect solve(3, [ring[0], ring[1], Link { ..ring[2], rise: -3 }]).flows == [0, 0, 0]
}
