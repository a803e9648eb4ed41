import ./samples { SmallLink }

fn solve(node_count: Size, links: [Link]) -> Solution {
  var draft = Solution { flows: List.filled(links.size, 0), levels: List.filled(node_count, 0) }
  expect improve(node_count, links, edit draft)
  draft
}

test "the flow circulates, and agrees with the levels" (sample: List<SmallLink>) {
  links = samples.links_of(sample)
  expect samples.is_solved(links, solve(samples.node_count, links))
}

test "a ring carries what its narrowest link can, if going around gains something" {
  ring = [
    Link { from: 0, to: 1, capacity: 9, rise: 1 },
    Link { from: 1, to: 2, capacity: 4, rise: 1 },
    Link { from: 2, to: 0, capacity: 7, rise: -1 },
  ]

  expect solve(3, ring).flows == [4, 4, 4]
  expect solve(3, [ring[0], ring[1], Link { ..ring[2], rise: -3 }]).flows == [0, 0, 0]
}

type Level = Int where it >= 0

test "any draft leads to a solution" (sample: List<(SmallLink, Int)>, levels: [Level; 7]) {
  links = samples.links_of(sample.map(pair => pair.0))
  var draft = Solution {
    flows: sample.map(pair => pair.1),
    levels: levels[..].map(level => Int(level)),
  }

  expect improve(samples.node_count, links, edit draft)
  expect samples.is_solved(links, draft)
}

test "a solution is left as it is, and takes no rounds" (sample: List<SmallLink>) {
  links = samples.links_of(sample)
  solution = solve(samples.node_count, links)
  var draft = copy solution
  expect improve(samples.node_count, links, edit draft, :after_rounds(0))
  expect draft == solution
}

test "running out of rounds is reported, and the work can go on" {
  links = [Link { from: 0, to: 1, capacity: 5, rise: 1 }]
  var draft = Solution { flows: [0], levels: [0, 0] }
  expect not improve(2, links, edit draft, :after_rounds(0))
  expect improve(2, links, edit draft, :after_rounds(1))
  expect draft == Solution { flows: [0], levels: [0, 1] }
}

test "a draft whose cost or flows would overflow is dropped" {
  most = Int.max_value()
  steep = [Link { from: 0, to: 1, capacity: most - 1, rise: 1 }]
  var draft = Solution { flows: [0], levels: [each(1, most), 0] }
  expect improve(2, steep, edit draft) and samples.is_solved(steep, draft)

  wide = List.filled(2, Link { from: 0, to: 1, capacity: most, rise: 0 })
  draft = Solution { flows: [most, most], levels: [0, 0] }
  expect improve(2, wide, edit draft) and samples.is_solved(wide, draft)
}

test "slow progress is reported on request, and the work can go on" {
  // Each phase only opens one more of the ways back.
  var links = List.filled_by(300, at => Link { from: 0, to: 1, capacity: 1, rise: -at })
  links.push(Link { from: 1, to: 0, capacity: 300, rise: 1000 })
  var draft = Solution { flows: List.filled(links.size, 0), levels: [0, 0] }
  expect not improve(2, links, edit draft, :when_slow)
  expect improve(2, links, edit draft) and samples.is_solved(links, draft)
}
