import ./duality { unbreakable }
import ./samples { SmallLink, base_of, node_count }

test "any base gives a draft that leads to a solution" (sample: List<SmallLink>, seeds: [u64; 7]) {
  links = samples.links_of(sample)
  span = each(u64(50), u64(lowest.max_level) + 1)
  var draft = descend(links, base_of(seeds[..].map(seed => Int(seed % span))))
  expect improve(node_count, links, edit draft)
  expect samples.is_solved(links, draft)
}

test "a base that keeps the ceilings is the draft" {
  ceiling = Link { from: 0, to: 2, capacity: unbreakable, rise: -900 }
  expect descend([ceiling], Base { levels: [900, 5000, 0], ground: 2 }).levels == [900, 5000, 0]
}

test "a chain that has to shorten is drafted to within a digit of the best levels" {
  // The links get heavier along the chain, so only those of its second half should climb.
  ground = 1001
  var links = List.filled_by(1000, from => Link { from, to: from + 1, capacity: from + 1, rise: 1 })
  for node in 0..ground {
    links.push(Link { from: ground, to: node, capacity: unbreakable, rise: 0 })
    links.push(Link { from: node, to: ground, capacity: unbreakable, rise: -500 })
  }

  draft = descend(links, Base { levels: List.filled_by(ground, node => Int(node)) + [0], ground })
  for node in 0..ground {
    expect (draft.levels[node] - max(node - 500, 0)).abs() <= radix
  }
}

test "the free base leaves out the ceilings, and gives way only inside a loop" {
  links = [
    Link { from: 0, to: 1, capacity: 2, rise: 1 },
    Link { from: 1, to: 2, capacity: 2, rise: 1 },
    Link { from: 2, to: 1, capacity: 1, rise: 1 },
    Link { from: 3, to: 2, capacity: unbreakable, rise: 0 },
    Link { from: 2, to: 3, capacity: unbreakable, rise: 0 },
  ]

  expect has_ceiling(links, 3) and not has_ceiling(links[..4], 3)
  expect free_base(links, base_of([0, 0, 0, 0])) == base_of([0, 1, 2, 0])
}
