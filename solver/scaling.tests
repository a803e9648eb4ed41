import ./samples { SmallLink, flat, node_count }

test "the stages end with a solution, whenever they begin" (
  sample: List<SmallLink>,
  levels: [u8; 7],
) {
  links = samples.links_of(sample)
  base = each(flat(), samples.base_of(levels[..].map(level => Int(level))))
  expect samples.is_solved(links, solve(node_count, links, base, each(0, 1, usual_direct_rounds)))
}

test "so they do with the largest capacities" (sample: List<SmallLink>) {
  var links = samples.links_of(sample)
  flat_cost = links.sum(link => link.capacity * max(link.rise, 0))
  scale = (Int.max_value() - 1) / max(flat_cost, 255)
  for edit link in links {
    link.capacity = if link.rise < 0 { unbreakable } else { link.capacity * scale }
  }

  expect samples.is_solved(links, solve(node_count, links, flat(), 0))
}

test "light links add up to whole units" {
  links = [1, 1, 9, 1, 0, 3, 1].map(capacity => Link { from: 0, to: 1, capacity, rise: 1 })
  expect coarsest_unit(links) == 4
  expect in_units(links[..], 4).map(link => link.capacity) == [0, 0, 2, 1, 0, 0, 1]
}
