// The way in to the solver: checks the caller's input, and gives each node a number.

part of peckingorder

// What the solver is given. A node's number is its position in `nodes`.
type Graph<Node: Key + Owned> {
  nodes: Map<Node, Int>,
  edges: List<agony.Edge>,
  ranges: List<agony.Range>,
  total_weight: Int,
}

fn checked_graph<Node: Key + Copy + Owned>(
  edges: [Edge<Node>],
  entries: [Entry<Node>],
  max_levels: Int?,
) -> Graph<Node> fails Problem | EntryProblem {
  claim never panics
  claim terminates
  claim succeeds == is_rankable_with(edges, entries, max_levels)
  claim if fails Problem(problem) { is_first_problem_with(edges, entries, max_levels, problem) }
  claim if fails EntryProblem(problem) {
    is_first_entry_problem(edges, entries, max_levels, problem)
  }

  claim if succeeds { is_graph_of(edges, entries, max_levels, result) }

  if max_levels is some(limit) and limit < 1 { fail Problem.limit_below_one }
  if edges.size + entries.size > max_edges { fail Problem.too_many_edges }
  total_weight = add_weights(edges)

  (named, numbered) = number_nodes(edges)
  var nodes = named
  ranges = apply_entries(edit nodes, entries, max_levels)
  proof floors_match(edges, entries, max_levels, nodes, ranges)
  if i128(total_weight) * (agony.find_highest_floor(ranges) + 1) > max_total_weight {
    fail EntryProblem.too_heavy_for_floors
  }

  Graph { nodes, edges: numbered, ranges, total_weight }
}

fn add_weights<Node: Owned>(edges: [Edge<Node>]) -> Int fails Problem {
  claim succeeds == has_fit_weights(edges)
  claim if fails problem { is_first_bad_weight(edges, problem) }
  claim if succeeds { result == edges.sum(edge => edge.weight) }

  var total = 0
  for index, edge in edges {
    if edge.weight < 0 { fail :negative_weight(index) }
    if edge.weight > max_total_weight - total { fail :too_heavy }
    total += edge.weight
  }

  total
}

// Puts every node on level 0. A node's number is its position in that Map.
fn number_nodes<Node: Key + Copy + Owned>(
  edges: [Edge<Node>],
) -> (Map<Node, Int>, List<agony.Edge>) {
  proved require edges.size <= max_edges, has_fit_weights(edges)
  claim never panics
  claim is_numbering(edges, result.0, result.1)
  claim has_keys(result.0, named_nodes(edges)), result.0.size <= 2 * edges.size

  var nodes = Map<Node, Int>(), numbered = List<agony.Edge>()
  for index, edge in edges {
    invariant is_numbering(edges[..index], nodes, numbered)
    invariant has_keys(nodes, named_nodes(edges[..index]))

    from = nodes.position_or_insert(edge.from, 0)
    to = nodes.position_or_insert(edge.to, 0)
    numbered.push(agony.Edge { from, to, weight: edge.weight })
  }

  (nodes, numbered)
}

// Adds the nodes that only entries name, and returns the range of every node.
fn apply_entries<Node: Key + Copy + Owned>(
  edit nodes: Map<Node, Int>,
  entries: [Entry<Node>],
  max_levels: Int?,
) -> List<agony.Range> fails EntryProblem {
  // A plain `require`, since a Map's `size` is ordinary code (DEVELOPING.md, "Editing a proof").
  require nodes.size + entries.size <= 2 * max_edges
  proved require (max_levels else 1) >= 1
  claim never panics
  claim succeeds == has_fit_entries(entries, max_levels)
  claim if fails problem { is_first_bad_entry(entries, max_levels, problem) }
  claim if succeeds { are_ranges_of(entries, max_levels, nodes, result) }
  claim if succeeds {
    has_keys(nodes, with_entry_nodes((old nodes).keys(), entries))
  }

  claim extends(nodes, old nodes), nodes.size <= (old nodes).size + entries.size

  top = if max_levels is some(limit) { limit - 1 } else { agony.no_ceiling }
  any_level = agony.Range { floor: 0, ceiling: top }
  var ranges = List.filled(nodes.size, any_level)
  for index, entry in entries {
    invariant are_ranges_of(entries[..index], max_levels, nodes, ranges)
    invariant has_fit_entries(entries[..index], max_levels)

    if not (is_bound(entry.floor) and is_bound(entry.ceiling)) { fail :out_of_range(index) }

    number = nodes.position_or_insert(entry.node, 0)
    if number == ranges.size { ranges.push(any_level) }
    floor = max(ranges[number].floor, entry.floor else 0)
    ceiling = min(ranges[number].ceiling, entry.ceiling else top)
    if floor > ceiling { fail :no_level_left(index) }
    ranges[number] = agony.Range { floor, ceiling }
  }

  ranges
}

fn is_bound(bound: Int?) -> Bool { 0 <= (bound else 0) <= max_bound }
