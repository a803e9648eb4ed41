// Compares levels, highest levels and lined-up ends with trying every assignment of four nodes.
import peckingorder { Edge, Entry, EntryProblem, rank_with, rank_with_highest }
import ./helpers { plain_offenders, plain_total }

const node_count = 4

// No best level is above 7, and this leaves one to spare.
const level_count = 9

type Node = Int where 0 <= it < node_count
type Bound = Int where 0 <= it <= 4
type Limit = Int where 1 <= it <= level_count
type Weight = Int where 0 <= it <= 4

data Sample {
  edges: List<(Node, Node, Weight)>,
  entries: [(Node, Bound?, Bound?); 4],
  limit: Limit?,
}

fn Sample.edge_list(self) -> List<Edge<Int>> {
  @edges.map(((from, to, weight)) => Edge<Int> { from, to, weight })
}

// The entries at the end have no bounds, and see that every node is named.
fn Sample.entry_list(self) -> List<Entry<Int>> {
  @entries[..].map(((node, floor, ceiling)) => Entry<Int> { node, floor, ceiling })
    + List.filled_by(node_count, node => Entry<Int> { node })
}

fn keeps(entries: [Entry<Int>], node: Int, level: Int) -> Bool {
  not entries.any(
    entry => entry.node == node
      and ((entry.floor is some(floor) and level < floor)
        or (entry.ceiling is some(ceiling) and level > ceiling))
  )
}

fn open_levels(entries: [Entry<Int>], limit: Int?, node: Int) -> List<Int> {
  List
    .filled_by(limit else level_count, level => Int(level))
    .filter(level => keeps(entries, node, level))
}

fn best_assignments(edges: [Edge<Int>], entries: [Entry<Int>], limit: Int?) -> List<List<Int>> {
  var all: List<List<Int>> = [[]]
  for node in 0..node_count {
    open = open_levels(entries, limit, node)
    all = all.flat_map(levels => open.map(level => levels + [level]))
  }

  least = all.map(levels => plain_total(edges, levels)).min()
  all.filter(levels => plain_total(edges, levels) == least)
}

// Checks that each entry that leaves its node no level is refused in turn, and returns the others.
fn without_refused(sample: Sample) -> List<Entry<Int>> {
  var entries = sample.entry_list(), index = 0
  while index < entries.size {
    if open_levels(entries[..index + 1], sample.limit, entries[index].node).is_empty() {
      expect rank_with(sample.edge_list(), entries, sample.limit) fails EntryProblem.no_level_left(
        index
      )
      _ = entries.remove(index)
    } else {
      index += 1
    }
  }

  entries
}

test "each node gets the lowest level that it has in any best assignment" (sample: Sample) {
  (edges, entries) = (sample.edge_list(), without_refused(sample))
  best = best_assignments(edges, entries, sample.limit)
  hierarchy = rank_with(edges, entries, sample.limit)
  expect hierarchy.total_penalty == plain_total(edges, best[0])
  for node in 0..node_count {
    expect hierarchy.levels[node] == best.map(levels => levels[node]).min()
  }
}

test "its highest level is the highest that it has in any that's no taller" (sample: Sample) {
  edges = sample.edge_list()
  entries = each(without_refused(sample), List.filled_by(node_count, node => Entry<Int> { node }))
  (hierarchy, highest) = rank_with_highest(edges, entries, sample.limit)
  expect hierarchy == rank_with(edges, entries, sample.limit)
  expect highest.keys() == hierarchy.levels.keys()

  top = hierarchy.levels.values().max() else 0
  no_taller = best_assignments(edges, entries, sample.limit)
    .filter(levels => levels.all(level => level <= top))
  for node in 0..node_count {
    expect highest[node] == no_taller.map(levels => levels[node]).max()
  }
}

fn is_end(edges: [Edge<Int>], node: Int) -> Bool {
  counted = edges.filter(edge => edge.weight != 0 and edge.from != edge.to)
  counted.any(edge => edge.to == node) and not counted.any(edge => edge.from == node)
}

test "lining up puts each end as near the top as it may go, and keeps all else" (sample: Sample) {
  // Among four nodes, a long list of edges seldom leaves an end.
  edges = copy sample.edge_list().first_items(each(2, 4, sample.edges.size))
  entries = each(without_refused(sample), List.filled_by(node_count, node => Entry<Int> { node }))
  (usual, usual_highest) = rank_with_highest(edges, entries, sample.limit)
  (lined_up, highest) = rank_with_highest(edges, entries, sample.limit, line_up_ends: true)
  expect lined_up == rank_with(edges, entries, sample.limit, line_up_ends: true)

  top = usual.levels.values().max() else 0
  for node, level in usual.levels {
    nearest_top = open_levels(entries, sample.limit, node).filter(open => open <= top).max()
    expect lined_up.levels[node] == if is_end(edges, node) { nearest_top } else { level }
  }

  expect lined_up.levels.keys() == usual.levels.keys()
  expect lined_up.offenders == plain_offenders(edges, lined_up.levels)
  expect lined_up.total_penalty == usual.total_penalty and lined_up.score() == usual.score()
  expect highest.into_list() == usual_highest.into_list()
}
