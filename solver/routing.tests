import graph
import ./duality { Link }

const node_count = 7

type Node = Int where 0 <= it < node_count
data Pipe { from: Node, to: Node, capacity: u8, is_full: Bool }

// How much of the excess can reach a deficit, according to the graph package.
fn most_that_can_move(network: Residual) -> Int {
  source = node_count
  sink = node_count + 1
  var ends = List<(Int, Int)>(), capacities = List<u32>()
  for node, excess in network.excess {
    ends.push(if excess > 0 { (source, node) } else { (node, sink) })
    capacities.push(u32(excess.abs()))
    for arc in network.arcs_from(node) {
      ends.push((node, Int(arc.target)))
      capacities.push(u32(arc.room))
    }
  }

  whole = graph.Network.from_edges(node_count + 2, ends) else panic("the nodes are in range")
  whole.max_flow(source, sink, capacities).total
}

test "routing moves as much as a maximum flow does, and loses nothing" (pipes: List<Pipe>) {
  links = pipes.map(pipe => Link { from: pipe.from, to: pipe.to, capacity: pipe.capacity, rise: 0 })

  flows = pipes.map(pipe => if pipe.is_full { Int(pipe.capacity) } else { 0 })
  (before, backward_arcs) = residual.of_links(node_count, links, flows)
  var after = copy before
  route(edit after)
  expect before.total_excess() - after.total_excess() == most_that_can_move(before)

  var excess = List.filled(node_count, 0)
  for index, link in links {
    flow = after.arcs[backward_arcs[index]].room
    expect 0 <= flow <= link.capacity
    excess[link.from] -= flow
    excess[link.to] += flow
  }

  expect after.excess == excess
}
