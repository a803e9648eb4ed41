// The nodes that Dijkstra's algorithm has yet to visit, nearest first.

pub data Visit { distance: Int, node: Size }

fn is_nearer(a: Visit, b: Visit) -> Bool { a.distance < b.distance }

pub type Frontier { heap: Heap<Visit> }
  claim is_heap(@heap.items(), is_nearer)

pub spec fn Frontier.visits(self) -> [Visit] { @heap.items() }

pub spec fn Frontier.has(self, node: Int, distance: Int) -> Bool {
  any visit in @visits() { visit.node == node and visit.distance == distance }
}

pub fn Frontier.new() -> Frontier {
  claim result.visits().is_empty()

  Frontier { heap: Heap() }
}

pub inline fn Frontier.push(edit self, node: Size, distance: Int) {
  claim never panics
  claim @has(node, distance),
    every visit in (old self).visits() { @has(visit.node, visit.distance) }
  claim every visit in @visits() {
    (visit.node == node and visit.distance == distance)
      or (old self).has(visit.node, visit.distance)
  }

  @heap.push(Visit { distance, node }, is_nearer)
}

pub inline fn Frontier.pop(edit self) -> Visit? {
  spec before = (old self).visits()

  claim never panics
  claim (result is none) == before.is_empty(), @visits().size == max(before.size - 1, 0)
  claim every visit in @visits() { (old self).has(visit.node, visit.distance) }
  claim if result is some(nearest) {
    (old self).has(nearest.node, nearest.distance) and every visit in before {
      nearest.distance <= visit.distance and (visit == nearest or @has(visit.node, visit.distance))
    }
  }

  @heap.pop(is_nearer)
}
