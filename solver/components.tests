import ./samples { SmallLink, node_count }

test "two nodes share a component just when the graph package says so" (sample: List<SmallLink>) {
  ours = of_links(node_count, samples.links_of(sample)).labels
  directed = graph.Graph.from_edges(node_count, sample.map(link => (Int(link.from), Int(link.to))))
    else panic("the nodes are in range")
  theirs = directed.strongly_connected_components().labels
  for a in 0..node_count {
    for b in 0..a { expect (ours[a] == ours[b]) == (theirs[a] == theirs[b]) }
  }
}

test "reversed components have the same members, from last to first" (sample: List<SmallLink>) {
  components = of_links(node_count, samples.links_of(sample))
  reversed = components.reversed()
  expect reversed.count() == components.count()
  for node, label in components.labels {
    expect reversed.labels[node] == components.count() - 1 - label
    expect reversed.members(reversed.labels[node]).sorted() == components.members(label).sorted()
  }
}
