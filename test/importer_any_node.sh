#!/bin/sh
# A program that adds this package has some of its proofs checked again. That mustn't stop one whose
# nodes aren't the Ints or Texts that `rank` is proved for.
set -e

. test/support/new_importer.sh

release <<'END'
import local/peckingorder { Edge, Entry }

type Tree = leaf | node(List<Tree>)
data Hen { name: Text, coop: u8 }

fn level_above<Node: Key + Copy + Owned>(from: Node, to: Node) -> Text {
  edges = [Edge<Node> { from, to }]
  level = peckingorder.rank(edges).levels[to]
  (_, highest) = peckingorder.rank_with_highest(edges, [Entry<Node> { node: from, floor: 5 }])
  "{level},{highest[to]}"
}

fn main() {
  trees = level_above(Tree.leaf, Tree.node([]))
  hens = level_above(Hen { name: "Dot", coop: 1 }, Hen { name: "Dot", coop: 2 })
  pairs = level_above((1, true), (1, false))
  Console.print("{trees} {hens} {pairs}")
}
END

test "$(out/main)" = "1,6 1,6 1,6"
