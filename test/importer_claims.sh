#!/bin/sh
# A program that claims one of the package's main rules of its own call is released, and so is one
# that claims them all. One that claims something false isn't.
set -e
. test/support/new_importer.sh

rule() {
  case $1 in
    least) cat <<'END' ;;
fn least(edges: [Edge<Node>], limit: Int? = 3) -> peckingorder.Hierarchy<Node> {
  claim if succeeds {
    every other: Map<Node, Int> {
      if peckingorder.is_assignment(edges, other, limit) {
        result.total_penalty <= peckingorder.total_penalty_of(edges, other)
      }
    }
  }

  peckingorder.rank(edges, limit)
}
END
    loop_free) cat <<'END' ;;
fn loop_free(edges: [Edge<Node>]) -> Int {
  claim if succeeds and not peckingorder.has_loop(edges) { result == 0 }

  peckingorder.rank(edges).total_penalty
}
END
    finishes) cat <<'END' ;;
fn finishes(edges: [Edge<Node>]) -> Int {
  claim terminates

  peckingorder.rank(edges).total_penalty
}
END
    kept) cat <<'END' ;;
fn kept(edges: [Edge<Node>], entries: [peckingorder.Entry<Node>] = []) -> Map<Node, Int> {
  claim if succeeds { peckingorder.is_allowed(edges, entries, none, result) }

  peckingorder.rank_with(edges, entries).levels
}
END
    highest) cat <<'END' ;;
fn highest(
  edges: [Edge<Node>],
  entries: [peckingorder.Entry<Node>] = [],
  limit: Int? = none,
) -> (peckingorder.Hierarchy<Node>, Map<Node, Int>) {
  claim if succeeds { peckingorder.are_highest(edges, entries, limit, result.0.levels, result.1) }

  peckingorder.rank_with_highest(edges, entries, limit)
}
END
    lined_up) cat <<'END' ;;
fn lined_up(
  edges: [Edge<Node>],
  entries: [peckingorder.Entry<Node>] = [],
  limit: Int? = none,
) -> peckingorder.Hierarchy<Node> {
  claim if succeeds { peckingorder.lines_up_ends(edges, entries, limit, result.levels) }

  peckingorder.rank_with(edges, entries, limit, true)
}
END
    never_negative) cat <<'END' ;;
fn never_negative(edges: [Edge<Node>]) -> Int {
  claim if succeeds { result >= 0 }

  peckingorder.rank(edges).total_penalty
}
END
    always_zero) cat <<'END' ;;
fn always_zero(edges: [Edge<Node>]) -> Int {
  claim if succeeds { result == 0 }

  peckingorder.rank(edges).total_penalty
}
END
  esac
}

# Its arguments are the type of node, and then the rules to claim.
program() {
  node=$1
  shift
  echo 'import local/peckingorder { Edge }'
  for name; do rule "$name" | sed "s/Node/$node/g"; done
  echo 'fn main() {'
  for name; do echo "  _ = $name(List<Edge<$node>>())"; done
  echo '}'
}

rules='least loop_free finishes kept highest lined_up'
for node in Int Text; do
  program $node $rules | release
  for name in $rules; do program $node $name | release; done
done

program Int never_negative | release
if program Int always_zero | release > refusal 2>&1; then exit 1; fi
grep 'FAILED: the claim at src/main.stet:3 ' refusal
