#!/bin/sh
# A program that says it must not panic can rank.
set -e
. test/support/new_importer.sh

release <<'END'
must not panic

import local/peckingorder { Edge }

fn main() {
  Console.print("{peckingorder.rank([Edge<Int> { from: 1, to: 2 }]).total_penalty}")
}
END

test "$(out/main)" = 0

release <<'END'
must not panic

import local/peckingorder { Edge }

fn main() {
  (hierarchy, _) = peckingorder.rank_with_highest([Edge<Text> { from: "a", to: "b" }])
  Console.print("{hierarchy.total_penalty}")
}
END

test "$(out/main)" = 0

# So can one that uses all of the package, on input that its release knows nothing about.
for node in Int Text; do
  sed "s/Node/$node/g" <<'END' | release
must not panic
must terminate

import local/peckingorder { Edge, Entry, EntryProblem, Problem }

fn use_all(edges: [Edge<Node>], entries: [Entry<Node>], limit: Int?, line_up_ends: Bool) {
  Console.print("{peckingorder.rank(edges, limit, line_up_ends).score()}")
  Console.print("{peckingorder.rank_with(edges, entries, limit, line_up_ends).score()}")
  Console.print("{peckingorder.rank_with_highest(edges, entries, limit, line_up_ends).1}")
}

fn main() {
  use_all([], [], Env.args().size, Env.args().size > 1) catch problem {
    match problem {
      Problem(plain) => Console.print("{plain}")
      EntryProblem(with_entry) => Console.print("{with_entry}")
    }
  }
}
END
done

# That line doesn't get in the way of the program's claims, either.
for node in Int Text; do { echo 'must not panic'; copy_claims $node; } | release; done
