#!/bin/sh
# A program that says it must not panic can rank.
set -e
. test/importers/program.sh

release <<'END'
must not panic

import local/peckingorder { Edge }

fn main() {
  Console.print("{peckingorder.rank([Edge<Int> { from: 1, to: 2 }]).total_penalty}")
}
END

test "$(out/main)" = 0

release <<'END'
must not panic

import local/peckingorder { Edge }

fn main() {
  (hierarchy, _) = peckingorder.rank_with_highest([Edge<Text> { from: "a", to: "b" }])
  Console.print("{hierarchy.total_penalty}")
}
END

test "$(out/main)" = 0
