#!/bin/sh
# Holds the peak memory of a ranking to README.md's figure. Its arguments are pairs of a kind of
# graph and a kind of bound, from perf_tests/peak_memory.stet.
set -e
. test/support/build.sh

if ! test -r /proc/self/status; then
  echo "it reads the peak memory from Linux" > "$SKIP_FILE"
  exit
fi

build perf_tests/peak_memory.stet

figure() { sed -n "s/.* \([0-9][0-9]*\) $1.*/\1/p" README.md; }
per_edge=$(figure 'bytes for each edge')
per_node=$(figure 'bytes for each node')
per_entry=$(figure 'bytes for each entry')

test $# -gt 0 || set -- pairs two_levels
while test $# -gt 0; do
  "$work/program" "$1" "$2" > "$work/report"
  read -r edges nodes entries peak < "$work/report"
  allowed=$((per_edge * edges + per_node * nodes + per_entry * entries))
  echo "$1, $2: $peak bytes, with $allowed allowed"
  test "$peak" -le "$allowed"
  shift 2
done
