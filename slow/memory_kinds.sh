#!/bin/sh
# Holds each kind of graph, with each kind of bound, to README.md's figure for memory. Run it from
# the package's folder.
set -e

for kind in pairs dense lone chain deep grid thick_grid; do
  for bounds in unbounded two_levels many_levels ranges repeated; do set -- "$@" $kind $bounds; done
done

test/memory.sh "$@"
