#!/bin/sh
# Times a grid of each kind in an optimized build. Run it from the package's folder.
set -e

work=$(mktemp -d)
trap 'rm -r "$work"' EXIT
stet build bench/grid_kinds.stet -o "$work/program"
"$work/program"
