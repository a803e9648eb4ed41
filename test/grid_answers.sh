#!/bin/sh
# Times a large grid in an optimized build.
set -e

work=$(mktemp -d)
trap 'rm -r "$work"' EXIT
stet build bench/grid_answers.stet -o "$work/program"
"$work/program"
