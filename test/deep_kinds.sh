#!/bin/sh
# Times a deep graph of each kind in an optimized build.
set -e

work=$(mktemp -d)
trap 'rm -r "$work"' EXIT
stet build bench/deep_kinds.stet -o "$work/program"
"$work/program"
