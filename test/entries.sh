#!/bin/sh
# Times entries, highest levels and lined-up ends in an optimized build.
set -e

work=$(mktemp -d)
trap 'rm -r "$work"' EXIT
stet build bench/entries.stet -o "$work/program"
"$work/program"
