#!/bin/sh
# Times some deep graphs in an optimized build.
set -e

work=$(mktemp -d)
trap 'rm -r "$work"' EXIT
stet build bench/deep_answers.stet -o "$work/program"
"$work/program"
