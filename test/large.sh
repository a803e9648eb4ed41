#!/bin/sh
# Ranks graphs of 200,000 edges in an optimized build. rank panics on an answer that isn't the best,
# and the answers that can be worked out by hand are compared here too.
set -e

work=$(mktemp -d)
trap 'rm -r "$work"' EXIT
stet build bench/main.stet -o "$work/bench"
"$work/bench" 200000 > "$work/report"
cat "$work/report"

# Seven shapes, with three limits each.
test "$(wc -l < "$work/report")" -eq 21

# The chain weighs 1 + 2 + ... + 200,000, and in five levels only its last four edges climb.
grep -q '^chain, no limit: 200001 levels, penalty 0 ' "$work/report"
grep -q '^chain, limit 5: 5 levels, penalty 19999300006 ' "$work/report"

# A ring costs its length times its lightest weight, which is 1.
grep -q '^ring, no limit: [0-9]* levels, penalty 200000 ' "$work/report"
