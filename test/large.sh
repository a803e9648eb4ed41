#!/bin/sh
# Ranks graphs of 200,000 edges in an optimized build. The answers that can be worked out by hand
# are compared here.
set -e
. test/support/build.sh

build bench/main.stet
"$work/program" 200000 > "$work/report"
cat "$work/report"

# Seven shapes, with three limits each.
test "$(wc -l < "$work/report")" -eq 21

# The chain weighs 1 + 2 + ... + 200,000, and in five levels only its last four edges climb.
grep -q '^chain, no limit: 200001 levels, penalty 0 ' "$work/report"
grep -q '^chain, limit 5: 5 levels, penalty 19999300006 ' "$work/report"

# A ring costs its length times its lightest weight, which is 1.
grep -q '^ring, no limit: [0-9]* levels, penalty 200000 ' "$work/report"

# The proofs are about the source, so this also holds the built code to answers that an earlier
# version checked against their flows as it ran.
sed 's/ in [0-9.]* s$//' "$work/report" > "$work/answers"
diff - "$work/answers" <<'END'
tangle, no limit: 10 levels, penalty 60285106
tangle, limit 5: 5 levels, penalty 60615058
tangle, limit 1000: 10 levels, penalty 60285106
noisy, no limit: 31 levels, penalty 13647840
noisy, limit 5: 5 levels, penalty 20272181
noisy, limit 1000: 31 levels, penalty 13647840
citations, no limit: 363 levels, penalty 10822
citations, limit 5: 5 levels, penalty 127368
citations, limit 1000: 363 levels, penalty 10822
deep, no limit: 6361 levels, penalty 20827677
deep, limit 5: 5 levels, penalty 59561575
deep, limit 1000: 1000 levels, penalty 41686843
hubs, no limit: 20 levels, penalty 583173714636861
hubs, limit 5: 5 levels, penalty 718891391504725
hubs, limit 1000: 20 levels, penalty 583173714636861
chain, no limit: 200001 levels, penalty 0
chain, limit 5: 5 levels, penalty 19999300006
chain, limit 1000: 1000 levels, penalty 19800798501
ring, no limit: 8565 levels, penalty 200000
ring, limit 5: 5 levels, penalty 33383638
ring, limit 1000: 1000 levels, penalty 321372
END
