#!/bin/sh
# Runs each program in perf_tests/speed/, or else those that it's given, in an optimized build. They
# run one at a time, so that they don't disturb each other's times.
set -e
. test/support/build.sh

test $# -gt 0 || set -- perf_tests/speed/*.stet
for source; do
  build "$source"
  "$work/program" || { echo "$source failed"; exit 1; }
done
