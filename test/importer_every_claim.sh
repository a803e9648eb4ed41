#!/bin/sh
# Whatever a ranking claims, a program can claim of its own call. The claims are read from the
# source, so one that's added later is covered too. slow/each_claim.sh tries them one at a time.
set -e
. test/support/new_importer.sh

for node in Int Text; do copy_claims $node | release; done
