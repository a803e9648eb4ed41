#!/bin/sh
# Releases a program for each claim of each ranking, since a release only proves what its own claims
# need. Run it from the package's folder.
set -e
. test/support/new_importer.sh

for node in Int Text; do
  number=1
  while copy_claims $node $number > program; do
    release < program
    number=$((number + 1))
  done

  echo "$((number - 1)) claims were released for $node nodes."
  test $number -gt 1
done
