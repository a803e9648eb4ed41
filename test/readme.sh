#!/bin/sh
# Runs each example in README.md. A comment at the end of a line is what that line prints.
set -e

# In a subfolder, the package has its own name. test/importer_any_node.sh tries `stet add`.
mkdir -p tmp
work=$(mktemp -d tmp/readme_XXXXXX)
trap 'rm -r "$work"' EXIT

for number in $(seq "$(grep -c '^```stet' README.md)"); do
  awk -v wanted="$number" '
    /^```/ { is_inside = /stet/ && ++seen == wanted; next }
    is_inside { sub("local/", ""); print }
  ' README.md > "$work/main.stet"
  stet run "$work/main.stet" > "$work/printed"
  sed -n 's|.*Console.print(.*)  // ||p' "$work/main.stet" | diff - "$work/printed"
done
