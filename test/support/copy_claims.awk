# Reads the package's source, and writes a program that copies the claims of each ranking onto a
# call of its own, for the type in `node`. With `only`, it copies just the claim with that number,
# and fails if there's none.
/^pub spec fn / { name = $4; sub(/[<(].*/, "", name); terms = terms ", " name }

/^pub fn rank[a-z_]*</ {
  ranking = $3
  sub(/<.*/, "", ranking)
  header = "fn my_" ranking "(\n"
  arguments = claims = ""
  place = "header"
  next
}

place == "header" {
  gsub(/Node/, node)
  header = header $0 "\n"
  if (/^\)/) { place = "claims"; next }
  arguments = arguments (arguments ? ", " : "") substr($1, 1, length($1) - 1)
}

place == "claims" && /^  claim / { count++ }

place == "claims" && /^  (claim | |})/ {
  gsub(/Node/, node)
  if (!only || count == only) claims = claims $0 "\n"
  next
}

place == "claims" && /^  [^\/]/ {
  place = ""
  if (!claims) next
  functions = functions header claims "\n  peckingorder." ranking "(" arguments ")\n}\n\n"
  calls = calls "  _ = my_" ranking "(List<Edge<" node ">>(), " \
    (ranking == "rank" ? "none" : "[]") ")\n"
}

END {
  if (!functions) exit 1
  count = split("Edge, Entry, EntryProblem, Hierarchy, Problem" terms, names, ", ")
  for (at = 1; at <= count; at++) {
    if (functions ~ "[^A-Za-z_]" names[at] "[^A-Za-z_]") used = used (used ? ", " : "") names[at]
  }

  printf "import local/peckingorder { %s }\n\n%sfn main() {\n%s}\n", used, functions, calls
}
