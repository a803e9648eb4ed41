# Shared by the scripts that release a program of someone else's. It adds the package to a new
# project, and moves there.
package=$PWD
work=$(mktemp -d)
trap 'rm -rf "$work"' EXIT
cd "$work"
stet new . tool empty
stet add "$package" local/peckingorder

# Releases the program on standard input, with no saved proofs of its own.
release() {
  cat > src/main.stet
  rm -rf proofs out
  stet release
}

# Writes a program that makes the rankings' own claims of its calls. Its arguments are the type of
# node and, to make just one of the claims, that one's number.
copy_claims() {
  awk -v node="$1" -v only="$2" -f "$package/test/support/copy_claims.awk" \
    "$package/peckingorder.stet" "$package"/rules/*.stet
}
