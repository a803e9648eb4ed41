# Shared by the scripts that need an optimized build, which a .stet script doesn't get.
work=$(mktemp -d)
trap 'rm -r "$work"' EXIT

# Builds the file that it's given as "$work/program".
build() { stet build "$1" -o "$work/program"; }
