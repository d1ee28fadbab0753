#!/bin/sh
# Releases a program that imports the package, as a user would. Run it from the package's folder.
#
# An importer proves the package's claims again, without proofs/found/ and among its own code. So a
# proof that passes here can still fail there, and then the user has no release.
set -eu

package=$PWD
scratch=$(mktemp -d)
trap 'rm -rf "$scratch"' EXIT

# Releases the program on standard input, in a new project of this name.
release() {
  stet new "$scratch/$1" tool empty > /dev/null
  cat > "$scratch/$1/src/main.stet"
  (cd "$scratch/$1" && stet add "$package" scope/meetmask && stet release --fresh)
}

sed -n '/^```stet$/,/^```$/p' README.md | grep -v '^```' | release readme
test "$("$scratch/readme/out/main")" = "The board meets on 2027-01-13"

echo "importers: passed"
