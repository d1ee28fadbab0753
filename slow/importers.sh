#!/bin/sh
# Releases programs that import the package, as a user would. Run it from the package's folder.
#
# An importer proves the package's claims again, without proofs/found/ and among its own code. So a
# proof that passes here can still fail there, and then the user has no release.
set -eu

package=$PWD
scratch=$(mktemp -d)
trap 'rm -rf "$scratch"' EXIT

# Releases the program on standard input, in a new project of this name.
release() {
  stet new "$scratch/$1" tool empty > /dev/null
  sed 's|^import meetmask|import scope/meetmask|' > "$scratch/$1/src/main.stet"
  (cd "$scratch/$1" && stet add "$package" scope/meetmask && stet release --fresh)
}

# We can't try every importer, so no proof may come near the prover's limit. It names each search
# that takes about a million steps or more, and the cure for one is a `prove` step or a lemma.
mkdir -p "$scratch/bare/proofs"
cp ./*.stet "$scratch/bare"
cp proofs/*.stet "$scratch/bare/proofs"
(cd "$scratch/bare" && stet prove --fresh -v) > "$scratch/proved" 2>&1 ||
  { cat "$scratch/proved"; exit 1; }
if grep 'millions of steps' "$scratch/proved"; then exit 1; fi

# Prints the README's program of this number.
example() {
  awk -v wanted="$1" '/^```/ { inside = /stet/ && ++count == wanted; next } inside' README.md
}

example 1 | release readme
test "$("$scratch/readme/out/main")" = "The board meets on 2027-01-13
It clashes with the staff meeting on 2027-01-13"

example 2 | release moving
test "$("$scratch/moving/out/main")" = "Moved from 2027-01-29 to 2027-01-28
The first clash is now on 2027-02-26"

release demo < demo/main.stet

release caller < slow/caller.stet
"$scratch/caller/out/main"

test/hosts.sh release

echo "importers: passed"
