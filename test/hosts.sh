#!/bin/sh
# Builds a user's wrapper of the package for Python, Rust and Go, and calls it from Python. Given
# the argument `release`, as slow/importers.sh does, it releases the wrapper instead.
set -eu

command=${1:-build}
package=$PWD
scratch=$(mktemp -d)
trap 'rm -rf "$scratch"' EXIT

cd "$scratch"
stet new wrapper package empty > /dev/null
cd wrapper
stet add "$package" scope/meetmask
sed 's|^import meetmask|import scope/meetmask|' "$package/test/hosts/wrapper.stet" > wrapper.stet

for host in python rust go; do
  stet "$command" --lib "$host" wrapper.stet -o "dist/$host"
done

python3 -m zipfile -e dist/python/*.whl dist/site-packages
PYTHONPATH=dist/site-packages python3 -B "$package/test/hosts/caller.py"
