#!/bin/sh
# Builds a user's wrapper of the package for Python, Rust and Go, and calls it from Python. Given
# the argument `release`, as slow/importers.sh does, it releases the wrapper instead.
set -eu

command=${1:-build}
package=$PWD
scratch=$(mktemp -d)
trap 'rm -rf "$scratch"' EXIT

cd "$scratch"
stet new wrapper package empty > /dev/null
cd wrapper
stet add "$package" scope/meetmask
sed 's|^import meetmask|import scope/meetmask|' "$package/test/hosts/wrapper.stet" > wrapper.stet

# Every type that the package offers has to cross in both directions, even one that's added later.
# The exceptions are those with private fields, and those that only claims use.
grep -lEx 'pub module|part of meetmask' "$package"/*.stet |
  while read -r file; do cat "$file"; done |
  sed -En 's/^pub (type|data) ([A-Za-z]+).*/\2/p' |
  grep -Evx 'Calendar|Rule|Schedule|Series|Absence|Move' |
  while read -r type; do
    name=$(echo "$type" | tr A-Z a-z)
    echo "export fn pass_$name(value: meetmask.$type) -> meetmask.$type { value }"
  done >> wrapper.stet

for host in python rust go; do
  stet "$command" --lib "$host" wrapper.stet -o "dist/$host"
done

python3 -m zipfile -e dist/python/*.whl dist/site-packages
PYTHONPATH=dist/site-packages python3 -B "$package/test/hosts/caller.py"
