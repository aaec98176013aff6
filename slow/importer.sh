#!/bin/sh
# Proves, releases and runs README.md's examples in a new project. An importer repeats some proofs
# without proofs/found/, so one that only just passes here can stop its release. Run this from the
# top.
set -eu
package=$PWD
work=$(mktemp -d)
trap 'rm -rf "$work"' EXIT

mkdir "$work/errorbudget"
cp ./*.stet "$work/errorbudget"
cd "$work"
stet new app tool empty
cd app
stet add ../errorbudget local/errorbudget
rm -f src/main.tests

# Takes the example's number, and a line that it should print.
try_example() {
  awk -v wanted="$1" '/^```/ { inside = /stet/ && ++seen == wanted; next } inside' \
    "$package/README.md" > src/main.stet
  stet prove --fresh
  stet prove deps --fresh
  stet release
  out/main > output
  grep -x "$2" output
}

try_example 1 'page is firing'
try_example 2 '1 of 3 failed'
