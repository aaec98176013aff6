#!/bin/sh
# Proves and runs README.md's example in a new project. An importer repeats some proofs without
# proofs/found/, so one that only just passes here can stop its release. Run this from the top.
set -eu
package=$PWD
work=$(mktemp -d)
trap 'rm -rf "$work"' EXIT

mkdir "$work/errorbudget"
cp ./*.stet "$work/errorbudget"
cd "$work"
stet new app tool empty
cd app
stet add ../errorbudget local/errorbudget
rm -f src/main.tests
sed -n '/^```stet$/,/^```$/p' "$package/README.md" | grep -v '^```' > src/main.stet
stet prove --fresh
stet prove deps --fresh
stet run src/main.stet > output
grep -x 'page is firing' output
