#!/bin/sh
# A library that imports the package can be released. That proves just some of the package's claims,
# without the help of the rest, so it can fail where `stet prove` passes here.
set -e
package=$PWD
project=$(mktemp -d)
trap 'rm -rf "$project"' EXIT
cd "$project"
stet new . tool empty > /dev/null
stet add "$package" games/dense_pool > /dev/null 2>&1
sed 's|^import dense_pool|import games/dense_pool|' "$package/tests/hosts/waves.stet" > src/waves.stet
stet release src/waves.stet --lib js -o out > log 2>&1 || { cat log; exit 1; }
