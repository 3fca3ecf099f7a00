#!/bin/sh
# A record that a pool couldn't sweep safely is refused when the program is built.
set -e
mkdir -p tmp/misuse

# Builds a program that sweeps a pool of `Ships`, which $1 declares and $2 fills.
build() {
  cat > tmp/misuse/main.stet <<END
import dense_pool { Pool, Share }
$1
fn main() {
  var pool = Pool(Ships { $2 }, Share.percent(10))
  _ = pool.sweep()
}
END
  stet build tmp/misuse/main.stet --dev -o tmp/misuse/main > tmp/misuse/log 2>&1
}

# The same, but the build has to fail with the words $3.
refused() {
  if build "$1" "$2"; then echo "accepted: $1"; exit 1; fi
  grep -qF "$3" tmp/misuse/log || { cat tmp/misuse/log; exit 1; }
}

build 'data Ships { x: List<Int>, y: List<Int> }' 'x: [], y: []'
refused 'data Ships { x: List<Int>, y: Int }' 'x: [], y: 0' 'fields are all Lists'
refused 'data Ships { x: List<Int>, y: List<Int> } where x.size == y.size' 'x: [], y: []' \
  "can't have a \`where\` in a pool"
refused 'shared type Radio { calls: Int }
data Ships { radio: List<Radio> }' 'radio: []' "shared type that isn't locked"
