#!/bin/sh
# An importer has to grant randomness for `Pool(…)`, and nothing for `Pool.numbered`.
set -e
. test/common/importer.sh

# Builds a program that makes two pools, by $1 and $2, and looks up a handle of each in both.
build() {
  cat > src/main.stet <<END
import games/dense_pool { Pool, Share }
data Ships { name: List<Text>, fuel: List<u16> }
fn main() {
  ships = Ships { name: ["Gull", "Hawk"], fuel: [1, 9] }
  share = Share.percent(25)
  var one = $1, two = $2
  for handle in [one.handle_at(0), two.handle_at(0)] {
    Console.print("{one.find(handle) else -1} {two.find(handle) else -1}")
  }
}
END
  stet build src/main.stet --dev -o main > log 2>&1
}

tells_apart() {
  build "$1" "$2" || { cat log; exit 1; }
  printed=$(./main)
  [ "$printed" = "$(printf '0 -1\n-1 0')" ] || { echo "$1 and $2 gave: $printed"; exit 1; }
}

tells_apart 'Pool.numbered(ships, share, 1)' 'Pool.numbered(ships, share, 2)'

if build 'Pool(ships, share)' 'Pool(ships, share)'; then echo "built with no grant"; exit 1; fi
grep -qF 'needs `may use Random`' log || { cat log; exit 1; }

grant_random
tells_apart 'Pool(ships, share)' 'Pool(ships, share)'
