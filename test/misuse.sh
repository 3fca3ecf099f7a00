#!/bin/sh
# A record that a pool couldn't hold safely is refused when the program is built.
set -e
mkdir -p tmp/misuse

# Builds a program that has the declarations $1, and whose `main` has the lines $2.
build() {
  cat > tmp/misuse/main.stet <<END
import dense_pool { Pool, Share }
const share = Share.percent(25)
$1
fn main() {
  $2
}
END
  stet build tmp/misuse/main.stet --dev -o tmp/misuse/main > tmp/misuse/log 2>&1
}

# The same, but the build has to fail with the words $3.
refused() {
  if build "$1" "$2"; then printf 'accepted:\n%s\n%s\n' "$1" "$2"; exit 1; fi
  grep -qF "$3" tmp/misuse/log || { cat tmp/misuse/log; exit 1; }
}

# Prints the lines that make a pool of $1 and sweep it.
sweeps() { echo "var pool = Pool($1, share); _ = pool.sweep()"; }

plain='data Ships { x: List<Int>, y: List<Int> }'
ruled="$plain where x.size == y.size"
no_where="Ships can't have a \`where\` in a pool"
ships='Ships { x: [], y: [] }'

build "$plain" "$(sweeps "$ships")"
refused 'data Ships { x: List<Int>, y: Int }' "$(sweeps 'Ships { x: [], y: 0 }')" \
  'fields are all Lists'
refused "$ruled" "$(sweeps "$ships")" "$no_where"
refused 'shared type Radio { calls: Int }
data Ships { radio: List<Radio> }' "$(sweeps 'Ships { radio: [] }')" "shared type that isn't locked"

appends="var pool = Pool($ships, share)
  pool.append(Ships { x: [1], y: [2] })
  Console.print(\"{pool.size()}\")"
build "$plain" "$appends"
[ "$(tmp/misuse/main)" = 1 ]
refused "$ruled" "$appends" "$no_where"

# Wherever the record is among the lists, making the pool is enough, so no other call can matter.
fleet='
data Fleet { name: List<Text>, ships: Ships }'
named="Fleet { name: [], ships: $ships }"
for lists in "$ships" "$named" "(List<u8>(), $ships)" "($named, List<u8>())"; do
  for pool in "Pool($lists, share)" "Pool.numbered($lists, share, 1)"; do
    makes="pool = $pool; Console.print(\"{pool.size()}\")"
    build "$plain$fleet" "$makes" || { cat tmp/misuse/log; exit 1; }
    refused "$ruled$fleet" "$makes" "$no_where"
  done
done

refused "$ruled
const pool = Pool.numbered($ships, share, 1)" 'Console.print("{pool.size()}")' "$no_where"

# A report sweeps lists that no pool has seen.
refused "$ruled" "var pool = Pool(List<u8>(), share), outside = $ships
  _ = pool.sweep_with_report().1.squeeze(edit outside)" "$no_where"
