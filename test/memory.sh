#!/bin/sh
# Measures what the pools of tests/waves.tests hold, to the byte, and prints the figures.
set -e
ballast=400000000

# Prints the bytes that the pool of the function $1 holds, given the arguments $2.
weigh() {
  peak=$(stet eval tests/waves.tests --cost "$1($2, $ballast) > 0" |
    sed -n '1{/=> true/!q}; s/.* \([0-9][0-9]*\) bytes of heap at most.*/\1/p')
  [ "${peak:-0}" -gt $ballast ] || { echo "couldn't weigh $*" >&2; exit 1; }
  echo $((peak - ballast))
}

# Prints the bytes that a pool of $1 entries and $2 handles holds at stage $4 of the wave $3.
held() { weigh weigh "$1, $2, :$3, :$4"; }

# That pool may hold $4 more bytes after a trim than it did before the wave.
check() {
  before=$(held "$1" "$2" "$3" before)
  swept=$(held "$1" "$2" "$3" swept)
  trimmed=$(held "$1" "$2" "$3" trimmed)
  echo "$1 entries, $2 handles, $3: $before bytes before, $swept swept, $trimmed trimmed"
  [ $((trimmed - before)) -le "$4" ] || { echo "that's over $4 more"; exit 1; }
}

check 1000 1000 plain 64000
check 1000 0 plain 64000
check 1000000 0 plain 64000
check 1000000 1 plain 64000
check 1000 1000 ragged 64000
check 1000 1000 last_dies_later 64000
check 1000 1000 last_remains $((5000000 / 64 * 40))

# A game of $1 steps, with a trim after every $2, ends within 64 KB of one that had no wave.
check_game() {
  calm=$(weigh weigh_game "$1, $2, :no_wave")
  for visit in bare_wave held_wave; do
    trimmed=$(weigh weigh_game "$1, $2, :$visit")
    echo "$1 steps, a trim every $2, $visit: $trimmed bytes, and $calm with no wave"
    [ $((trimmed - calm)) -le 64000 ] || { echo "that's over 64000 more"; exit 1; }
  done
}

check_game 600 600
check_game 6000 600
check_game 36000 36000
