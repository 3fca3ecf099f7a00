// Finds and places bits by their rank among the set bits of a word.
import masks { Lane64 }

// Returns how many of the bits below this one are set.
pub inline fn rank(word: u64, bit: Lane64) -> Size {
  (word & ~(u64.max_value() <<% bit)).count_ones()
}

// Returns the set bit that has `n` others below it. It's a binary search with no branches.
pub fn select(word: u64, n: Size) -> Lane64 {
  require n < word.count_ones()

  var bit: Lane64 = 0
  for round in reverse 0..6 {
    higher = bit | (1 << round)
    bit |= Int(rank(word, higher) <= n) << round
  }

  bit
}

// Spreads the low bits of `bits` over the set bits of `places`, in order, as x86's PDEP does. It
// has no branches or tables, so a loop of these can be vectorized. See Hacker's Delight, section
// 7-5.
pub inline fn deposit(bits: u64, places: u64) -> u64 {
  // Work out how `places` would be packed, in moves of 1, 2, 4, 8, 16 and 32 bits.
  var movers = [u64(0); 6], packed = places, gaps = ~places <<% 1
  for round in 0..6 {
    var is_odd = gaps
    for step in 0..6 { is_odd ^= is_odd <<% (1 << step) }
    movers[round] = is_odd & packed
    packed = (packed ^ movers[round]) | (movers[round] >> (1 << round))
    gaps &= ~is_odd
  }

  // Then make those moves backward.
  var spread = bits
  for round in reverse 0..6 {
    spread = (spread & ~movers[round]) | ((spread <<% (1 << round)) & movers[round])
  }

  spread & places
}
