// Finds and places bits by their rank among the set bits of a word.
import masks { Lane64 }

part proofs/bits

// The plain version of `rank`, which the claims here are stated in.
pub spec fn ones_below(word: u64, bit: Int) -> Int {
  claim 0 <= result <= max(bit, 0)

  if bit <= 0 { 0 } else { ones_below(word, bit - 1) + Int(has_bit(word, bit - 1)) }
}

// Returns how many of the bits below this one are set.
pub inline fn rank(word: u64, bit: Lane64) -> Size {
  claim result == ones_below(word, bit)

  proof low_bits_count(word, word & ~(u64.max_value() <<% bit), bit)
  (word & ~(u64.max_value() <<% bit)).count_ones()
}

// Returns the set bit that has `n` others below it. It's a binary search with no branches.
pub fn select(word: u64, n: Size) -> Lane64 {
  require n < word.count_ones()
  claim has_bit(word, result) and ones_below(word, result) == n

  var bit: Lane64 = 0
  for round in reverse 0..6 {
    invariant bit % (1 << round) == 0
    invariant ones_below(word, bit) <= n < ones_below(word, bit + (1 << round))

    higher = bit | (1 << round)
    prove higher == bit + (1 << round)
    spec before = bit
    bit |= Int(rank(word, higher) <= n) << round
    prove bit == if ones_below(word, higher) <= n { higher } else { before }
  }

  bit
}

// Spreads the low bits of `bits` over the set bits of `places`, in order, as x86's PDEP does. It
// has no branches or tables, so a loop of these can be vectorized. See Hacker's Delight, section
// 7-5.
pub inline fn deposit(bits: u64, places: u64) -> u64 {
  claim every k in 0..64 {
    has_bit(result, k) == (has_bit(places, k) and has_bit(bits, ones_below(places, k)))
  }

  // Work out how `places` would be packed, in moves of 1, 2, 4, 8, 16 and 32 bits.
  var movers = [u64(0); 6], packed = places, gaps = ~places <<% 1
  proof gaps_start(places)
  for round in 0..6 {
    // Each round moves a place down by one binary digit of the number of gaps below it.
    invariant counts_gaps(gaps, places, round) and is_packed(packed, places, round)
    invariant every earlier in 0..round { are_movers(movers[earlier], places, earlier) }

    is_odd = running_parity(gaps)
    proof packing_round(places, round, gaps, is_odd, packed)
    movers[round] = is_odd & packed
    packed = (packed ^ movers[round]) | (movers[round] >> (1 << round))
    gaps &= ~is_odd
  }

  // Then make those moves backward.
  var spread = bits
  proof spreading_starts(bits, places)
  for round in reverse 0..6 {
    // Each bit is where its place was after this many rounds of packing.
    invariant is_spread(spread, bits, places, round)

    proof spreading_round(bits, places, round, movers[round], spread)
    spread = (spread & ~movers[round]) | ((spread <<% (1 << round)) & movers[round])
  }

  spread & places
}

// Sets each bit that has an odd number of set bits at or below it.
inline fn running_parity(word: u64) -> u64 {
  claim result ^ (result <<% 1) == word by bits

  var is_odd = word
  for step in 0..6 { is_odd ^= is_odd <<% (1 << step) }
  is_odd
}
