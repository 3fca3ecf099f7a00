part of bits

pub proof fn counts_all_ones(word: u64) { claim ones_below(word, 64) == word.count_ones() }

pub proof fn counts_a_byte(byte: u8, end: Int) {
  require 0 <= end <= 8, byte < 1 << end
  claim ones_below(byte, end) == byte.count_ones()

  low_bits_count(byte, byte, end)
}

// A word that has just the bits of another below `end` has as many as that has there.
pub proof fn low_bits_count(word: u64, low: u64, end: Int) {
  require 0 <= end <= 64
  require every k in 0..64 { has_bit(low, k) == (k < end and has_bit(word, k)) }
  claim low.count_ones() == ones_below(word, end)

  counts_all_ones(low)
  prove every k in 0..=64 { ones_below(low, k) == ones_below(word, min(k, end)) }
}

// The rest is about `deposit`. Packing moves each place down by the number of gaps below it, and
// each round handles one binary digit of that number.
spec fn gaps_below(places: u64, bit: Int) -> Int { bit - ones_below(places, bit) }

type Round = Int where 0 <= it <= 6

// Where a place is after this many rounds of packing.
spec fn spot(places: u64, bit: Int, rounds: Round) -> Int {
  opaque

  bit - gaps_below(places, bit) % (1 << rounds)
}

spec fn moves(places: u64, bit: Int, round: Round) -> Bool {
  opaque

  gaps_below(places, bit) / (1 << round) % 2 == 1
}

spec fn counts_gaps(gaps: u64, places: u64, rounds: Round) -> Bool {
  opaque

  every k in 0..64 {
    ones_below(gaps, k + 1) == gaps_below(places, k) / (1 << rounds)
  }
}

spec fn is_packed(packed: u64, places: u64, rounds: Round) -> Bool {
  opaque

  every k in 0..64 {
    if has_bit(places, k) { has_bit(packed, spot(places, k, rounds)) }
  }
}

spec fn are_movers(movers: u64, places: u64, round: Round) -> Bool {
  opaque

  every k in 0..64 {
    if has_bit(places, k) {
      has_bit(movers, spot(places, k, round)) == moves(places, k, round)
    }
  }
}

spec fn is_spread(spread: u64, bits: u64, places: u64, rounds: Round) -> Bool {
  every k in 0..64 {
    if has_bit(places, k) {
      has_bit(spread, spot(places, k, rounds)) == has_bit(bits, ones_below(places, k))
    }
  }
}

pub proof fn ones_grow(word: u64, low: Int, high: Int) {
  require low <= high
  claim ones_below(word, low) <= ones_below(word, high) <= ones_below(word, low) + high - low
}

proof fn spot_moves(places: u64, bit: Int, round: Round) {
  require 0 <= bit < 64, round < 6

  spec here = spot(places, bit, round)
  spec next = spot(places, bit, round + 1)

  claim 0 <= next <= here <= bit
  claim next == if moves(places, bit, round) { here - (1 << round) } else { here }
  claim moves(places, here, round) == moves(places, bit, round)

  ones_grow(places, here, bit)
}

proof fn gaps_start(places: u64) {
  claim counts_gaps(~places <<% 1, places, 0) and is_packed(places, places, 0)

  gaps = ~places <<% 1
  prove every k in 0..64 { has_bit(gaps, k) == (k > 0 and not has_bit(places, k - 1)) } by bits
}

proof fn parity_halves(gaps: u64, is_odd: u64, bit: Int) {
  require is_odd ^ (is_odd <<% 1) == gaps, 0 <= bit < 64
  claim has_bit(is_odd, bit) == (ones_below(gaps, bit + 1) % 2 == 1)
  claim ones_below(gaps & ~is_odd, bit + 1) == ones_below(gaps, bit + 1) / 2

  prove has_bit(is_odd, bit) == (has_bit(gaps, bit) != has_bit(is_odd, bit - 1)) by bits
  prove has_bit(gaps & ~is_odd, bit) == (has_bit(gaps, bit) and not has_bit(is_odd, bit)) by bits

  if bit > 0 { parity_halves(gaps, is_odd, bit - 1) }
}

proof fn packing_round(places: u64, round: Round, gaps: u64, is_odd: u64, packed: u64) {
  require round < 6, is_odd ^ (is_odd <<% 1) == gaps
  require counts_gaps(gaps, places, round), is_packed(packed, places, round)

  spec movers = is_odd & packed
  spec next = (packed ^ movers) | (movers >> (1 << round))

  claim counts_gaps(gaps & ~is_odd, places, round + 1)
  claim are_movers(movers, places, round) and is_packed(next, places, round + 1)

  prove every k in 0..64 {
    ones_below(gaps & ~is_odd, k + 1) == gaps_below(places, k) / (1 << (round + 1))
      and has_bit(is_odd, k) == moves(places, k, round)
  } by {
    parity_halves(gaps, is_odd, k)
    prove ones_below(gaps, k + 1) == gaps_below(places, k) / (1 << round)
  }

  prove every k in 0..64 {
    if has_bit(places, k) {
      has_bit(movers, spot(places, k, round)) == moves(places, k, round)
        and has_bit(next, spot(places, k, round + 1))
    }
  } by {
    spot_moves(places, k, round)
    bit_is_packed(packed, is_odd, spot(places, k, round), 1 << round)
  }
}

proof fn bit_is_packed(packed: u64, is_odd: u64, bit: Lane64, distance: Lane64) {
  spec movers = is_odd & packed
  spec to = if has_bit(is_odd, bit) { bit - distance } else { bit }

  claim if has_bit(packed, bit) and to >= 0 {
    has_bit(movers, bit) == has_bit(is_odd, bit)
      and has_bit((packed ^ movers) | (movers >> distance), to)
  } by bits
}

proof fn spreading_starts(bits: u64, places: u64) { claim is_spread(bits, bits, places, 6) }

proof fn spreading_round(bits: u64, places: u64, round: Round, movers: u64, spread: u64) {
  require round < 6, are_movers(movers, places, round), is_spread(spread, bits, places, round + 1)

  spec next = (spread & ~movers) | ((spread <<% (1 << round)) & movers)

  claim is_spread(next, bits, places, round)

  prove every k in 0..64 {
    if has_bit(places, k) {
      has_bit(next, spot(places, k, round)) == has_bit(spread, spot(places, k, round + 1))
    }
  } by {
    spot_moves(places, k, round)
  }
}
