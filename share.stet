// The rule for when a sweep is worth its cost.

// A library for Python, Rust or Go couldn't take a Share from a private module.
pub module

// A share of a pool's entries. It's an exact fraction, so no rounding can start a sweep early.
pub data Share { parts: u32, whole: u32 } where 0 < whole, parts <= whole

// `Share(1, 200)` is half of one percent.
pub fn Share.new(parts: u32, whole: u32) -> Share {
  require 0 < whole, parts <= whole
  claim result.parts == parts and result.whole == whole

  Share { parts, whole }
}

pub fn Share.percent(percent: u32) -> Share {
  require percent <= 100
  claim result.parts == percent and result.whole == 100

  Share(percent, 100)
}

// Whether `holes` out of `size` entries is more than this share.
pub fn Share.is_exceeded(self, holes: Size, size: Size) -> Bool {
  claim result == (holes * @whole > size * @parts)

  // Nobody pays for a sweep that would remove nothing.
  claim if result { holes > 0 }

  // Dead entries can't fill a pool for good, unless its owner asked for that.
  claim if holes == size and size > 0 and @parts < @whole { result }

  i128(holes) * i128(@whole) > i128(size) * i128(@parts)
}
