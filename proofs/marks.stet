part of marks

pub proof fn counts_grow(marks: Marks, low: Int, high: Int) {
  require 0 <= low <= high
  claim marks.holes_before(low) <= marks.holes_before(high)
  claim marks.survivors_before(low) <= marks.survivors_before(high)
}

// Each entry before `end` has a place that's below the count there.
pub proof fn places_below(marks: Marks, end: Int) {
  claim every at in 0..end {
    if marks.is_hole(at) {
      marks.holes_before(at) < marks.holes_before(end)
    } else {
      marks.survivors_before(at) < marks.survivors_before(end)
    }
  }
}

pub proof fn counts_all_holes(marks: Marks, end: Int) {
  require end >= marks.size()
  claim marks.holes_before(end) == marks.holes
}

// Counting a word's bits counts its holes.
pub proof fn counts_holes(marks: Marks, word: u64, start: Int, count: Int) {
  require start >= 0, 0 <= count <= 64, marks.shows_holes(word, start, count)
  claim every k in 0..=count {
    marks.holes_before(start + k) == marks.holes_before(start) + ones_below(word, k)
  }

  claim if count == 64 {
    marks.holes_before(start + 64) == marks.holes_before(start) + word.count_ones()
  }
}

// A sweep leaves a survivor inside the pool, and a position past the pool's end stays past it.
pub proof fn survivors_fit(marks: Marks) {
  claim every at: Int {
    if at >= 0 and not marks.is_hole(at) {
      0 <= marks.survivors_before(at)
        and (marks.survivors_before(at) < marks.size() - marks.holes) == (at < marks.size())
    }
  }
}

pub proof fn holes_fit(marks: Marks, end: Int) {
  require end >= 0
  claim marks.holes_before(end) <= marks.holes

  counts_all_holes(marks, end + marks.size())
}
