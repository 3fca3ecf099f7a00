part of squeeze

// Whether the survivors among `done` items from `start` have moved back to `to`. What's before `to`
// and after those items is as it was.
spec fn has_moved<T: Exact>(
  before: [T],
  after: [T],
  start: Int,
  to: Int,
  survivors: u64,
  done: Int,
) -> Bool {
  0 <= to <= start
    and start + done <= before.size
    and after.size == before.size
    and (every at in 0..to { is_copied(before, at, after, at) })
    and (every at in start + done..before.size { is_copied(before, at, after, at) })
    and every k in 0..done {
      if has_bit(survivors, k) {
        is_copied(before, start + k, after, to + ones_below(survivors, k))
      }
    }
}

// Whether the survivors before `end` are in their places, and the items from there on are
// untouched.
spec fn has_packed<T: Exact>(original: [T], marks: Marks, items: [T], end: Int) -> Bool {
  opaque

  (every at in end..original.size { is_copied(original, at, items, at) }) and every at in 0..end {
    if not marks.is_hole(at) { is_copied(original, at, items, marks.survivors_before(at)) }
  }
}

// Whether `removed` has just the holes before `end`.
spec fn has_saved<T: Exact>(original: [T], marks: Marks, removed: [T], end: Int) -> Bool {
  removed.size == marks.holes_before(end) and every at in 0..end {
    if marks.is_hole(at) { is_copied(original, at, removed, marks.holes_before(at)) }
  }
}

// Whether `after` is `before`, and then the items at the first `count` offsets.
spec fn has_copied<T: Exact>(
  section: [T],
  offsets: [u8],
  count: Int,
  before: [T],
  after: [T],
) -> Bool {
  count <= offsets.size
    and after.size == before.size + count
    and (every at in 0..before.size { is_copied(before, at, after, at) })
    and every k in 0..count { is_copied(section, offsets[k], after, before.size + k) }
}

proof fn ones_are_below(word: u64, end: Int) {
  claim every k in 0..end {
    if has_bit(word, k) { ones_below(word, k) < ones_below(word, end) }
  }
}

proof fn row_moves<T: Exact>(
  before: [T],
  earlier: [T],
  after: [T],
  start: Int,
  to: Int,
  survivors: u64,
  done: Int,
  lanes: Int,
  live: u8,
) {
  spec kept = to + ones_below(survivors, done)

  require lanes == 4 or lanes == 8, 0 <= done <= 64 - lanes, start + done + lanes <= before.size
  require live == u8.wrap(survivors >> done) & u8((1 << lanes) - 1)
  require has_moved(before, earlier, start, to, survivors, done), after.size == earlier.size
  require every at in 0..after.size {
    kept <= at < kept + lanes or identical(after[at], earlier[at])
  }

  require every k in 0..lanes {
    identical(after[kept + k], earlier[start + done + Int(packing[live][k] & u8(lanes - 1))])
  }

  claim has_moved(before, after, start, to, survivors, done + lanes)
  claim ones_below(survivors, done + lanes) == ones_below(survivors, done) + live.count_ones()

  row_counts(survivors, done, lanes, live)
  packing_packs(live)
  ones_are_below(survivors, done)
  prove every k in done..done + lanes {
    if has_bit(survivors, k) {
      is_copied(before, start + k, after, to + ones_below(survivors, k))
    }
  } by {
    lane = ones_below(live, k - done)
    prove has_bit(live, k - done) and ones_below(survivors, k) == ones_below(survivors, done) + lane
  }
}

proof fn row_counts(survivors: u64, done: Int, lanes: Int, live: u8) {
  require lanes == 4 or lanes == 8, 0 <= done <= 64 - lanes
  require live == u8.wrap(survivors >> done) & u8((1 << lanes) - 1)
  claim every k in 0..lanes { has_bit(live, k) == has_bit(survivors, done + k) }
  claim every k in 0..=lanes {
    ones_below(survivors, done + k) == ones_below(survivors, done) + ones_below(live, k)
  }

  claim ones_below(live, lanes) == live.count_ones()

  counts_a_byte(live, lanes)
}

proof fn passes_holes<T: Exact>(
  before: [T],
  after: [T],
  start: Int,
  to: Int,
  survivors: u64,
  done: Int,
  next: Int,
) {
  require has_moved(before, after, start, to, survivors, done),
    0 <= done <= next,
    start + next <= before.size
  require every k in done..next { not has_bit(survivors, k) }
  claim has_moved(before, after, start, to, survivors, next)
  claim ones_below(survivors, next) == ones_below(survivors, done)
}

proof fn swap_moves<T: Exact>(
  before: [T],
  earlier: [T],
  after: [T],
  start: Int,
  to: Int,
  survivors: u64,
  done: Int,
) {
  spec kept = to + ones_below(survivors, done)

  require has_moved(before, earlier, start, to, survivors, done),
    done >= 0,
    after.size == earlier.size
  require is_copied(earlier, start + done, after, kept)
  require every at in 0..after.size {
    at == kept or at == start + done or identical(after[at], earlier[at])
  }

  claim has_moved(before, after, start, to, survivors, done + 1)
}

proof fn starts_at<T: Exact>(items: [T], marks: Marks, start: Int, first_hole: Int) {
  require items.size == marks.size(), marks.holes > 0
  require 0 <= start <= first_hole, marks.holes_before(first_hole) == 0
  claim start < items.size and marks.holes_before(start) == 0
  claim has_packed(items, marks, items, start) and has_saved(items, marks, [], start)
}

proof fn no_holes_no_change<T: Exact>(items: [T], marks: Marks) {
  require items.size == marks.size()
  claim if marks.holes == 0 { is_split(items, marks, items, []) }

  if marks.holes == 0 { counts_all_holes(marks, items.size) }
}

// Whether the first `count` offsets are in a section of this size, and a spare batch follows them.
spec fn are_inside(offsets: [u8], count: Int, size: Int) -> Bool {
  count + batch <= offsets.size and every k in 0..count { offsets[k] < size }
}

proof fn offsets_are_inside(mask: Mask, index: Int, count: Int) {
  spec start = index * word_bits
  spec first = mask.marks.holes_before(start)

  require 0 <= index < mask.words.size, index % section_words == 0
  require count
    == mask.words[index..min(index + section_words, mask.words.size)].sum(word => word.count_ones())

  claim first <= mask.offsets.size
    and are_inside(mask.offsets[first..], count, min(section_size, mask.size - start))

  last = min(index + section_words, mask.words.size)
  sums_words(mask.words, mask.marks, index, last)
  holes_fit(mask.marks, start)
  offsets_are_below(mask, start, last * word_bits)
}

proof fn offsets_are_below(mask: Mask, start: Int, end: Int) {
  require 0 <= start <= end <= start + section_size, start % section_size == 0
  claim every hole in mask.marks.holes_before(start)..mask.marks.holes_before(end) {
    hole < mask.offsets.size and start + mask.offsets[hole] < mask.size
  }

  if end > start { offsets_are_below(mask, start, end - 1) }
}

proof fn section_is_saved<T: Exact>(
  original: [T],
  mask: Mask,
  items: [T],
  before: [T],
  after: [T],
  index: Int,
  count: Int,
) {
  spec start = index * word_bits
  spec marks = mask.marks

  require 0 <= index < mask.words.size, index % section_words == 0
  require original.size == mask.size, items.size == mask.size, before.size <= mask.offsets.size
  require count
    == mask.words[index..min(index + section_words, mask.words.size)].sum(word => word.count_ones())
  require has_packed(original, marks, items, start), has_saved(original, marks, before, start)
  require has_copied(
    items[start..min(start + section_size, items.size)],
    mask.offsets[before.size..],
    count,
    before,
    after,
  )

  claim has_saved(original, marks, after, start + section_size)

  sums_words(mask.words, marks, index, min(index + section_words, mask.words.size))
  if index + section_words > mask.words.size {
    counts_all_holes(marks, mask.words.size * word_bits)
    counts_all_holes(marks, start + section_size)
  }

  places_below(marks, start + section_size)
  prove every at in start..start + section_size {
    if marks.is_hole(at) { is_copied(original, at, after, marks.holes_before(at)) }
  }
}

proof fn word_is_packed<T: Exact>(original: [T], mask: Mask, before: [T], after: [T], index: Int) {
  spec start = index * word_bits
  spec end = min(start + word_bits, mask.size)
  spec marks = mask.marks

  require 0 <= index < mask.words.size, original.size == mask.size
  require has_packed(original, marks, before, start)
  require has_moved(
    before,
    after,
    start,
    marks.survivors_before(start),
    ~mask.words[index],
    end - start,
  )

  claim has_packed(original, marks, after, end)
  claim marks.survivors_before(end)
    == marks.survivors_before(start) + ones_below(~mask.words[index], end - start)

  word = mask.words[index]
  counts_holes(marks, word, start, word_bits)
  counts_zeros(word)
  places_below(marks, start)
  prove every at in start..end {
    if not marks.is_hole(at) { is_copied(original, at, after, marks.survivors_before(at)) }
  } by {
    prove ones_below(~word, at - start)
      == marks.survivors_before(at) - marks.survivors_before(start)
  }
}

proof fn counts_zeros(word: u64) {
  claim every k in 0..64 { has_bit(~word, k) != has_bit(word, k) } by bits
  claim every k in 0..=64 { ones_below(~word, k) == k - ones_below(word, k) }
}

proof fn ends_split<T: Exact>(original: [T], marks: Marks, items: [T], removed: [T], end: Int) {
  require original.size == marks.size(), items.size == original.size, end >= items.size
  require has_packed(original, marks, items, items.size), has_saved(original, marks, removed, end)
  claim is_split(original, marks, items[..marks.survivors_before(items.size)], removed)

  counts_all_holes(marks, items.size)
}

proof fn splits_up_to<T: Exact>(items: [T], marks: Marks, kept: [T], removed: [T], end: Int) {
  require is_split(items, marks, kept, removed), 0 <= end <= items.size
  claim marks.survivors_before(end) <= kept.size and marks.holes_before(end) <= removed.size
  claim identical(kept[..marks.survivors_before(end)], those(items, marks, false, end))
  claim identical(removed[..marks.holes_before(end)], those(items, marks, true, end))

  if end > 0 { splits_up_to(items, marks, kept, removed, end - 1) }
}
