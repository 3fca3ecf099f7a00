// Closes the gaps in one list.
import masks
import ./bits { counts_a_byte, counts_all_ones, ones_below, ones_grow }
import ./marks { Marks, counts_all_holes, counts_grow, counts_holes, holes_fit, places_below }
import ./mask {
  Mask, batch, packing, packing_packs, section_size, section_words, sums_words, word_bits,
}

part proofs/squeeze

// The type of a list's items chooses how the list is squeezed. Every type that can be copied has
// an answer here, so callers never name this trait.
pub trait Item: Owned + Copy {
  // Roughly how long an item takes to squeeze, where a narrow number takes 1.
  const cost: Size

  // Takes the marked items out and returns them. Both parts keep their order.
  internal squeeze(edit items: List<Self>, mask: Mask) -> List<Self> uses nothing
    require items.size == mask.size
    claim is_split(old items, mask.marks, items, result)
}

// Numbers that are shuffled eight at a time.
trait Narrow: Plain {}
u8 is Narrow
i8 is Narrow
u16 is Narrow
i16 is Narrow
u32 is Narrow
i32 is Narrow
F32 is Narrow

every Narrow is Item {
  cost = 1

  fn squeeze(edit items: List<Self>, mask: Mask) -> List<Self> {
    by_shuffles<Self, Self, 8>(edit items, mask, item => item, lane => lane)
  }
}

// Numbers that are shuffled four at a time, since eight don't fit in a vector without AVX-512.
trait Wide: Plain {}
u64 is Wide
Int is Wide
F64 is Wide

every Wide is Item {
  cost = 2

  fn squeeze(edit items: List<Self>, mask: Mask) -> List<Self> {
    by_shuffles<Self, Self, 4>(edit items, mask, item => item, lane => lane)
  }
}

// Only a row of numbers is compiled to a shuffle, so Bools travel as bytes.
Bool is Item {
  cost = 1

  fn squeeze(edit items: List<Bool>, mask: Mask) -> List<Bool> {
    by_shuffles<Bool, u8, 8>(edit items, mask, item => u8(item), lane => lane != 0)
  }
}

// Records of numbers could be copied a little faster than they're swapped. But to find them, a
// block would have to look at their parts, and a caller who can't name the record wouldn't build.
every other type is Item {
  cost = 4

  fn squeeze(edit items: List<Self>, mask: Mask) -> List<Self> { by_swaps(edit items, mask) }
}

// How many items ahead to ask for. A long list comes from beyond the processor's own cache.
const read_ahead = 512

// Loads a row of items, shuffles its survivors to the front and stores it whole. The next store
// overwrites the lanes that weren't wanted. That's safe in place, because a store never ends past
// the row that was just loaded.
simd fn by_shuffles<T: Plain, Lane: Plain, lanes>(
  edit items: List<T>,
  mask: Mask,
  to_lane: fn(T) -> Lane,
  to_item: fn(Lane) -> T,
) -> List<T> {
  require lanes == 4 or lanes == 8
  require items.size == mask.size
  claim is_split(old items, mask.marks, items, result)
  claim never panics
  claim terminates

  by_words(edit items, mask, copy_holes, (edit all, start, to, survivors) => {
    spec before = all
    var kept = to
    for row_number in 0..word_bits / lanes {
      invariant kept == to + ones_below(survivors, row_number * lanes)
      invariant has_moved(before, all, start, to, survivors, row_number * lanes)

      spec earlier = all
      at = start + row_number * lanes
      live = u8.wrap(survivors >> (row_number * lanes)) & u8((1 << lanes) - 1)
      if row_number % 2 == 0 { all.prefetch(at + read_ahead) }

      // Each loop is one vector instruction. A row of bytes that's copied whole, or passed to a
      // helper, goes through the stack and takes seven times as long.
      filler = to_lane(all[at])
      var row = [filler; lanes], packed = [filler; lanes]
      for k in 0..lanes { row[k] = to_lane(all[at + k]) }
      for k in 0..lanes { packed[k] = row[Int(packing[live][k] & u8(lanes - 1))] }
      edit next = all[kept..kept + lanes]
      for k in 0..lanes { next[k] = to_item(packed[k]) }
      proof row_moves(before, earlier, all, start, to, survivors, row_number * lanes, lanes, live)
      kept += live.count_ones()
    }
  })
}

// For items that don't fit in a lane, such as records and texts. Survivors are swapped forward, so
// only the removed items are copied.
simd fn by_swaps<T: Owned + Copy>(edit items: List<T>, mask: Mask) -> List<T> {
  require items.size == mask.size
  claim is_split(old items, mask.marks, items, result)
  claim never panics
  claim terminates

  by_words(edit items, mask, push_holes, (edit all, start, to, survivors) => {
    spec before = all
    spec var done = 0
    var kept = to, live = survivors
    while live != 0 {
      invariant 0 <= done <= word_bits and kept == to + ones_below(survivors, done)
      invariant every k in 0..word_bits {
        has_bit(live, k) == (k >= done and has_bit(survivors, k))
      }

      invariant has_moved(before, all, start, to, survivors, done)

      at = start + masks.first_set_bit(live)
      all.prefetch(at + read_ahead)
      proof passes_holes(before, all, start, to, survivors, done, at - start)
      spec earlier = all
      all.swap(kept, at)
      proof swap_moves(before, earlier, all, start, to, survivors, at - start)
      spec done = at - start + 1
      kept += 1
      live = masks.clear_first_set_bit(live)
    }

    proof passes_holes(before, all, start, to, survivors, done, word_bits)
  })
}

// For each section, calls `save(section, offsets, count, edit removed)` to copy its holes out. Then
// it calls `pack(edit items, start, to, survivors)` for each of the section's words, which has to
// move the survivors among the 64 items from `start` back to `to`.
inline fn by_words<T: Owned + Copy>(
  edit items: List<T>,
  mask: Mask,
  save: fn([T], [u8], Size, edit List<T>),
  pack: fn(edit [T], Size, Size, u64),
) -> List<T> {
  require items.size == mask.size
  claim is_split(old items, mask.marks, items, result)

  proof no_holes_no_change(items, mask.marks)
  if mask.holes == 0 { return [] }
  var removed = List<T>()
  removed.reserve_exact(mask.holes + batch)
  first_word = mask.first_word_with_hole().round_down(section_words)
  whole_words = items.size / word_bits
  var kept: Size = first_word * word_bits
  proof starts_at(items, mask.marks, kept, mask.first_word_with_hole() * word_bits)
  for index in first_word..mask.words.size {
    invariant kept == mask.marks.survivors_before(min(index * word_bits, mask.size))
    invariant has_packed(old items, mask.marks, items, min(index * word_bits, mask.size))
    invariant has_saved(old items, mask.marks, removed, index.round_up(section_words) * word_bits)

    start = index * word_bits
    if index % section_words == 0 {
      count = mask.words[index..].first_items(section_words).sum(word => word.count_ones())
      spec saved = removed

      // Every earlier hole has been saved, so the next offsets are this section's.
      prove removed.size == mask.marks.holes_before(start)
      proof offsets_are_inside(mask, index, count)
      prove removed.size + count + batch <= mask.offsets.size

      save(
        items[start..].first_items(section_size),
        mask.offsets[removed.size..],
        count,
        edit removed,
      )

      proof section_is_saved(old items, mask, items, saved, removed, index, count)
    }

    survivors = ~mask.words[index]
    spec before = items
    spec to = kept
    if index < whole_words {
      pack(edit items, start, kept, survivors)
      proof counts_all_ones(survivors)
      kept += survivors.count_ones()
    } else {
      for bit in 0..items.size - start {
        invariant kept == to + ones_below(survivors, bit)
        invariant has_moved(before, items, start, to, survivors, bit)

        spec earlier = items
        items.swap(kept, start + bit)
        proof swap_moves(before, earlier, items, start, to, survivors, bit)
        kept += Int((survivors >> bit) & 1)
      }
    }

    proof word_is_packed(old items, mask, before, items, index)
  }

  proof ends_split(
    old items,
    mask.marks,
    items,
    removed,
    mask.words.size.round_up(section_words) * word_bits,
  )
  items.truncate(kept)
  removed
}

// Copies the items at the first `count` of these offsets. Any byte is inside a whole section, so
// only a short one has its offsets checked.
inline fn push_holes<T: Owned + Copy>(section: [T], offsets: [u8], count: Size, edit out: List<T>) {
  require count <= offsets.size
  require section.size == section_size or offsets[..count].all(offset => offset < section.size)
  claim has_copied(section, offsets, count, old out, out)

  for offset in offsets[..count] { out.push(section[offset]) }
}

// The same for numbers. It's faster to copy whole batches, and then drop the extra items.
inline fn copy_holes<T: Plain>(section: [T], offsets: [u8], count: Size, edit out: List<T>) {
  require count + batch <= offsets.size
  require section.size == section_size or offsets[..count].all(offset => offset < section.size)
  claim has_copied(section, offsets, count, old out, out)

  if section.size != section_size { return push_holes(section, offsets, count, edit out) }

  end = out.size + count
  for first in 0..count by batch {
    from = offsets[first..first + batch]
    var row = [section[0]; batch]
    for k in 0..batch { row[k] = section[from[k]] }
    out.extend(row)
  }

  out.truncate(end)
}

// Whether each item went to `kept` or to `removed` as its mark says, next to the last one that went
// there, and they have nothing else.
pub spec fn is_split<T: Exact>(items: [T], marks: Marks, kept: [T], removed: [T]) -> Bool {
  items.size == marks.size()
    and kept.size == marks.size() - marks.holes
    and removed.size == marks.holes
    and every at in 0..items.size {
      if marks.is_hole(at) {
        is_copied(items, at, removed, marks.holes_before(at))
      } else {
        is_copied(items, at, kept, marks.survivors_before(at))
      }
    }
}

// Whether both lists have an item at their position, and it's the same one.
pub spec fn is_copied<T: Exact>(source: [T], at: Int, target: [T], to: Int) -> Bool {
  0 <= at < source.size and 0 <= to < target.size and identical(source[at], target[to])
}

// The same rule without positions, as a check on how those are worked out.
pub proof fn split_is_two_filters<T: Exact>(items: [T], marks: Marks, kept: [T], removed: [T]) {
  require is_split(items, marks, kept, removed)
  claim identical(kept, those(items, marks, false, items.size))
  claim identical(removed, those(items, marks, true, items.size))

  splits_up_to(items, marks, kept, removed, items.size)
}

// The items before `end` that are holes, or those that aren't, in order.
spec fn those<T: Exact>(items: [T], marks: Marks, are_holes: Bool, end: Int) -> [T] {
  require 0 <= end <= items.size

  range_list(0, end).filter(at => marks.is_hole(at) == are_holes).map(at => items[at])
}
