// Closes the gaps in one list.
import masks
import ./mask { Mask, word_bits }

// The type of a list's items chooses how the list is squeezed. Every type that can be copied has
// an answer here, so callers never name this trait.
pub trait Item: Owned + Copy {
  // Takes the marked items out and returns them. Both parts keep their order.
  internal squeeze(edit items: List<Self>, mask: Mask) -> List<Self>
}

// Numbers that are shuffled eight at a time.
trait Narrow: Plain {}
u8 is Narrow
i8 is Narrow
u16 is Narrow
i16 is Narrow
u32 is Narrow
i32 is Narrow
F32 is Narrow

every Narrow is Item {
  fn squeeze(edit items: List<Self>, mask: Mask) -> List<Self> {
    by_shuffles<Self, Self, 8>(edit items, mask, item => item, lane => lane)
  }
}

// Numbers that are shuffled four at a time, since eight don't fit in a vector without AVX-512.
trait Wide: Plain {}
u64 is Wide
Int is Wide
F64 is Wide

every Wide is Item {
  fn squeeze(edit items: List<Self>, mask: Mask) -> List<Self> {
    by_shuffles<Self, Self, 4>(edit items, mask, item => item, lane => lane)
  }
}

// Only a row of numbers is compiled to a shuffle, so Bools travel as bytes.
Bool is Item {
  fn squeeze(edit items: List<Bool>, mask: Mask) -> List<Bool> {
    by_shuffles<Bool, u8, 8>(edit items, mask, item => u8(item), lane => lane != 0)
  }
}

every other type is Item {
  fn squeeze(edit items: List<Self>, mask: Mask) -> List<Self> { by_swaps(edit items, mask) }
}

// For each mask of eight lanes, the shuffle that packs its set lanes at the front.
const packing: [[u8; 8]; 256] = packing_table()

fn packing_table() -> [[u8; 8]; 256] {
  var shuffles = [[u8(0); 8]; 256]
  for mask in 0..256 {
    var packed = 0
    for lane in 0..8 {
      if ((mask >> lane) & 1) == 1 {
        shuffles[mask][packed] = u8(lane)
        packed += 1
      }
    }
  }

  shuffles
}

// Loads a row of items and shuffles it twice, once for its survivors and once for its holes. Each
// result is stored whole, and the next store overwrites the lanes that weren't wanted. That's safe
// in place, because the survivors' store never ends past the row that was just loaded.
simd fn by_shuffles<T: Plain, Lane: Plain, lanes>(
  edit items: List<T>,
  mask: Mask,
  to_lane: fn(T) -> Lane,
  to_item: fn(Lane) -> T,
) -> List<T> {
  require lanes == 4 or lanes == 8
  require items.size == mask.size
  tested claim identical(items, those(old items, mask, false))
  tested claim identical(result, those(old items, mask, true))

  if mask.holes == 0 { return [] }
  var removed = List.filled(mask.holes + lanes, items[0])  // The last store needs a whole row.
  all_lanes = u8((1 << lanes) - 1)
  first_word = mask.first_word_with_hole()
  whole_words = items.size / word_bits
  var kept: Size = first_word * word_bits, gone: Size = 0
  for index in first_word..whole_words {
    word = mask.words[index]
    for row_number in 0..word_bits / lanes {
      at = index * word_bits + row_number * lanes
      dead = u8.wrap(word >> (row_number * lanes)) & all_lanes
      live = dead ^ all_lanes

      // Each loop is one vector instruction. A row of bytes that's copied whole, or passed to a
      // helper, goes through the stack and takes seven times as long.
      filler = to_lane(items[at])
      var row = [filler; lanes], survivors = [filler; lanes], leavers = [filler; lanes]
      for k in 0..lanes { row[k] = to_lane(items[at + k]) }
      for k in 0..lanes { survivors[k] = row[Int(packing[live][k] & u8(lanes - 1))] }
      for k in 0..lanes { leavers[k] = row[Int(packing[dead][k] & u8(lanes - 1))] }
      edit next_kept = items[kept..kept + lanes]
      for k in 0..lanes { next_kept[k] = to_item(survivors[k]) }
      edit next_gone = removed[gone..gone + lanes]
      for k in 0..lanes { next_gone[k] = to_item(leavers[k]) }

      kept += live.count_ones()
      gone += dead.count_ones()
    }
  }

  for at in whole_words * word_bits..items.size {
    if mask.has(at) {
      removed[gone] = items[at]
      gone += 1
    } else {
      items[kept] = items[at]
      kept += 1
    }
  }

  items.truncate(kept)
  removed.truncate(gone)
  removed
}

// For items that don't fit in a lane, such as records and texts. Survivors are swapped forward, so
// only the removed items are copied.
fn by_swaps<T: Owned + Copy>(edit items: List<T>, mask: Mask) -> List<T> {
  require items.size == mask.size
  tested claim identical(items, those(old items, mask, false))
  tested claim identical(result, those(old items, mask, true))

  if mask.holes == 0 { return [] }
  var removed = List<T>()
  removed.reserve_exact(mask.holes)
  first_word = mask.first_word_with_hole()
  var kept: Size = first_word * word_bits
  for index in first_word..mask.words.size {
    start = index * word_bits
    in_list = u64.max_value() >> max(0, start + word_bits - items.size)
    var dead = mask.words[index], live = ~dead & in_list

    // The holes go first, since the swaps move them.
    while dead != 0 {
      removed.push(items[start + masks.first_set_bit(dead)])
      dead = masks.clear_first_set_bit(dead)
    }

    while live != 0 {
      items.swap(kept, start + masks.first_set_bit(live))
      kept += 1
      live = masks.clear_first_set_bit(live)
    }
  }

  items.truncate(kept)
  removed
}

// The items that are holes, or those that aren't, in order.
spec fn those<T: Exact>(items: [T], mask: Mask, are_holes: Bool) -> [T] {
  range_list(0, items.size).filter(at => mask.has(at) == are_holes).map(at => items[at])
}
