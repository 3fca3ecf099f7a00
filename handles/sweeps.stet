// Moves the blocks along with their entries when the pool is swept.
part of handles

const row_size = 32

// Follows a sweep: drops the lanes of the marked entries, moves each block to its new start, and
// frees the blocks that are left empty.
pub fn HandleTable.follow_sweep(edit self, mask: Mask) {
  claim every ticket: Ticket { @find(ticket) == mask.marks.moved((old self).find(ticket)) }
  claim every ticket: Ticket {
    @has_made_block_for(ticket) == (old self).has_made_block_for(ticket)
  }

  claim @taken == old @taken

  first_word = mask.first_word_with_hole()
  proof nothing_moves_early(self, mask.marks, first_word)
  if mask.holes == 0 or first_word >= @directory.size { return }

  first = Size(@directory[first_word])
  proof chain_is_sorted(@slots, @order, @covered)
  drop_lanes(edit @slots, @order[first..], mask)
  var kept = first, start = @slots[@order[first]].start
  @directory.push(0)  // The last block may start past the last 64th position.
  spec dropped = @slots
  proof relinking_starts(old self, @slots, first_word)
  proof following_starts(old self, dropped, mask.marks, first_word)
  for index in first..@order.size {
    // Each block before `index` has its new start, and `start` is where the next one goes.
    invariant are_following(old self, dropped, @slots, mask.marks, index, start)

    // The blocks that aren't empty are packed into `order`, behind the one that's being read.
    invariant first <= kept <= index and @order.size == old @order.size
    invariant kept + @vacant.count <= index + old @vacant.count
    invariant every later in index..@order.size { @order[later] == (old @order)[later] }
    invariant is_relinking(
      @slots,
      @order[..kept],
      @directory,
      @vacant,
      start,
      (old @order)[index..],
    )

    spec (slots, order, directory, vacant) = (@slots, @order[..kept], @directory, @vacant)
    spec pending = (old @order)[index..]
    proof block_follows(old self, dropped, @slots, mask.marks, index, start)
    slot = @order[index]
    edit block = @slots[slot]
    block.start = start

    // Without this step, the first invariant takes a long search, which importers have to repeat.
    prove are_following(old self, dropped, @slots, mask.marks, index + 1, block.end())
    if block.present != 0 {
      // Of the blocks that write here, the last is the one that has this 64th position.
      @directory[start.ceil_div(word_bits)] = u32(kept)
      @order[kept] = slot
      kept += 1
      proof block_is_kept(slots, order, directory, vacant, start, pending, block)
      start = block.end()
    } else {
      prove block.end() == start
      vacate(edit @vacant, slot, block.generation)
      proof block_is_freed(slots, order, directory, vacant, start, pending, block, @vacant)
    }
  }

  proof tickets_follow(old self, dropped, @slots, mask.marks, start)
  @order.truncate(kept)
  @covered = start
  @directory.truncate(start.ceil_div(word_bits))
}

// Clears the lanes of the marked entries, for a row of blocks at a time.
simd fn drop_lanes(edit slots: [Block], order: [u32], mask: Mask) {
  proved require are_distinct(order), every slot in order { slot < slots.size }
  claim only_lost_lanes(old slots, slots)
  claim have_dropped(old slots, slots, order, mask.marks)

  simd512.enable()
  for row_number in 0..order.size.ceil_div(row_size) {
    invariant have_dropped(
      old slots,
      slots,
      order[..min(row_number * row_size, order.size)],
      mask.marks,
    )

    first = row_number * row_size
    row = order[first..].first_items(row_size)
    dropped = hole_lanes(slots, row, mask)
    for k, slot in row {
      invariant have_dropped(old slots, slots, order[..first + k], mask.marks)

      slots[slot].present &= ~dropped[k]
    }
  }
}

// Returns the lanes of the marked entries, for each block in a row.
inline fn hole_lanes(slots: [Block], row: [u32], mask: Mask) -> [u64; row_size] {
  proved require row.size <= row_size, every slot in row { slot < slots.size }
  claim every k in 0..row.size { are_hole_lanes(result[k], slots[row[k]], mask.marks) }

  var holes = [u64(0); row_size], present = [u64(0); row_size], lanes = [u64(0); row_size]
  for k, slot in row {
    invariant every i in 0..k {
      row[i] < slots.size
        and present[i] == slots[row[i]].present
        and mask.marks.shows_holes(holes[i], slots[row[i]].start, word_bits)
    }

    holes[k] = mask.word_from(slots[slot].start)
    present[k] = slots[slot].present
  }

  for k in 0..row.size { lanes[k] = deposit(holes[k], present[k]) }

  lanes
}

// Whether the listed slots have lost just the lanes of their marked entries, and that's all.
spec fn have_dropped(before: [Block], after: [Block], order: [u32], marks: Marks) -> Bool {
  after.size == before.size and every slot, block in before {
    if is_listed(slot, order) {
      has_lost_holes(block, after[slot], marks)
    } else {
      after[slot] == block
    }
  }
}

spec fn has_lost_holes(before: Block, after: Block, marks: Marks) -> Bool {
  opaque

  after.start == before.start
    and after.generation == before.generation
    and every lane in 0..word_bits {
      has_bit(after.present, lane)
        == (has_bit(before.present, lane) and not marks.is_hole(before.position(lane)))
    }
}

// Whether the blocks have the same generations as before, and have gained no lanes.
spec fn only_lost_lanes(before: [Block], after: [Block]) -> Bool {
  after.size == before.size and every slot in 0..after.size {
    after[slot].generation == before[slot].generation
      and (after[slot].present & ~before[slot].present) == 0
  }
}

spec fn are_distinct(slots: [u32]) -> Bool {
  every j in 0..slots.size {
    every i in 0..j { slots[i] != slots[j] }
  }
}
