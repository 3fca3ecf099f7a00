part of handles

// The table's claims partway through a sweep, when the `pending` slots are still to be linked.
spec fn is_relinking(
  slots: [Block],
  order: [u32],
  directory: [u32],
  vacant: Vacancies,
  end: Int,
  pending: [u32],
) -> Bool {
  opaque

  is_chain(slots, order, end)
    and is_directory(directory, slots, order, end)
    and are_vacant(vacant, slots)
    and none_is_lost(slots, order + pending, vacant)
    and are_distinct(pending)
    and (every slot in pending {
      slot < slots.size and not is_listed(slot, order) and not vacant.has(slot)
    })
    and every slot, block in slots {
      block.present == 0 or is_listed(slot, order) or is_listed(slot, pending)
    }
}

// Changing a slot that isn't in a chain leaves the chain and its directory alone.
proof fn chain_is_untouched(
  slots: [Block],
  changed: [Block],
  order: [u32],
  directory: [u32],
  end: Int,
) {
  require is_chain(slots, order, end), is_directory(directory, slots, order, end)
  require every slot in order { slot < changed.size and changed[slot] == slots[slot] }
  claim is_chain(changed, order, end) and is_directory(directory, changed, order, end)
}

proof fn relinking_starts(table: HandleTable, slots: [Block], word: Int) {
  require 0 <= word < table.directory.size

  spec first = table.directory[word]

  require first < table.order.size
  require only_lost_lanes(table.slots, slots)
  require every slot in 0..slots.size {
    is_listed(slot, table.order[first..]) or slots[slot] == table.slots[slot]
  }

  claim is_relinking(
    slots,
    table.order[..first],
    table.directory + [0],
    table.vacant,
    table.slots[table.order[first]].start,
    table.order[first..],
  )

  (order, pending) = (table.order[..first], table.order[first..])
  end = table.slots[table.order[first]].start
  chain_is_sorted(table.slots, table.order, table.covered)

  chain_is_untouched(table.slots, slots, order, table.directory + [0], end)
}

proof fn block_is_kept(
  slots: [Block],
  order: [u32],
  directory: [u32],
  vacant: Vacancies,
  end: Int,
  pending: [u32],
  block: Block,
) {
  require is_relinking(slots, order, directory, vacant, end, pending),
    pending.size > 0,
    pending[0] < slots.size
  require block.present != 0, block.start == end
  require end.ceil_div(word_bits) < directory.size, order.size <= u32.max_value()

  spec after = slots.with_item_at(pending[0], block)
  spec written = directory.with_item_at(end.ceil_div(word_bits), u32(order.size))

  claim is_relinking(after, order + [pending[0]], written, vacant, block.end(), pending[1..])
}

proof fn block_is_freed(
  slots: [Block],
  order: [u32],
  directory: [u32],
  vacant: Vacancies,
  end: Int,
  pending: [u32],
  block: Block,
  freed: Vacancies,
) {
  require is_relinking(slots, order, directory, vacant, end, pending),
    pending.size > 0,
    pending[0] < slots.size
  require block.present == 0
  require every slot: Int {
    freed.has(slot) == (vacant.has(slot) or (slot == pending[0] and block.is_vacant()))
  }

  spec after = slots.with_item_at(pending[0], block)

  claim is_relinking(after, order, directory, freed, end, pending[1..])
}

// The rest shows that a sweep moves each ticket with its entry.
spec fn are_hole_lanes(lanes: u64, block: Block, marks: Marks) -> Bool {
  every lane in 0..word_bits {
    has_bit(lanes, lane) == (has_bit(block.present, lane) and marks.is_hole(block.position(lane)))
  }
}

// Whether every block has lost its holes, and the first `done` in order have their new starts.
// `start` is where the next one goes.
spec fn are_following(
  table: HandleTable,
  dropped: [Block],
  slots: [Block],
  marks: Marks,
  done: Int,
  start: Int,
) -> Bool {
  opaque

  slots.size == table.slots.size
    and dropped.size == slots.size
    and 0 <= done <= table.order.size
    and start == marks.survivors_before(end_of_first(table.slots, table.order, done))
    and (every slot, block in slots {
      has_lost_holes(table.slots[slot], dropped[slot], marks)
        and block.present == dropped[slot].present
        and block.generation == dropped[slot].generation
    })
    and every index in 0..done {
      slots[table.order[index]].start
        == marks.survivors_before(table.slots[table.order[index]].start)
    }
}

// A block's lanes that are left count the survivors among its entries.
proof fn lanes_count_survivors(before: Block, after: Block, marks: Marks, lane: Int) {
  require has_lost_holes(before, after, marks), 0 <= lane <= word_bits
  claim marks.survivors_before(before.position(lane))
    == marks.survivors_before(before.start) + ones_below(after.present, lane)

  if lane > 0 { lanes_count_survivors(before, after, marks, lane - 1) }
}

// A block that's empty, or is before the first hole, stays as it is.
proof fn block_stays(block: Block, marks: Marks, end: Int) {
  require block.present == 0 or (block.end() <= end and marks.holes_before(end) == 0)
  claim has_lost_holes(block, block, marks)
  claim block.present == 0 or marks.survivors_before(block.start) == block.start

  if block.present != 0 {
    counts_grow(marks, block.start, end)
    places_below(marks, end)
    counts_all_ones(block.present)
  }
}

proof fn nothing_moves_early(table: HandleTable, marks: Marks, word: Size) {
  require marks.holes_before(word * word_bits) == 0
  claim if marks.holes == 0 or word >= table.directory.size {
    every ticket: Ticket {
      position_of(table.slots, ticket) == marks.moved(position_of(table.slots, ticket))
    }
  }

  if marks.holes == 0 or word >= table.directory.size {
    end = if marks.holes == 0 { max(marks.size(), table.covered) } else { word * word_bits }
    if marks.holes == 0 { counts_all_holes(marks, end) }
    chain_is_sorted(table.slots, table.order, table.covered)
    prove every ticket: Ticket {
      position_of(table.slots, ticket) == marks.moved(position_of(table.slots, ticket))
    } by {
      if table.slots.get(ticket.slot) is some(block) {
        block_stays(block, marks, end)
        lanes_count_survivors(block, block, marks, ticket.lane())
      }
    }
  }
}

proof fn following_starts(table: HandleTable, dropped: [Block], marks: Marks, word: Int) {
  require 0 <= word < table.directory.size, marks.holes_before(word * word_bits) == 0

  spec first = table.directory[word]

  require first < table.order.size, have_dropped(table.slots, dropped, table.order[first..], marks)

  claim are_following(table, dropped, dropped, marks, first, table.slots[table.order[first]].start)

  start = table.slots[table.order[first]].start
  counts_grow(marks, start, word * word_bits)
  chain_is_sorted(table.slots, table.order, table.covered)
  prove every slot, block in table.slots { has_lost_holes(block, dropped[slot], marks) } by {
    if not is_listed(slot, table.order[first..]) { block_stays(block, marks, start) }
  }

  prove every index in 0..first {
    dropped[table.order[index]].start
      == marks.survivors_before(table.slots[table.order[index]].start)
  } by {
    block_stays(table.slots[table.order[index]], marks, start)
  }
}

proof fn block_follows(
  table: HandleTable,
  dropped: [Block],
  slots: [Block],
  marks: Marks,
  done: Int,
  start: Size,
) {
  require are_following(table, dropped, slots, marks, done, start), done < table.order.size

  spec slot = table.order[done]
  spec block = Block { ..slots[slot], start }

  claim are_following(table, dropped, slots.with_item_at(slot, block), marks, done + 1, block.end())

  lanes_count_survivors(table.slots[slot], dropped[slot], marks, word_bits)
  counts_all_ones(block.present)
}

proof fn tickets_follow(
  table: HandleTable,
  dropped: [Block],
  slots: [Block],
  marks: Marks,
  end: Int,
) {
  require are_following(table, dropped, slots, marks, table.order.size, end)
  claim every ticket: Ticket {
    position_of(slots, ticket) == marks.moved(position_of(table.slots, ticket))
  } by {
    if ticket.slot < slots.size {
      lanes_count_survivors(table.slots[ticket.slot], dropped[ticket.slot], marks, ticket.lane())
    }
  }
}
