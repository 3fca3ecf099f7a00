part of handles

proof fn full_word_counts(bit: Int) {
  claim if 0 <= bit < 64 {
    has_bit(all_lanes, bit) and ones_below(all_lanes, bit) == bit
  }
}

proof fn chain_is_sorted(slots: [Block], order: [u32], end: Int) {
  require is_chain(slots, order, end)
  claim every j in 0..order.size {
    every i in 0..j { slots[order[i]].end() <= slots[order[j]].start }
  }

  claim every slot in order { slots[slot].start < slots[slot].end() <= end }
  claim are_distinct(order)

  prove every j in 0..=order.size {
    every i in 0..j { slots[order[i]].end() <= end_of_first(slots, order, j) }
  } by {
    ends_grow(slots, order, end, j)
  }
}

proof fn ends_grow(slots: [Block], order: [u32], end: Int, count: Int) {
  require is_chain(slots, order, end), 0 <= count <= order.size
  claim every i in 0..count { slots[order[i]].end() <= end_of_first(slots, order, count) }

  if count > 0 { ends_grow(slots, order, end, count - 1) }
}

proof fn block_is_added(
  slots: [Block],
  order: [u32],
  directory: [u32],
  end: Int,
  slot: u32,
  block: Block,
) {
  spec after = slots.with_item_at(slot, block)

  require is_chain(slots, order, end),
    is_directory(directory, slots, order, end),
    directory.size == end.ceil_div(word_bits)
  require slot < slots.size, slots[slot].present == 0, block.present != 0, block.start == end
  require order.size <= u32.max_value()

  claim is_chain(after, order + [slot], block.end())
  claim is_directory(directory + [u32(order.size)], after, order + [slot], block.end())
}

proof fn one_lane_has_it(table: HandleTable, index: Int, lane: Lane64) {
  require 0 <= index < table.order.size

  spec block = table.slots[table.order[index]]

  require has_bit(block.present, lane)

  claim every ticket: Ticket {
    if position_of(table.slots, ticket) == block.position(lane) {
      ticket.slot == table.order[index] and ticket.lane() == lane
    }
  } by {
    chain_is_sorted(table.slots, table.order, table.covered)
    lane_is_inside(block, lane)
    lane_is_inside(table.slots[ticket.slot], ticket.lane())
  }
}

proof fn lane_is_inside(block: Block, lane: Lane64) {
  require has_bit(block.present, lane)
  claim block.present != 0 and block.position(lane) < block.end()
  claim every later in lane + 1..word_bits { block.position(lane) < block.position(later) }

  ones_grow(block.present, lane + 1, word_bits)
  counts_all_ones(block.present)
}

// Each block that's in use covers a position, and any other slot is vacant or worn out.
proof fn slots_are_accounted_for(table: HandleTable) {
  claim table.slots.size + table.shelf.worn
    <= table.covered + table.vacant.count + table.worn_slots()

  blocks_cover(table.slots, table.order, table.covered, table.order.size)
  counts_up_to(table.vacant, u32(table.slots.size))
  counts_slots(table.slots, table.order, table.vacant, table.slots.size)
}

proof fn listed_slots_fit(slots: [Block], order: [u32], vacant: Vacancies, end: Int) {
  require is_chain(slots, order, end), are_vacant(vacant, slots), slots.size <= u32.max_value()
  claim order.size + vacant.count <= slots.size

  chain_is_sorted(slots, order, end)
  counts_up_to(vacant, u32(slots.size))
  spare = range_list(0, slots.size).filter(slot => vacant.has(slot))
  pigeonhole_in_range(order.map(slot => Int(slot)) + spare, slot => slot, 0, slots.size)
}

proof fn blocks_cover(slots: [Block], order: [u32], end: Int, count: Int) {
  require is_chain(slots, order, end), 0 <= count <= order.size
  claim count <= end_of_first(slots, order, count)

  if count > 0 { blocks_cover(slots, order, end, count - 1) }
}

proof fn counts_slots(slots: [Block], in_use: [u32], vacant: Vacancies, end: Int) {
  require none_is_lost(slots, in_use, vacant), 0 <= end <= slots.size
  claim end
    <= listed_below(in_use, end)
      + range_list(0, end).count(slot => vacant.has(slot))
      + slots[..end].count(block => block.generation == last_generation)

  if end > 0 { counts_slots(slots, in_use, vacant, end - 1) }
}

spec fn listed_below(slots: [u32], end: Int) -> Int { slots.count(slot => slot < end) }
