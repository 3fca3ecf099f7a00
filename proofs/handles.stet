part of handles

// The table's claims partway through a sweep, when the `pending` slots are still to be linked.
spec fn is_relinking(
  slots: [Block],
  order: [u32],
  directory: [u32],
  vacant: [u32],
  end: Int,
  pending: [u32],
) -> Bool {
  opaque

  is_chain(slots, order, end)
    and is_directory(directory, slots, order, end)
    and are_vacant(vacant, slots)
    and are_distinct(pending)
    and (every slot in pending {
      slot < slots.size and not is_listed(slot, order) and not is_listed(slot, vacant)
    })
    and every slot, block in slots {
      block.present == 0 or is_listed(slot, order) or is_listed(slot, pending)
    }
}

proof fn full_word_counts(bit: Int) {
  claim if 0 <= bit < 64 {
    has_bit(all_lanes, bit) and ones_below(all_lanes, bit) == bit
  }

  prove every k in 0..64 { has_bit(all_lanes, k) } by bits
  prove every k in 0..=64 { ones_below(all_lanes, k) == k }
}

proof fn chain_is_sorted(slots: [Block], order: [u32], end: Int) {
  require is_chain(slots, order, end)
  claim every j in 0..order.size {
    every i in 0..j { slots[order[i]].end() <= slots[order[j]].start }
  }

  claim every slot in order { slots[slot].start < slots[slot].end() <= end }
  claim are_distinct(order)

  prove every j in 0..=order.size {
    every i in 0..j { slots[order[i]].end() <= end_of_first(slots, order, j) }
  } by {
    ends_grow(slots, order, end, j)
  }
}

proof fn ends_grow(slots: [Block], order: [u32], end: Int, count: Int) {
  require is_chain(slots, order, end), 0 <= count <= order.size
  claim every i in 0..count { slots[order[i]].end() <= end_of_first(slots, order, count) }

  if count > 0 { ends_grow(slots, order, end, count - 1) }
}

// Changing a slot that isn't in a chain leaves the chain and its directory alone.
proof fn chain_is_untouched(
  slots: [Block],
  changed: [Block],
  order: [u32],
  directory: [u32],
  end: Int,
) {
  require is_chain(slots, order, end), is_directory(directory, slots, order, end)
  require every slot in order { slot < changed.size and changed[slot] == slots[slot] }
  claim is_chain(changed, order, end) and is_directory(directory, changed, order, end)

  prove every count in 0..=order.size {
    end_of_first(changed, order, count) == end_of_first(slots, order, count)
  }
}

proof fn chain_grows(
  slots: [Block],
  order: [u32],
  directory: [u32],
  written: [u32],
  end: Int,
  slot: u32,
) {
  spec word = end.ceil_div(word_bits)

  require is_chain(slots, order, end), is_directory(directory, slots, order, end)
  require slot < slots.size, slots[slot].present != 0, slots[slot].start == end
  require word < written.size,
    written[word] == order.size,
    every w in 0..word { written[w] == directory[w] }

  claim is_chain(slots, order + [slot], slots[slot].end())
  claim is_directory(written, slots, order + [slot], slots[slot].end())

  prove every count in 0..=order.size {
    end_of_first(slots, order + [slot], count) == end_of_first(slots, order, count)
  }
}

proof fn block_is_added(
  slots: [Block],
  order: [u32],
  directory: [u32],
  end: Int,
  slot: u32,
  block: Block,
) {
  spec after = slots.with_item_at(slot, block)

  require is_chain(slots, order, end),
    is_directory(directory, slots, order, end),
    directory.size == end.ceil_div(word_bits)
  require slot < slots.size, slots[slot].present == 0, block.present != 0, block.start == end
  require order.size <= u32.max_value()

  claim is_chain(after, order + [slot], block.end())
  claim is_directory(directory + [u32(order.size)], after, order + [slot], block.end())

  chain_is_untouched(slots, after, order, directory, end)
  chain_grows(after, order, directory, directory + [u32(order.size)], end, slot)
}

proof fn relinking_starts(table: HandleTable, slots: [Block], word: Int) {
  require 0 <= word < table.directory.size

  spec first = table.directory[word]

  require first < table.order.size
  require only_lost_lanes(table.slots, slots)
  require every slot in 0..slots.size {
    is_listed(slot, table.order[first..]) or slots[slot] == table.slots[slot]
  }

  claim is_relinking(
    slots,
    table.order[..first],
    table.directory + [0],
    table.vacant,
    table.slots[table.order[first]].start,
    table.order[first..],
  )

  (order, pending) = (table.order[..first], table.order[first..])
  end = table.slots[table.order[first]].start
  chain_is_sorted(table.slots, table.order, table.covered)
  prove every count in 0..=first {
    end_of_first(table.slots, order, count) == end_of_first(table.slots, table.order, count)
  }

  prove is_chain(table.slots, order, end)
  prove every w in 0..end.ceil_div(word_bits) { table.directory[w] < first }
  prove is_directory(table.directory + [0], table.slots, order, end)
  chain_is_untouched(table.slots, slots, order, table.directory + [0], end)
  prove are_vacant(table.vacant, slots)
  prove every slot, block in slots {
    block.present == 0 or is_listed(slot, order) or is_listed(slot, pending)
  }
}

proof fn block_is_kept(
  slots: [Block],
  order: [u32],
  directory: [u32],
  vacant: [u32],
  end: Int,
  pending: [u32],
  block: Block,
) {
  require is_relinking(slots, order, directory, vacant, end, pending),
    pending.size > 0,
    pending[0] < slots.size
  require block.present != 0, block.start == end
  require end.ceil_div(word_bits) < directory.size, order.size <= u32.max_value()

  spec after = slots.with_item_at(pending[0], block)
  spec written = directory.with_item_at(end.ceil_div(word_bits), u32(order.size))

  claim is_relinking(after, order + [pending[0]], written, vacant, block.end(), pending[1..])

  chain_is_untouched(slots, after, order, directory, end)
  chain_grows(after, order, directory, written, end, pending[0])
}

proof fn block_is_freed(
  slots: [Block],
  order: [u32],
  directory: [u32],
  vacant: [u32],
  end: Int,
  pending: [u32],
  block: Block,
) {
  require is_relinking(slots, order, directory, vacant, end, pending),
    pending.size > 0,
    pending[0] < slots.size
  require block.present == 0

  spec after = slots.with_item_at(pending[0], block)
  spec freed = if block.generation < last_generation { vacant + [pending[0]] } else { vacant }

  claim is_relinking(after, order, directory, freed, end, pending[1..])

  chain_is_untouched(slots, after, order, directory, end)
}
