// Gives the table's memory back after a wave of entries.
part of handles

// Frees all that the table can do without. No block changes its slot, which its tickets name.
pub fn HandleTable.trim(edit self) {
  claim @is_trimmed_from(old self)
  claim @ends_in_use()

  while @order.last() is some(slot) and (@slots[slot].present & @taken[slot]) == 0 {
    invariant @is_trimmed_from(old self)
    decreases @order.size

    @free_last_block()
  }

  @shelve_empty_slots()
  @shelf.trim()
  @slots.shrink_to_fit()
  @taken.shrink_to_fit()
  @order.shrink_to_fit()
  @directory.shrink_to_fit()
}

// A wave's handles make blocks for all of the entries before it, and leave a block of spare lanes
// after it. No sweep empties those, but nothing needs them unless a later block has a ticket.
fn HandleTable.free_last_block(edit self) {
  proved require @order.last() is some(last) and (@slots[last].present & @taken[last]) == 0
  claim @is_trimmed_from(old self) and @order.size == old @order.size - 1

  proof chain_is_sorted(@slots, @order, @covered)
  slot = @order.remove(@order.size - 1)
  @slots[slot].present = 0
  vacate(edit @vacant, slot, @slots[slot].generation)
  @covered = @slots[slot].start
  @directory.truncate(@covered.ceil_div(word_bits))
}

// Shelves the slots that come after the last one that's in use.
fn HandleTable.shelve_empty_slots(edit self) {
  claim @is_trimmed_from(old self)
  claim @ends_in_use()

  while @slots.last() is some(block) and block.present == 0 {
    @shelf.push(block.generation)
    @slots.pop()
  }

  @taken.truncate(@slots.size)

  // The set is built anew, since one that only lost the shelved slots would keep a bit for each.
  @vacant = vacant_slots(@slots)
  proof listed_slots_fit(@slots, @order, @vacant, @covered)
}

fn vacant_slots(slots: [Block]) -> Vacancies {
  proved require slots.size <= u32.max_value()
  claim are_vacant(result, slots)
  claim every slot, block in slots {
    block.present != 0 or block.generation == last_generation or result.has(slot)
  }

  var vacant = Vacancies()
  for slot, block in slots {
    invariant vacant.count <= slot and every each: Int {
      vacant.has(each) == (0 <= each < slot and slots[each].is_vacant())
    }

    if block.present == 0 { vacate(edit vacant, u32(slot), block.generation) }
  }

  vacant
}

// Whether no slot comes after the last one that's in use.
pub spec fn HandleTable.ends_in_use(self) -> Bool {
  if @slots.last() is some(block) { block.present != 0 }
}

// Whether this table differs from an earlier one only in having forgotten some tickets that were
// never taken. Those can't be taken later, and no more of its slots are worn out.
pub spec fn HandleTable.is_trimmed_from(self, earlier: HandleTable) -> Bool {
  @max_slots == earlier.max_slots
    and @worn_slots() == earlier.worn_slots()
    and @has_same_taken(earlier)
    and (every ticket: Ticket {
      @find(ticket) is none or @find(ticket) == earlier.find(ticket)
    })
    and every ticket: Ticket {
      if earlier.has_made_block_for(ticket) { @has_made_block_for(ticket) }
    }
}
