// Goes from a position to its ticket, and back.
part of handles

// Returns the ticket of the entry at this position, which is the same each time.
pub inline fn HandleTable.ticket_for(edit self, position: Size) -> Ticket fails TooManyHandles {
  claim succeeds == (old self).has_room_for(position)
  claim if position + (old self).worn_slots() < @max_slots { succeeds }
  claim if succeeds { @has_made_block_for(result) } else { identical(self, old self) }
  claim if succeeds { @find(result) == position }
  claim @keeps_tickets_of(old self)
  claim every ticket: Ticket {
    if succeeds and @find(ticket) == position { ticket == result }
  }

  claim every ticket: Ticket {
    if succeeds {
      @is_taken(ticket) == ((old self).is_taken(ticket) or ticket == result)
    }
  }

  proof slots_are_accounted_for(self)
  if position >= @covered {
    needed = (position - @covered) / word_bits + 1
    if needed > @spare_slots() { fail TooManyHandles {} }
    for added in 0..needed {
      // Each new block covers 64 more positions, and disturbs no ticket.
      invariant @covered == old @covered + added * word_bits and @keeps_tickets_of(old self)
      invariant @spare_slots() >= needed - added and @has_same_taken(old self)

      @add_block()
    }
  }

  var index = Int(@directory[position / word_bits])
  while @slots[@order[index]].end() <= position {
    // The search never passes the block that has the position.
    invariant 0 <= index < @order.size and @slots[@order[index]].start <= position

    index += 1
  }

  slot = @order[index]
  block = @slots[slot]
  offset = position - block.start
  lane = if block.present == all_lanes { offset } else { select(block.present, offset) }
  proof full_word_counts(offset)
  proof one_lane_has_it(self, index, lane)
  @taken[slot] |= u64(1) << lane
  block.ticket(slot, lane)
}

// Returns the position of a ticket's entry, or none if that has been swept out.
pub fn HandleTable.find(self, ticket: Ticket) -> Int? {
  claim result == position_of(@slots, ticket)

  block = try @slots.get(ticket.slot)
  is_present = ((block.present >> ticket.lane()) & 1) == 1
  if block.generation == ticket.generation() and is_present {
    block.start + rank(block.present, ticket.lane())
  } else {
    none
  }
}

spec fn position_of(slots: [Block], ticket: Ticket) -> Int? {
  block = try slots.get(ticket.slot)
  if block.generation == ticket.generation() and has_bit(block.present, ticket.lane()) {
    block.position(ticket.lane())
  } else {
    none
  }
}

// Whether a ticket could have come from this table, though it may never have been taken.
pub spec fn HandleTable.has_made_block_for(self, ticket: Ticket) -> Bool {
  if @slots.get(ticket.slot) is some(block) {
    ticket.generation() <= block.generation
  } else {
    @shelf.generations().get(@slot_count() - 1 - ticket.slot) is some(generation)
      and ticket.generation() <= generation
  }
}

// Whether a ticket could have come from this table, and finds nothing.
pub spec fn HandleTable.has_expired(self, ticket: Ticket) -> Bool {
  @has_made_block_for(ticket) and @find(ticket) is none
}

// Whether each ticket that could have come from an earlier table finds just what it did there.
pub spec fn HandleTable.keeps_tickets_of(self, earlier: HandleTable) -> Bool {
  every ticket: Ticket {
    if earlier.has_made_block_for(ticket) {
      @has_made_block_for(ticket) and @find(ticket) == earlier.find(ticket)
    }
  }
}

// Whether `ticket_for` has returned a ticket, and its entry hasn't been swept out since.
pub spec fn HandleTable.is_taken(self, ticket: Ticket) -> Bool {
  position_of(@slots, ticket) is not none
    and @taken.get(ticket.slot) is some(lanes)
    and has_bit(lanes, ticket.lane())
}

spec fn HandleTable.has_same_taken(self, earlier: HandleTable) -> Bool {
  every ticket: Ticket { @is_taken(ticket) == earlier.is_taken(ticket) }
}
