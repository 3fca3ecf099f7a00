part of handles

// `are_dead` partway through, when only the holes before `end` have been listed.
spec fn lists_dead(table: HandleTable, marks: Marks, dead: [DeadTicket], end: Int) -> Bool {
  opaque

  (every each in dead {
    table.hole_of(each.ticket, marks) is some(at)
      and at < end
      and each.place == marks.holes_before(at)
  })
    and (every j in 0..dead.size {
      every i in 0..j { dead[i].place < dead[j].place }
    })
    and every ticket: Ticket {
      if table.hole_of(ticket, marks) is some(at) and at < end {
        any each in dead { each.ticket == ticket }
      }
    }
}

// Whether these are the taken lanes of the holes, in the block that's at `index` in the order.
spec fn are_dead_lanes(table: HandleTable, marks: Marks, index: Int, lanes: u64) -> Bool {
  table.order.get(index) is some(slot)
    and table.slots.get(slot) is some(block)
    and table.taken.get(slot) is some(taken)
    and every lane in 0..word_bits {
      has_bit(lanes, lane)
        == (has_bit(taken, lane)
          and has_bit(block.present, lane)
          and marks.is_hole(block.position(lane)))
    }
}

proof fn listing_ends(table: HandleTable, marks: Marks, dead: [DeadTicket]) {
  require lists_dead(table, marks, dead, table.covered)
  claim table.are_dead(dead, marks)

  chain_is_sorted(table.slots, table.order, table.covered)
  prove every ticket: Ticket {
    if position_of(table.slots, ticket) is some(at) { at < table.covered }
  } by {
    lane_is_inside(table.slots[ticket.slot], ticket.lane())
  }
}

// A ticket that leads between two lanes of a block has one of the lanes between them.
proof fn lanes_own_positions(table: HandleTable, index: Int, low: Int, high: Int) {
  require 0 <= index < table.order.size, 0 <= low <= high <= word_bits

  spec block = table.slots[table.order[index]]

  claim every ticket: Ticket {
    if position_of(table.slots, ticket) is some(at)
        and block.position(low) <= at < block.position(high) {
      ticket.slot == table.order[index] and low <= ticket.lane() < high
    }
  } by {
    chain_is_sorted(table.slots, table.order, table.covered)
    lane_is_inside(table.slots[ticket.slot], ticket.lane())
    ones_grow(block.present, high, word_bits)
    counts_all_ones(block.present)
    if ticket.lane() >= high { ones_grow(block.present, high, ticket.lane()) }
  }
}

proof fn lanes_are_passed(
  table: HandleTable,
  marks: Marks,
  dead: [DeadTicket],
  index: Int,
  lanes: u64,
  done: Int,
  next: Int,
) {
  require are_dead_lanes(table, marks, index, lanes), 0 <= done <= next <= word_bits

  spec block = table.slots[table.order[index]]

  require lists_dead(table, marks, dead, block.position(done))
  require every lane in done..next { not has_bit(lanes, lane) }

  claim lists_dead(table, marks, dead, block.position(next))

  lanes_own_positions(table, index, done, next)
}

proof fn lane_is_listed(
  table: HandleTable,
  marks: Marks,
  dead: [DeadTicket],
  index: Int,
  lanes: u64,
  next: DeadTicket,
) {
  require are_dead_lanes(table, marks, index, lanes)

  spec block = table.slots[table.order[index]]
  spec lane = next.ticket.lane()

  require has_bit(lanes, lane), lists_dead(table, marks, dead, block.position(lane))
  require next.ticket.slot == table.order[index], next.ticket.generation() == block.generation
  require next.place == marks.holes_before(block.position(lane))

  claim lists_dead(table, marks, dead + [next], block.position(lane + 1))

  one_lane_has_it(table, index, lane)
  places_below(marks, block.position(lane))
}
