// Lists the taken tickets whose entries a sweep removes, for its report.
part of handles

// The ticket of an entry that a sweep removes, and the entry's place among the removed ones.
pub data DeadTicket { ticket: Ticket, place: Size }

// Returns the tickets that were taken for the entries that a sweep is about to remove, in order.
pub simd fn HandleTable.dead_tickets(self, moves: Moves) -> List<DeadTicket> {
  claim @are_dead(result, moves.mask.marks)

  simd512.enable()
  var dead = List<DeadTicket>()
  for row_number in 0..@order.size.ceil_div(row_size) {
    invariant lists_dead(
      self,
      moves.mask.marks,
      dead,
      end_of_first(@slots, @order, min(row_number * row_size, @order.size)),
    )

    first = row_number * row_size
    row = @order[first..].first_items(row_size)
    dropped = hole_lanes(@slots, row, moves.mask)
    for k, slot in row {
      // The holes in all of the earlier blocks have been listed.
      invariant lists_dead(self, moves.mask.marks, dead, end_of_first(@slots, @order, first + k))

      @push_dead(edit dead, first + k, dropped[k] & @taken[slot], moves)
    }
  }

  proof listing_ends(self, moves.mask.marks, dead)
  dead
}

// Adds the tickets of these lanes, in the block that's at `index` in the order.
inline fn HandleTable.push_dead(
  self,
  edit dead: List<DeadTicket>,
  index: Size,
  lanes: u64,
  moves: Moves,
) {
  proved require are_dead_lanes(self, moves.mask.marks, index, lanes)
  proved require lists_dead(self, moves.mask.marks, dead, end_of_first(@slots, @order, index))
  claim lists_dead(self, moves.mask.marks, dead, end_of_first(@slots, @order, index + 1))

  slot = @order[index]
  block = @slots[slot]
  var left = lanes
  spec var done = 0
  while left != 0 {
    invariant 0 <= done <= word_bits
      and lists_dead(self, moves.mask.marks, dead, block.position(done))
    invariant every k in 0..word_bits { has_bit(left, k) == (k >= done and has_bit(lanes, k)) }

    lane = masks.first_set_bit(left)
    proof lanes_are_passed(self, moves.mask.marks, dead, index, lanes, done, lane)
    place = moves.holes_before(block.start + rank(block.present, lane))
    next = DeadTicket { ticket: block.ticket(slot, lane), place }
    proof lane_is_listed(self, moves.mask.marks, dead, index, lanes, next)
    dead.push(next)
    spec done = lane + 1
    left = masks.clear_first_set_bit(left)
  }

  proof lanes_are_passed(self, moves.mask.marks, dead, index, lanes, done, word_bits)
  proof counts_all_ones(block.present)
}

// The position of a taken ticket's entry, if that's a hole.
pub spec fn HandleTable.hole_of(self, ticket: Ticket, marks: Marks) -> Int? {
  at = try position_of(@slots, ticket)
  if @is_taken(ticket) and marks.is_hole(at) { at } else { none }
}

// Whether these are just the taken tickets of the holes, with their places, in order.
pub spec fn HandleTable.are_dead(self, dead: [DeadTicket], marks: Marks) -> Bool {
  (every each in dead {
    @hole_of(each.ticket, marks) is some(at) and each.place == marks.holes_before(at)
  })
    and (every j in 0..dead.size {
      every i in 0..j { dead[i].place < dead[j].place }
    })
    and every ticket: Ticket {
      if @hole_of(ticket, marks) is not none {
        any each in dead { each.ticket == ticket }
      }
    }
}
