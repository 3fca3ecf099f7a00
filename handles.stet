// Keeps track of where the entries that have handles are.
//
// Entries never change their order, so there's no need to store a position for each. They're
// tracked in blocks of 64 neighbors, and each has a lane in its block for life. Its position is the
// block's start, plus the number of earlier lanes that haven't been swept out.
import masks { Lane64 }
import cpu/simd512
import ./bits { counts_all_ones, deposit, ones_below, ones_grow, rank, select }
import ./marks { Marks, counts_all_holes, counts_grow, places_below }
import ./mask { Mask, word_bits }
import ./moves { Moves }
import ./outcomes { TooManyHandles }
import ./shelf { Generation, Shelf, last_generation }
import ./vacancies { Vacancies, counts_up_to, counts_vacancies }

part proofs/handles, proofs/dead_tickets

// A ticket names its slot by a u32.
pub const default_max_slots = u32.max_value()

const all_lanes = u64.max_value()
const row_size = 32

// The stamp holds a generation and a lane, so that a ticket takes only 8 bytes. A handle also has
// its pool's number, and takes 16.
pub type Ticket { slot: u32, stamp: u32 }
Ticket is Equal

fn Ticket.generation(self) -> Generation { @stamp / word_bits }

fn Ticket.lane(self) -> Lane64 { @stamp % word_bits }

// `present` has a bit for each lane that hasn't been swept out.
type Block { present: u64, start: Size, generation: Generation }

fn Block.end(self) -> Int { @start + @present.count_ones() }

fn Block.ticket(self, slot: u32, lane: Lane64) -> Ticket {
  Ticket { slot, stamp: @generation * word_bits + u32(lane) }
}

// The ticket of an entry that a sweep removes, and the entry's place among the removed ones.
pub data DeadTicket { ticket: Ticket, place: Size }

// Blocks are only added when a handle is asked for, so a pool that has none pays nothing for them.
pub type HandleTable {
  slots: List<Block> = [],
  vacant: Vacancies = Vacancies(),

  // For each slot, the lanes whose tickets were taken. Only a report and a trim read them, so
  // they're kept out of the blocks, which `find` and every sweep have to load.
  taken: List<u64> = [],

  // The slots that are in use, in order of position. Their blocks cover `0..covered`, with no gaps.
  // That may go past the pool's end, and the spare lanes are for the next entries to be appended.
  order: List<u32> = [],
  covered: Size = 0,

  // For each 64th position, where in `order` to find its block.
  directory: List<u32> = [],

  // The slots that come after `slots`, and that have been used before.
  shelf: Shelf = Shelf(),

  // Only tests choose a lower limit.
  pub readonly max_slots: u32,
}
  claim is_chain(@slots, @order, @covered)
  claim every slot, block in @slots { block.present == 0 or is_listed(slot, @order) }
  claim is_directory(@directory, @slots, @order, @covered)
  claim @directory.size == @covered.ceil_div(word_bits)
  claim are_vacant(@vacant, @slots)
  claim @order.size + @vacant.count <= @slots.size
  claim @slot_count() <= @max_slots
  claim @taken.size == @slots.size

  // No slot is lost before it's worn out.
  claim none_is_lost(@slots, @order, @vacant)

  // A ticket whose entry was swept out never finds another, whoever gets its slot.
  claim every pub method {
    every ticket: Ticket {
      if (old self).has_expired(ticket) { @has_expired(ticket) }
    }
  }

  // A new block takes the lowest slot that it can, so it keeps as few as possible from a trim.
  claim every pub method { are_filled_from_below(old @slots, @slots) }

pub fn HandleTable.new(max_slots: u32 = default_max_slots) -> HandleTable {
  HandleTable { max_slots }
}

// Returns the ticket of the entry at this position, which is the same each time.
pub inline fn HandleTable.ticket_for(edit self, position: Size) -> Ticket fails TooManyHandles {
  claim succeeds == (old self).has_room_for(position)
  claim if position + (old self).worn_slots() < @max_slots { succeeds }
  claim if succeeds { @has_made_block_for(result) } else { identical(self, old self) }
  claim if succeeds { @find(result) == position }
  claim @keeps_tickets_of(old self)
  claim every ticket: Ticket {
    if succeeds and @find(ticket) == position { ticket == result }
  }

  claim every ticket: Ticket {
    if succeeds {
      @is_taken(ticket) == ((old self).is_taken(ticket) or ticket == result)
    }
  }

  proof slots_are_accounted_for(self)
  if position >= @covered {
    needed = (position - @covered) / word_bits + 1
    if needed > @spare_slots() { fail TooManyHandles {} }
    for added in 0..needed {
      // Each new block covers 64 more positions, and disturbs no ticket.
      invariant @covered == old @covered + added * word_bits and @keeps_tickets_of(old self)
      invariant @spare_slots() >= needed - added and @has_same_taken(old self)

      @add_block()
    }
  }

  var index = Int(@directory[position / word_bits])
  while @slots[@order[index]].end() <= position {
    // The search never passes the block that has the position.
    invariant 0 <= index < @order.size and @slots[@order[index]].start <= position

    index += 1
  }

  slot = @order[index]
  block = @slots[slot]
  offset = position - block.start
  lane = if block.present == all_lanes { offset } else { select(block.present, offset) }
  proof full_word_counts(offset)
  proof one_lane_has_it(self, index, lane)
  @taken[slot] |= u64(1) << lane
  block.ticket(slot, lane)
}

fn HandleTable.spare_slots(self) -> Int { @vacant.count + @max_slots - @slots.size - @shelf.worn }

fn HandleTable.add_block(edit self) {
  proved require @spare_slots() > 0
  claim @covered == old @covered + word_bits and @keeps_tickets_of(old self)
  claim @spare_slots() == old @spare_slots() - 1 and @has_same_taken(old self)
  claim are_filled_from_below(old @slots, @slots)

  while @vacant.count == 0 and not @shelf.is_empty() {
    invariant @spare_slots() == old @spare_slots() and @covered == old @covered
    decreases @shelf.generations().size

    @unshelve_slot()
  }

  proof counts_vacancies(@vacant)
  slot = @vacant.take_lowest() else add_slot(edit @slots, edit @taken, generation: 0)
  spec (slots, order, directory, covered) = (@slots, @order, @directory, @covered)
  generation = @slots[slot].generation + 1
  @slots[slot] = Block { present: all_lanes, start: @covered, generation }
  @taken[slot] = 0
  @directory.push(u32(@order.size))  // A full block has exactly one 64th position.
  @order.push(slot)
  @covered += word_bits
  proof block_is_added(slots, order, directory, covered, slot, @slots[slot])
}

fn HandleTable.unshelve_slot(edit self) {
  proved require not @shelf.is_empty()
  claim @keeps_tickets_of(old self) and @has_same_taken(old self)
  claim @spare_slots() == old @spare_slots() and @covered == old @covered
  claim @shelf.generations().size == (old @shelf).generations().size - 1

  generation = @shelf.pop()
  slot = add_slot(edit @slots, edit @taken, generation)
  vacate(edit @vacant, slot, generation)
}

// Makes an empty slot vacant, unless it's worn out. A worn-out slot is never used again.
inline fn vacate(edit vacant: Vacancies, slot: u32, generation: Generation) {
  proved require not vacant.has(slot), vacant.count <= u32.max_value()

  if generation < last_generation { vacant.add(slot) }
}

fn add_slot(edit slots: List<Block>, edit taken: List<u64>, generation: Generation) -> u32 {
  proved require slots.size < u32.max_value()

  slots.push(Block { present: 0, start: 0, generation })
  taken.push(0)
  u32(slots.size - 1)
}

// Returns the position of a ticket's entry, or none if that has been swept out.
pub fn HandleTable.find(self, ticket: Ticket) -> Int? {
  claim result == position_of(@slots, ticket)

  block = try @slots.get(ticket.slot)
  is_present = ((block.present >> ticket.lane()) & 1) == 1
  if block.generation == ticket.generation() and is_present {
    block.start + rank(block.present, ticket.lane())
  } else {
    none
  }
}

// Returns the tickets that were taken for the entries that a sweep is about to remove, in order.
pub simd fn HandleTable.dead_tickets(self, moves: Moves) -> List<DeadTicket> {
  claim @are_dead(result, moves.mask.marks)

  simd512.enable()
  var dead = List<DeadTicket>()
  for row_number in 0..@order.size.ceil_div(row_size) {
    invariant lists_dead(
      self,
      moves.mask.marks,
      dead,
      end_of_first(@slots, @order, min(row_number * row_size, @order.size)),
    )

    first = row_number * row_size
    row = @order[first..].first_items(row_size)
    dropped = hole_lanes(@slots, row, moves.mask)
    for k, slot in row {
      // The holes in all of the earlier blocks have been listed.
      invariant lists_dead(self, moves.mask.marks, dead, end_of_first(@slots, @order, first + k))

      @push_dead(edit dead, first + k, dropped[k] & @taken[slot], moves)
    }
  }

  proof listing_ends(self, moves.mask.marks, dead)
  dead
}

// Adds the tickets of these lanes, in the block that's at `index` in the order.
inline fn HandleTable.push_dead(
  self,
  edit dead: List<DeadTicket>,
  index: Size,
  lanes: u64,
  moves: Moves,
) {
  proved require are_dead_lanes(self, moves.mask.marks, index, lanes)
  proved require lists_dead(self, moves.mask.marks, dead, end_of_first(@slots, @order, index))
  claim lists_dead(self, moves.mask.marks, dead, end_of_first(@slots, @order, index + 1))

  slot = @order[index]
  block = @slots[slot]
  var left = lanes
  spec var done = 0
  while left != 0 {
    invariant 0 <= done <= word_bits
      and lists_dead(self, moves.mask.marks, dead, block.position(done))
    invariant every k in 0..word_bits { has_bit(left, k) == (k >= done and has_bit(lanes, k)) }

    lane = masks.first_set_bit(left)
    proof lanes_are_passed(self, moves.mask.marks, dead, index, lanes, done, lane)
    place = moves.holes_before(block.start + rank(block.present, lane))
    next = DeadTicket { ticket: block.ticket(slot, lane), place }
    proof lane_is_listed(self, moves.mask.marks, dead, index, lanes, next)
    dead.push(next)
    spec done = lane + 1
    left = masks.clear_first_set_bit(left)
  }

  proof lanes_are_passed(self, moves.mask.marks, dead, index, lanes, done, word_bits)
  proof counts_all_ones(block.present)
}

// Follows a sweep: drops the lanes of the marked entries, moves each block to its new start, and
// frees the blocks that are left empty.
pub fn HandleTable.follow_sweep(edit self, mask: Mask) {
  claim every ticket: Ticket { @find(ticket) == mask.marks.moved((old self).find(ticket)) }
  claim every ticket: Ticket {
    @has_made_block_for(ticket) == (old self).has_made_block_for(ticket)
  }

  claim @taken == old @taken

  first_word = mask.first_word_with_hole()
  proof nothing_moves_early(self, mask.marks, first_word)
  if mask.holes == 0 or first_word >= @directory.size { return }

  first = Size(@directory[first_word])
  proof chain_is_sorted(@slots, @order, @covered)
  drop_lanes(edit @slots, @order[first..], mask)
  var kept = first, start = @slots[@order[first]].start
  @directory.push(0)  // The last block may start past the last 64th position.
  spec dropped = @slots
  proof relinking_starts(old self, @slots, first_word)
  proof following_starts(old self, dropped, mask.marks, first_word)
  for index in first..@order.size {
    invariant are_following(old self, dropped, @slots, mask.marks, index, start)
    invariant first <= kept <= index and @order.size == old @order.size
    invariant kept + @vacant.count <= index + old @vacant.count
    invariant every later in index..@order.size { @order[later] == (old @order)[later] }
    invariant is_relinking(
      @slots,
      @order[..kept],
      @directory,
      @vacant,
      start,
      (old @order)[index..],
    )

    spec (slots, order, directory, vacant) = (@slots, @order[..kept], @directory, @vacant)
    spec pending = (old @order)[index..]
    proof block_follows(old self, dropped, @slots, mask.marks, index, start)
    slot = @order[index]
    edit block = @slots[slot]
    block.start = start
    if block.present != 0 {
      // Of the blocks that write here, the last is the one that has this 64th position.
      @directory[start.ceil_div(word_bits)] = u32(kept)
      @order[kept] = slot
      kept += 1
      proof block_is_kept(slots, order, directory, vacant, start, pending, block)
      start = block.end()
    } else {
      vacate(edit @vacant, slot, block.generation)
      proof block_is_freed(slots, order, directory, vacant, start, pending, block, @vacant)
    }
  }

  proof tickets_follow(old self, dropped, @slots, mask.marks, start)
  @order.truncate(kept)
  @covered = start
  @directory.truncate(start.ceil_div(word_bits))
}

// Clears the lanes of the marked entries, for a row of blocks at a time.
simd fn drop_lanes(edit slots: [Block], order: [u32], mask: Mask) {
  proved require are_distinct(order), every slot in order { slot < slots.size }
  claim only_lost_lanes(old slots, slots)
  claim have_dropped(old slots, slots, order, mask.marks)

  simd512.enable()
  for row_number in 0..order.size.ceil_div(row_size) {
    invariant have_dropped(
      old slots,
      slots,
      order[..min(row_number * row_size, order.size)],
      mask.marks,
    )

    first = row_number * row_size
    row = order[first..].first_items(row_size)
    dropped = hole_lanes(slots, row, mask)
    for k, slot in row {
      invariant have_dropped(old slots, slots, order[..first + k], mask.marks)

      slots[slot].present &= ~dropped[k]
    }
  }
}

// Returns the lanes of the marked entries, for each block in a row.
inline fn hole_lanes(slots: [Block], row: [u32], mask: Mask) -> [u64; row_size] {
  proved require row.size <= row_size, every slot in row { slot < slots.size }
  claim every k in 0..row.size { are_hole_lanes(result[k], slots[row[k]], mask.marks) }

  var holes = [u64(0); row_size], present = [u64(0); row_size], lanes = [u64(0); row_size]
  for k, slot in row {
    invariant every i in 0..k {
      row[i] < slots.size
        and present[i] == slots[row[i]].present
        and mask.marks.shows_holes(holes[i], slots[row[i]].start, word_bits)
    }

    holes[k] = mask.word_from(slots[slot].start)
    present[k] = slots[slot].present
  }

  for k in 0..row.size { lanes[k] = deposit(holes[k], present[k]) }

  lanes
}

// Frees all that the table can do without. No block changes its slot, which its tickets name.
pub fn HandleTable.trim(edit self) {
  claim @is_trimmed_from(old self)
  claim @ends_in_use()

  while @order.last() is some(slot) and (@slots[slot].present & @taken[slot]) == 0 {
    invariant @is_trimmed_from(old self)
    decreases @order.size

    @free_last_block()
  }

  @shelve_empty_slots()
  @shelf.trim()
  @slots.shrink_to_fit()
  @taken.shrink_to_fit()
  @order.shrink_to_fit()
  @directory.shrink_to_fit()
}

// A wave's handles make blocks for all of the entries before it, and leave a block of spare lanes
// after it. No sweep empties those, but nothing needs them unless a later block has a ticket.
fn HandleTable.free_last_block(edit self) {
  proved require @order.last() is some(last) and (@slots[last].present & @taken[last]) == 0
  claim @is_trimmed_from(old self) and @order.size == old @order.size - 1

  proof chain_is_sorted(@slots, @order, @covered)
  slot = @order.remove(@order.size - 1)
  @slots[slot].present = 0
  vacate(edit @vacant, slot, @slots[slot].generation)
  @covered = @slots[slot].start
  @directory.truncate(@covered.ceil_div(word_bits))
}

// Shelves the slots that come after the last one that's in use.
fn HandleTable.shelve_empty_slots(edit self) {
  claim @is_trimmed_from(old self)
  claim @ends_in_use()

  while @slots.last() is some(block) and block.present == 0 {
    @shelf.push(block.generation)
    @slots.pop()
  }

  @taken.truncate(@slots.size)

  // The set is built anew, since one that only lost the shelved slots would keep a bit for each.
  @vacant = vacant_slots(@slots)
  proof listed_slots_fit(@slots, @order, @vacant, @covered)
}

fn vacant_slots(slots: [Block]) -> Vacancies {
  proved require slots.size <= u32.max_value()
  claim are_vacant(result, slots)
  claim every slot, block in slots {
    block.present != 0 or block.generation == last_generation or result.has(slot)
  }

  var vacant = Vacancies()
  for slot, block in slots {
    invariant vacant.count <= slot and every each: Int {
      vacant.has(each) == (0 <= each < slot and slots[each].is_vacant())
    }

    if block.present == 0 { vacate(edit vacant, u32(slot), block.generation) }
  }

  vacant
}

spec fn position_of(slots: [Block], ticket: Ticket) -> Int? {
  block = try slots.get(ticket.slot)
  if block.generation == ticket.generation() and has_bit(block.present, ticket.lane()) {
    block.position(ticket.lane())
  } else {
    none
  }
}

spec fn Block.position(self, lane: Int) -> Int { @start + ones_below(@present, lane) }

// Whether the listed slots have lost just the lanes of their marked entries, and that's all.
spec fn have_dropped(before: [Block], after: [Block], order: [u32], marks: Marks) -> Bool {
  after.size == before.size and every slot, block in before {
    if is_listed(slot, order) {
      has_lost_holes(block, after[slot], marks)
    } else {
      after[slot] == block
    }
  }
}

spec fn has_lost_holes(before: Block, after: Block, marks: Marks) -> Bool {
  opaque

  after.start == before.start
    and after.generation == before.generation
    and every lane in 0..word_bits {
      has_bit(after.present, lane)
        == (has_bit(before.present, lane) and not marks.is_hole(before.position(lane)))
    }
}

// Whether these slots have blocks that aren't empty, and that cover `0..end` one after another.
spec fn is_chain(slots: [Block], order: [u32], end: Int) -> Bool {
  end == end_of_first(slots, order, order.size) and every index, slot in order {
    slot < slots.size
      and slots[slot].present != 0
      and slots[slot].start == end_of_first(slots, order, index)
  }
}

// Where the first `count` of these slots' blocks end.
spec fn end_of_first(slots: [Block], order: [u32], count: Int) -> Int {
  if order.get(count - 1) is some(slot) and slot < slots.size { slots[slot].end() } else { 0 }
}

// Whether each 64th position below `end` is in the block that the directory gives for it.
spec fn is_directory(directory: [u32], slots: [Block], order: [u32], end: Int) -> Bool {
  end.ceil_div(word_bits) <= directory.size and every word in 0..end.ceil_div(word_bits) {
    order.get(directory[word]) is some(slot)
      and slot < slots.size
      and slots[slot].start <= word * word_bits < slots[slot].end()
  }
}

spec fn Block.is_vacant(self) -> Bool { @present == 0 and @generation < last_generation }

// Whether these slots are empty and have a generation left.
spec fn are_vacant(vacant: Vacancies, slots: [Block]) -> Bool {
  every slot: Int {
    if vacant.has(slot) { 0 <= slot < slots.size and slots[slot].is_vacant() }
  }
}

// Whether each slot is in use, is vacant or has reached its last generation.
spec fn none_is_lost(slots: [Block], in_use: [u32], vacant: Vacancies) -> Bool {
  every slot, block in slots {
    is_listed(slot, in_use) or vacant.has(slot) or block.generation == last_generation
  }
}

// Whether no vacant slot comes before one that has come into use.
spec fn are_filled_from_below(before: [Block], after: [Block]) -> Bool {
  every slot, block in after {
    if block.present != 0 and (slot >= before.size or before[slot].present == 0) {
      every lower in 0..slot { not after[lower].is_vacant() }
    }
  }
}

// Whether no slot comes after the last one that's in use.
pub spec fn HandleTable.ends_in_use(self) -> Bool {
  if @slots.last() is some(block) { block.present != 0 }
}

// How many slots have reached their last generation, on the shelf or off it.
pub spec fn HandleTable.worn_slots(self) -> Int {
  @slots.count(block => block.generation == last_generation) + @shelf.worn
}

spec fn HandleTable.slot_count(self) -> Int { @slots.size + @shelf.generations().size }

spec fn are_distinct(slots: [u32]) -> Bool {
  every j in 0..slots.size {
    every i in 0..j { slots[i] != slots[j] }
  }
}

spec fn is_listed(slot: Int, slots: [u32]) -> Bool {
  any each in slots { each == slot }
}

// Whether each ticket that could have come from an earlier table finds just what it did there.
pub spec fn HandleTable.keeps_tickets_of(self, earlier: HandleTable) -> Bool {
  every ticket: Ticket {
    if earlier.has_made_block_for(ticket) {
      @has_made_block_for(ticket) and @find(ticket) == earlier.find(ticket)
    }
  }
}

// Whether this table differs from an earlier one only in having forgotten some tickets that were
// never taken. Those can't be taken later, and no more of its slots are worn out.
pub spec fn HandleTable.is_trimmed_from(self, earlier: HandleTable) -> Bool {
  @max_slots == earlier.max_slots
    and @worn_slots() == earlier.worn_slots()
    and @has_same_taken(earlier)
    and (every ticket: Ticket {
      @find(ticket) is none or @find(ticket) == earlier.find(ticket)
    })
    and every ticket: Ticket {
      if earlier.has_made_block_for(ticket) { @has_made_block_for(ticket) }
    }
}

// Whether the blocks have the same generations as before, and have gained no lanes.
spec fn only_lost_lanes(before: [Block], after: [Block]) -> Bool {
  after.size == before.size and every slot in 0..after.size {
    after[slot].generation == before[slot].generation
      and (after[slot].present & ~before[slot].present) == 0
  }
}

// Whether the blocks that are in use, and full ones in all the spare slots, would reach a position.
pub spec fn HandleTable.has_room_for(self, position: Int) -> Bool {
  position < @covered + max(@spare_slots(), 0) * word_bits
}

// Whether a ticket could have come from this table, though it may never have been taken.
pub spec fn HandleTable.has_made_block_for(self, ticket: Ticket) -> Bool {
  if @slots.get(ticket.slot) is some(block) {
    ticket.generation() <= block.generation
  } else {
    @shelf.generations().get(@slot_count() - 1 - ticket.slot) is some(generation)
      and ticket.generation() <= generation
  }
}

// Whether a ticket could have come from this table, and finds nothing.
pub spec fn HandleTable.has_expired(self, ticket: Ticket) -> Bool {
  @has_made_block_for(ticket) and @find(ticket) is none
}

// Whether `ticket_for` has returned a ticket, and its entry hasn't been swept out since.
pub spec fn HandleTable.is_taken(self, ticket: Ticket) -> Bool {
  position_of(@slots, ticket) is not none
    and @taken.get(ticket.slot) is some(lanes)
    and has_bit(lanes, ticket.lane())
}

spec fn HandleTable.has_same_taken(self, earlier: HandleTable) -> Bool {
  every ticket: Ticket { @is_taken(ticket) == earlier.is_taken(ticket) }
}

// The position of a taken ticket's entry, if that's a hole.
pub spec fn HandleTable.hole_of(self, ticket: Ticket, marks: Marks) -> Int? {
  at = try position_of(@slots, ticket)
  if @is_taken(ticket) and marks.is_hole(at) { at } else { none }
}

// Whether these are just the taken tickets of the holes, with their places, in order.
pub spec fn HandleTable.are_dead(self, dead: [DeadTicket], marks: Marks) -> Bool {
  (every each in dead {
    @hole_of(each.ticket, marks) is some(at) and each.place == marks.holes_before(at)
  })
    and (every j in 0..dead.size {
      every i in 0..j { dead[i].place < dead[j].place }
    })
    and every ticket: Ticket {
      if @hole_of(ticket, marks) is not none {
        any each in dead { each.ticket == ticket }
      }
    }
}
