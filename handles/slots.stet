// Finds a slot for each new block.
//
// A slot is in use while it has a block that isn't empty. Then it's vacant, and its next block has
// the next generation. After the last generation it's worn out instead.
part of handles

fn HandleTable.spare_slots(self) -> Int { @vacant.count + @max_slots - @slots.size - @shelf.worn }

fn HandleTable.add_block(edit self) {
  proved require @spare_slots() > 0
  claim @covered == old @covered + word_bits and @keeps_tickets_of(old self)
  claim @spare_slots() == old @spare_slots() - 1 and @has_same_taken(old self)
  claim are_filled_from_below(old @slots, @slots)

  while @vacant.count == 0 and not @shelf.is_empty() {
    invariant @spare_slots() == old @spare_slots() and @covered == old @covered
    decreases @shelf.generations().size

    @unshelve_slot()
  }

  proof counts_vacancies(@vacant)
  slot = @vacant.take_lowest() else add_slot(edit @slots, edit @taken, generation: 0)
  spec (slots, order, directory, covered) = (@slots, @order, @directory, @covered)
  generation = @slots[slot].generation + 1
  @slots[slot] = Block { present: all_lanes, start: @covered, generation }
  @taken[slot] = 0
  @directory.push(u32(@order.size))  // A full block has exactly one 64th position.
  @order.push(slot)
  @covered += word_bits
  proof block_is_added(slots, order, directory, covered, slot, @slots[slot])
}

fn HandleTable.unshelve_slot(edit self) {
  proved require not @shelf.is_empty()
  claim @keeps_tickets_of(old self) and @has_same_taken(old self)
  claim @spare_slots() == old @spare_slots() and @covered == old @covered
  claim @shelf.generations().size == (old @shelf).generations().size - 1

  generation = @shelf.pop()
  slot = add_slot(edit @slots, edit @taken, generation)
  vacate(edit @vacant, slot, generation)
}

fn add_slot(edit slots: List<Block>, edit taken: List<u64>, generation: Generation) -> u32 {
  proved require slots.size < u32.max_value()

  slots.push(Block { present: 0, start: 0, generation })
  taken.push(0)
  u32(slots.size - 1)
}

// Makes an empty slot vacant, unless it's worn out. A worn-out slot is never used again.
inline fn vacate(edit vacant: Vacancies, slot: u32, generation: Generation) {
  proved require not vacant.has(slot), vacant.count <= u32.max_value()

  if generation < last_generation { vacant.add(slot) }
}

spec fn Block.is_vacant(self) -> Bool { @present == 0 and @generation < last_generation }

// Whether these slots are empty and have a generation left.
spec fn are_vacant(vacant: Vacancies, slots: [Block]) -> Bool {
  every slot: Int {
    if vacant.has(slot) { 0 <= slot < slots.size and slots[slot].is_vacant() }
  }
}

// Whether each slot is in use, is vacant or has reached its last generation.
spec fn none_is_lost(slots: [Block], in_use: [u32], vacant: Vacancies) -> Bool {
  every slot, block in slots {
    is_listed(slot, in_use) or vacant.has(slot) or block.generation == last_generation
  }
}

// Whether no vacant slot comes before one that has come into use.
spec fn are_filled_from_below(before: [Block], after: [Block]) -> Bool {
  every slot, block in after {
    if block.present != 0 and (slot >= before.size or before[slot].present == 0) {
      every lower in 0..slot { not after[lower].is_vacant() }
    }
  }
}

// How many slots have reached their last generation, on the shelf or off it.
pub spec fn HandleTable.worn_slots(self) -> Int {
  @slots.count(block => block.generation == last_generation) + @shelf.worn
}

spec fn HandleTable.slot_count(self) -> Int { @slots.size + @shelf.generations().size }

// Whether the blocks that are in use, and full ones in all the spare slots, would reach a position.
pub spec fn HandleTable.has_room_for(self, position: Int) -> Bool {
  position < @covered + max(@spare_slots(), 0) * word_bits
}
