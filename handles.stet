// Keeps track of where the entries that have handles are.
//
// Entries never change their order, so there's no need to store a position for each. They're
// tracked in blocks of 64 neighbors, and each has a lane in its block for life. Its position is the
// block's start, plus the number of earlier lanes that haven't been swept out.
//
// This file has the table's layout and the rules that it always keeps. Each of its jobs is a part,
// in handles/, and ends with the spec functions for that job.
import masks { Lane64 }
import cpu/simd512
import ./bits { counts_all_ones, deposit, ones_below, ones_grow, rank, select }
import ./marks { Marks, counts_all_holes, counts_grow, places_below }
import ./mask { Mask, word_bits }
import ./moves { Moves }
import ./outcomes { TooManyHandles }
import ./shelf { Generation, Shelf, last_generation }
import ./vacancies { Vacancies, counts_up_to, counts_vacancies }

part handles/lookup, handles/slots, handles/sweeps, handles/dead_tickets, handles/trim
part proofs/handles, proofs/sweeps, proofs/dead_tickets

// A ticket names its slot by a u32.
pub const default_max_slots = u32.max_value()

const all_lanes = u64.max_value()

// The stamp holds a generation and a lane, so that a ticket takes only 8 bytes. A handle also has
// its pool's number, and takes 16.
pub type Ticket { slot: u32, stamp: u32 }
Ticket is Equal

fn Ticket.generation(self) -> Generation { @stamp / word_bits }

fn Ticket.lane(self) -> Lane64 { @stamp % word_bits }

// `present` has a bit for each lane that hasn't been swept out.
type Block { present: u64, start: Size, generation: Generation }

fn Block.end(self) -> Int { @start + @present.count_ones() }

fn Block.ticket(self, slot: u32, lane: Lane64) -> Ticket {
  Ticket { slot, stamp: @generation * word_bits + u32(lane) }
}

// Blocks are only added when a handle is asked for, so a pool that has none pays nothing for them.
pub type HandleTable {
  slots: List<Block> = [],
  vacant: Vacancies = Vacancies(),

  // For each slot, the lanes whose tickets were taken. Only a report and a trim read them, so
  // they're kept out of the blocks, which `find` and every sweep have to load.
  taken: List<u64> = [],

  // The slots that are in use, in order of position. Their blocks cover `0..covered`, with no gaps.
  // That may go past the pool's end, and the spare lanes are for the next entries to be appended.
  order: List<u32> = [],
  covered: Size = 0,

  // For each 64th position, where in `order` to find its block.
  directory: List<u32> = [],

  // The slots that come after `slots`, and that have been used before.
  shelf: Shelf = Shelf(),

  // Only tests choose a lower limit.
  pub readonly max_slots: u32,
}
  claim is_chain(@slots, @order, @covered)
  claim every slot, block in @slots { block.present == 0 or is_listed(slot, @order) }
  claim is_directory(@directory, @slots, @order, @covered)
  claim @directory.size == @covered.ceil_div(word_bits)
  claim are_vacant(@vacant, @slots)
  claim @order.size + @vacant.count <= @slots.size
  claim @slot_count() <= @max_slots
  claim @taken.size == @slots.size

  // No slot is lost before it's worn out.
  claim none_is_lost(@slots, @order, @vacant)

  // A ticket whose entry was swept out never finds another, whoever gets its slot.
  claim every pub method {
    every ticket: Ticket {
      if (old self).has_expired(ticket) { @has_expired(ticket) }
    }
  }

  // A new block takes the lowest slot that it can, so it keeps as few as possible from a trim.
  claim every pub method { are_filled_from_below(old @slots, @slots) }

pub fn HandleTable.new(max_slots: u32 = default_max_slots) -> HandleTable {
  HandleTable { max_slots }
}

spec fn Block.position(self, lane: Int) -> Int { @start + ones_below(@present, lane) }

// Whether these slots have blocks that aren't empty, and that cover `0..end` one after another.
spec fn is_chain(slots: [Block], order: [u32], end: Int) -> Bool {
  end == end_of_first(slots, order, order.size) and every index, slot in order {
    slot < slots.size
      and slots[slot].present != 0
      and slots[slot].start == end_of_first(slots, order, index)
  }
}

// Where the first `count` of these slots' blocks end.
spec fn end_of_first(slots: [Block], order: [u32], count: Int) -> Int {
  if order.get(count - 1) is some(slot) and slot < slots.size { slots[slot].end() } else { 0 }
}

// Whether each 64th position below `end` is in the block that the directory gives for it.
spec fn is_directory(directory: [u32], slots: [Block], order: [u32], end: Int) -> Bool {
  end.ceil_div(word_bits) <= directory.size and every word in 0..end.ceil_div(word_bits) {
    order.get(directory[word]) is some(slot)
      and slot < slots.size
      and slots[slot].start <= word * word_bits < slots[slot].end()
  }
}

spec fn is_listed(slot: Int, slots: [u32]) -> Bool {
  any each in slots { each == slot }
}
