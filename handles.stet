// Keeps track of where the entries that have handles are. An entry gets a slot in the table when
// a handle is first asked for, and gives it up when it's swept out.
import masks
import ./marks { Marks, word_bits }
import ./squeeze { Item }

const no_slot = u32.max_value()
const no_serial = 0

// No two entries ever get the same serial, which is what tells a slot's present entry from its
// earlier ones. It doesn't wrap: at one a nanosecond, an Int lasts 292 years.
pub type Ticket { slot: u32, serial: Int } where serial > no_serial
Ticket is Equal

type Slot { serial: Int, position: Size }

pub type HandleTable {
  slots: List<Slot> = [],
  vacant: List<u32> = [],
  last_serial: Int = no_serial,

  // Each entry's slot, or no_slot. It's squeezed like any other list, but only grows when it's
  // needed, so a pool that has no handles pays nothing for them.
  slot_at: List<u32> = [],
}
  claim @last_serial >= no_serial and every slot in @slots { slot.serial <= @last_serial }

  // A ticket whose entry was swept out never finds another, whoever gets its slot.
  claim every pub method {
    every ticket: Ticket {
      if (old self).has_expired(ticket) { @has_expired(ticket) }
    }
  }

pub data TooManyHandles {}

TooManyHandles is Shown {
  fn text(self) -> Text { "{no_slot} entries of the pool already have handles" }
}

pub fn HandleTable.new() -> HandleTable { HandleTable {} }

// Returns the ticket of the entry at this position, which is the same each time.
pub fn HandleTable.ticket_for(edit self, position: Size) -> Ticket fails TooManyHandles {
  claim if succeeds { result.serial <= @last_serial and @find(result) is not none }

  @slot_at.grow_to(position + 1, no_slot)
  if @slot_at[position] == no_slot {
    vacant_slot = @vacant.pop() else @add_slot()
    @last_serial += 1
    @slots[vacant_slot] = Slot { serial: @last_serial, position }
    @slot_at[position] = vacant_slot
  }

  slot = @slot_at[position]
  Ticket { slot, serial: @slots[slot].serial }
}

fn HandleTable.add_slot(edit self) -> u32 fails TooManyHandles {
  if @slots.size >= no_slot { fail TooManyHandles {} }
  @slots.push(Slot { serial: no_serial, position: 0 })
  u32(@slots.size - 1)
}

// Returns the position of a ticket's entry, or none if that has been swept out.
pub fn HandleTable.find(self, ticket: Ticket) -> Size? {
  slot = try @slots.get(ticket.slot)
  if slot.serial == ticket.serial { slot.position } else { none }
}

// Follows a sweep: frees the slots of the marked entries, and tells the rest where theirs went.
pub fn HandleTable.follow_sweep(edit self, marks: Marks) {
  require @slot_at.size <= marks.size

  if marks.holes == 0 { return }
  if @vacant.size == @slots.size {
    @slot_at.clear()  // No entry has a slot.
    return
  }

  @slot_at.grow_to(marks.size, no_slot)
  removed = Item.squeeze(edit @slot_at, marks)
  each_slot(removed, (_, slot) => {
    @slots[slot].serial = no_serial
    @vacant.push(slot)
  })

  first_moved = marks.first_word_with_hole() * word_bits
  each_slot(@slot_at[first_moved..], (offset, slot) => {
    @slots[slot].position = first_moved + offset
  })
}

// Visits the entries that have slots. Most may not, so it looks at 64 at a time.
simd fn each_slot(slot_at: [u32], visit: fn(Int, u32)) {
  whole_words = slot_at.size / word_bits
  for index in 0..whole_words {
    start = index * word_bits
    var held = masks.bitmask_x64(bit => slot_at[start + bit] != no_slot)
    while held != 0 {
      position = start + masks.first_set_bit(held)
      visit(position, slot_at[position])
      held = masks.clear_first_set_bit(held)
    }
  }

  for position in whole_words * word_bits..slot_at.size {
    if slot_at[position] != no_slot { visit(position, slot_at[position]) }
  }
}

// Whether a ticket has been given out, and finds nothing.
pub spec fn HandleTable.has_expired(self, ticket: Ticket) -> Bool {
  ticket.serial <= @last_serial and @find(ticket) is none
}
