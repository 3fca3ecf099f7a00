import random
import ./marks { Marks }

fn one_hole(size: Size, position: Size) -> Mask {
  var marks = Marks(size)
  _ = marks.add(position)
  Mask(marks)
}

fn all_holes(size: Size) -> Mask {
  var marks = Marks(size)
  _ = marks.add_where(_ => true)
  Mask(marks)
}

test "a steady turnover of entries reuses one slot, and revives no ticket" {
  var table = HandleTable(), earlier = List<Ticket>()
  for _ in 0..200 {
    ticket = table.ticket_for(0)
    expect table.find(ticket) == 0 and earlier.all(stale => table.find(stale) is none)
    table.follow_sweep(one_hole(1, 0))
    earlier.push(ticket)
  }

  expect table.slots.size == 1
}

test "a slot is worn out after its last generation" {
  var table = HandleTable()
  first = table.ticket_for(63)
  table.follow_sweep(all_holes(64))
  table.slots[0].generation = last_generation - 1
  last = table.ticket_for(63)
  expect last.slot == 0 and table.find(last) == 63
  table.follow_sweep(all_holes(64))
  expect table.ticket_for(63).slot == 1 and table.find(first) is none and table.find(last) is none
}

test "a ticket follows its entry wherever the hole is" {
  edges = [0, 1, 63, 64, 65, 127, 128, 199]
  for hole in edges {
    var table = HandleTable()
    tickets = edges.map(position => table.ticket_for(position))
    table.follow_sweep(one_hole(200, hole))
    for index, position in edges {
      expected = if position == hole { none } else { some(position - Int(position > hole)) }
      expect table.find(tickets[index]) == expected
    }
  }
}

test "sweeps do no work for handles once the entries up to the last one's block are gone" {
  var table = HandleTable()
  _ = table.ticket_for(150)
  table.follow_sweep(all_holes(200))
  expect table.order.is_empty() and table.directory.is_empty()
}

type Eighths = Int where 0 <= it <= 8
type Rounds = List<Eighths> where it.size <= 8

// The plain version is a list of each entry's ticket, if it has one. Many rounds of deaths leave
// blocks that are nearly empty, and reuse the slots of those that are.
test "tickets agree with a plain list of them" (deaths: Rounds, seed: u32, trims: Bool) {
  var rng = random.new(seed), table = HandleTable()
  var plain = List<Ticket?>(), gone = List<Ticket>()
  for density in deaths {
    plain.grow_by(rng.below(200), none)
    for position in reverse 0..rng.below(plain.size + 1) {
      ticket = table.ticket_for(position)
      expect ticket == (plain[position] else ticket)
      plain[position] = ticket
    }

    var marks = Marks(plain.size), survivors = List<Ticket?>(), dead = List<DeadTicket>()
    for position, held in plain {
      if rng.below(8) >= density {
        survivors.push(held)
      } else {
        if held is some(ticket) { dead.push(DeadTicket { ticket, place: marks.holes }) }
        _ = marks.add(position)
      }
    }

    expect table.dead_tickets(Moves(Mask(marks))) == dead
    gone.extend(dead.map(each => each.ticket))
    table.follow_sweep(Mask(marks))
    if trims and rng.below(2) == 0 { table.trim() }
    plain = survivors
    expect gone.all(ticket => table.find(ticket) is none)
    for position, held in plain {
      if held is some(ticket) { expect table.find(ticket) == position }
    }
  }
}

test "a worn-out slot counts toward the limit" {
  var table = HandleTable(max_slots: 1)
  _ = table.ticket_for(0)
  table.slots[0].generation = last_generation
  table.follow_sweep(all_holes(64))
  expect table.ticket_for(0) fails TooManyHandles {}
}

test "a new table has the limit that its failure names" {
  expect HandleTable().spare_slots() == 4_294_967_295
  expect "{TooManyHandles {}}" == "the pool's handles already fill 4294967295 blocks"
}

// Takes a ticket in each of some new blocks, and then sweeps them all out.
fn HandleTable.pass_wave(edit self, blocks: Size) -> List<Ticket> {
  tickets = List.filled_by(blocks, n => @ticket_for(n * word_bits))
  @follow_sweep(all_holes(blocks * word_bits))
  tickets
}

test "slots that come back after a trim revive no ticket" {
  var table = HandleTable(), earlier = List<Ticket>()
  for blocks in [5, 2, 8, 1, 8] {
    earlier.append(table.pass_wave(blocks))
    table.trim()
    expect table.slots.is_empty() and table.vacant.count == 0
  }

  for position in 0..10 * word_bits { expect not earlier.has(table.ticket_for(position)) }
  expect earlier.all(stale => table.find(stale) is none)
}

test "trimming often ages only the slot that's used" {
  var table = HandleTable()
  _ = table.pass_wave(4)
  for _ in 0..100 {
    table.trim()
    _ = table.pass_wave(1)
  }

  expect table.pass_wave(5).map(ticket => ticket.generation()) == [102, 2, 2, 2, 1]
}

test "a worn-out slot is shelved too, and still counts toward the limit" {
  var table = HandleTable(max_slots: 3)
  _ = table.ticket_for(2 * word_bits)
  worn = each(0, 1, 2)
  table.slots[worn].generation = last_generation
  table.follow_sweep(all_holes(3 * word_bits))
  table.trim()
  expect table.slots.is_empty()
  expect table.ticket_for(2 * word_bits) fails TooManyHandles {}
  expect table.pass_wave(2).map(ticket => Int(ticket.slot)) == [0, 1, 2].filter(n => n != worn)
}

test "after a trim, new blocks leave a straggler's neighbors free for the next one" {
  var table = HandleTable()
  straggler = table.ticket_for(9 * word_bits)
  table.follow_sweep(all_holes(9 * word_bits))
  table.trim()
  newcomer = table.ticket_for(word_bits)
  expect table.find(straggler) == 0
  table.follow_sweep(all_holes(word_bits))
  table.trim()
  expect table.slots.size == 1 and table.find(newcomer) == 0
}

test "trimming frees the blocks after the last ticket, and keeps those before it" {
  var table = HandleTable()
  position = each(0, 63, 64, 200)
  (kept, dead) = (table.ticket_for(position), table.ticket_for(1000))
  table.follow_sweep(one_hole(1001, 1000))
  table.trim()
  expect table.slots.size == position / word_bits + 1
  expect table.ticket_for(position) == kept and table.ticket_for(1000) != dead
  expect table.find(kept) == position and table.find(dead) is none
}

// An entry is excused if it may keep a wave's memory.
data Entry { last_round: Int, is_excused: Bool }

type Round = Int where 0 <= it < 10

// Entries come and go in every round, and live for up to 12. The wave grows from its first round to
// its last, and is then swept out. Entries of that time are excused, and so are the next 64.
test "with no excused entry left, a trim keeps no more slots than were needed without the wave" (
  first_round: Round,
  stay: Round,
  seed: u32,
  trims_early: Bool,
) {
  var rng = random.new(seed), table = HandleTable(), entries = List<Entry>()
  var excuses = 0, most_blocks = 0
  last_round = first_round + stay
  for round in 0..60 {
    has_wave = first_round <= round <= last_round
    if has_wave {
      entries.grow_by(1 + rng.below(3000), Entry { last_round, is_excused: true })
      excuses = 64
    }

    for _ in 0..rng.below(100) {
      entries.push(Entry { last_round: round + rng.below(12), is_excused: excuses > 0 })
      if not has_wave and excuses > 0 { excuses -= 1 }
      if rng.below(4) == 0 { _ = table.ticket_for(entries.size - 1) }
    }

    if not has_wave { most_blocks = max(most_blocks, table.order.size) }

    var marks = Marks(entries.size)
    _ = marks.add_where(at => entries[at].last_round <= round)
    table.follow_sweep(Mask(marks))
    entries.retain(entry => entry.last_round > round)

    if trims_early and rng.below(3) == 0 { table.trim() }
    if not entries.any(entry => entry.is_excused) {
      var trimmed = copy table
      trimmed.trim()
      expect trimmed.slots.size <= most_blocks
    }
  }
}

// This is the limit that README.md gives for entries that are scattered through a wave.
test "a block that's made while stragglers hold all of a wave's slots keeps them until it's gone" {
  var table = HandleTable(), marks = Marks(100 * word_bits)
  _ = table.ticket_for(marks.size() - 1)
  _ = marks.add_where(at => at % word_bits != 0)
  table.follow_sweep(Mask(marks))
  later = table.ticket_for(100)
  table.follow_sweep(all_holes(100))
  table.trim()
  expect table.slots.size == 101 and table.find(later) == 0

  newest = table.ticket_for(word_bits)
  table.follow_sweep(all_holes(word_bits))
  table.trim()
  expect table.slots.size == 1 and table.find(newest) == 0
}
