import random
import ./marks { Marks }

fn one_hole(size: Size, position: Size) -> Mask {
  var marks = Marks(size)
  _ = marks.add(position)
  Mask(marks)
}

fn all_holes(size: Size) -> Mask {
  var marks = Marks(size)
  _ = marks.add_where(_ => true)
  Mask(marks)
}

test "a steady turnover of entries reuses one slot, and revives no ticket" {
  var table = HandleTable(), earlier = List<Ticket>()
  for _ in 0..200 {
    ticket = table.ticket_for(0)
    expect table.find(ticket) == 0 and earlier.all(stale => table.find(stale) is none)
    table.follow_sweep(one_hole(1, 0))
    earlier.push(ticket)
  }

  expect table.slots.size == 1
}

test "a slot is retired after its last generation" {
  var table = HandleTable()
  first = table.ticket_for(63)
  table.follow_sweep(all_holes(64))
  table.slots[0].generation = last_generation - 1
  last = table.ticket_for(63)
  expect last.slot == 0 and table.find(last) == 63
  table.follow_sweep(all_holes(64))
  expect table.ticket_for(63).slot == 1 and table.find(first) is none and table.find(last) is none
}

test "a ticket follows its entry wherever the hole is" {
  edges = [0, 1, 63, 64, 65, 127, 128, 199]
  for hole in edges {
    var table = HandleTable()
    tickets = edges.map(position => table.ticket_for(position))
    table.follow_sweep(one_hole(200, hole))
    for index, position in edges {
      expected = if position == hole { none } else { some(position - Int(position > hole)) }
      expect table.find(tickets[index]) == expected
    }
  }
}

test "sweeps do no work for handles once the entries up to the last one's block are gone" {
  var table = HandleTable()
  _ = table.ticket_for(150)
  table.follow_sweep(all_holes(200))
  expect table.order.is_empty() and table.directory.is_empty()
}

type Eighths = Int where 0 <= it <= 8
type Rounds = List<Eighths> where it.size <= 8

// The plain version is a list of each entry's ticket, if it has one. Many rounds of deaths leave
// blocks that are nearly empty, and reuse the slots of those that are.
test "tickets agree with a plain list of them" (deaths: Rounds, seed: u32) {
  var rng = random.new(seed), table = HandleTable()
  var plain = List<Ticket?>(), gone = List<Ticket>()
  for density in deaths {
    plain.grow_by(rng.below(200), none)
    for position in reverse 0..rng.below(plain.size + 1) {
      ticket = table.ticket_for(position)
      expect ticket == (plain[position] else ticket)
      plain[position] = ticket
    }

    var marks = Marks(plain.size), survivors = List<Ticket?>(), dead = List<DeadTicket>()
    for position, held in plain {
      if rng.below(8) >= density {
        survivors.push(held)
      } else {
        if held is some(ticket) { dead.push(DeadTicket { ticket, place: marks.holes }) }
        _ = marks.add(position)
      }
    }

    expect table.dead_tickets(Moves(Mask(marks))) == dead
    gone.extend(dead.map(each => each.ticket))
    table.follow_sweep(Mask(marks))
    plain = survivors
    expect gone.all(ticket => table.find(ticket) is none)
    for position, held in plain {
      if held is some(ticket) { expect table.find(ticket) == position }
    }
  }
}

test "a retired slot counts toward the limit" {
  var table = HandleTable(max_slots: 1)
  _ = table.ticket_for(0)
  table.slots[0].generation = last_generation
  table.follow_sweep(all_holes(64))
  expect table.ticket_for(0) fails TooManyHandles {}
}

test "a new table has the limit that its failure names" {
  expect HandleTable().spare_slots() == 4_294_967_295
  expect "{TooManyHandles {}}" == "the pool's handles already fill 4294967295 blocks"
}
