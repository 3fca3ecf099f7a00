fn one_hole(size: Size, position: Size) -> Marks {
  var marks = Marks(size)
  _ = marks.add(position)
  marks
}

test "a steady turnover of entries reuses one slot, and revives no ticket" {
  var table = HandleTable(), earlier = List<Ticket>()
  for _ in 0..100 {
    ticket = table.ticket_for(0)
    expect table.find(ticket) == 0 and earlier.all(stale => table.find(stale) is none)
    table.follow_sweep(one_hole(1, 0))
    earlier.push(ticket)
  }

  expect table.slots.size == 1
}

test "a ticket follows its entry wherever the hole is" {
  edges = [0, 1, 63, 64, 65, 127, 128, 199]
  for hole in edges {
    var table = HandleTable()
    tickets = edges.map(position => table.ticket_for(position))
    table.follow_sweep(one_hole(200, hole))
    for index, position in edges {
      expected = if position == hole { none } else { some(position - Int(position > hole)) }
      expect table.find(tickets[index]) == expected
    }
  }
}

test "sweeps do no work for handles once the last one is gone" {
  var table = HandleTable()
  _ = table.ticket_for(150)
  table.follow_sweep(one_hole(200, 150))
  table.follow_sweep(one_hole(199, 0))
  expect table.slot_at.is_empty()
}
