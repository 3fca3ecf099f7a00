import ./marks { Marks }

data Assorted { fuel: List<u8>, position: (List<F32>, List<F32>), name: List<Text>, id: List<Int> }

fn assorted(ids: [Int]) -> Assorted {
  Assorted {
    fuel: ids.map(id => u8.wrap(id)),
    position: (ids.map(id => F32(id)), ids.map(id => F32(-id))),
    name: ids.map(id => "{id}"),
    id: ids.list(),
  }
}

// A test runs the jobs in order, so it's test/large.sh that tries real threads.
test "each list comes back to its own field, whatever order the jobs ran in" (is_hole: List<Bool>) {
  ids = List.filled_by(is_hole.size, id => id)
  var lists = assorted(ids), marks = Marks(ids.size)
  _ = marks.add_where(id => is_hole[id])
  expect squeeze_on_threads(edit lists, Mask(marks)) == assorted(ids.filter(id => is_hole[id]))
  expect lists == assorted(ids.filter(id => not is_hole[id]))
}
