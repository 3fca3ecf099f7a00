// Records that have more than lists in them, or nothing at all.
import dense_pool { Lists, Pool, Share }
import ./ships { quarter }

data Squadron { name: List<Text>, fuel: List<u16>, title: Text = "" }
Squadron is Lists { skip title }

test "a skipped field stays in the pool, and the removed entries have its default" {
  harbor = Squadron { name: ["Gull", "Hawk", "Kite"], fuel: [1, 2, 3], title: "Harbor" }
  var pool = Pool(harbor, quarter)
  pool.mark(1)
  expect pool.sweep() == Squadron { name: ["Hawk"], fuel: [2], title: "" }

  pool.append(Squadron { name: ["Tern"], fuel: [4], title: "Other" })
  pool.trim()
  expect pool.lists == Squadron { name: ["Gull", "Kite", "Tern"], fuel: [1, 3, 4], title: "Harbor" }
}

data Register { id: List<Int>, title: Text = "" }
Register is Lists { skip title }

data Chart { x: List<F32>, y: List<F32>, register: Register }

// A sweep this large gives each list to a core, and the nested record goes with its only list.
test "a large sweep leaves a nested record's skipped field in the pool" {
  floats = List.filled(1_000_000, F32(1))
  register = Register { id: List.filled_by(1_000_000, id => id), title: "Harbor" }
  var pool = Pool(Chart { x: floats, y: floats, register }, quarter)
  pool.mark_where((_, at) => at % 2 == 0)
  removed = pool.sweep()
  expect pool.size() == 500_000 and pool.lists.register.id[..3] == [1, 3, 5]
  expect removed.register.id[..3] == [0, 2, 4]
  expect pool.lists.register.title == "Harbor" and removed.register.title == ""
}

data NoFields {}

test "a pool of a record that has no fields is always empty" {
  var pool = Pool(NoFields {}, Share.percent(0))
  expect pool.append(NoFields {}) == 0
  pool.trim()
  expect pool.size() == 0
  expect pool.sweep_with_report().1.size_before() == 0
  expect pool.sweep_if_due() is none
}
