// Refuses a record that has a `where`. The lists change one at a time, so a rule such as
// `where x.size == y.size` would panic partway through an append or a sweep.
//
// `check_size` calls `refuse_rules`, which names `has_no_rules` for each record among the lists.
// test/misuse.sh checks that no pool or report gets round that.
part of lists

// A program that names this constant for a record with a `where` doesn't build.
const has_no_rules<R: record of Lists>: Bool = check_for_rules<R>()

fn check_for_rules<R: record of Lists>() -> Bool fails Refused {
  if R.facts.rules.is_empty() { return true }
  fail Refused {
    message: "{R.facts.name} can't have a `where` in a pool. The pool keeps the lists the same size, and a rule about one item can go on that item's type.",
  }
}

// For when a record can't be built from its lists, which only a `where` could cause. It's inline
// so that the compiler sees that it's never reached, and doesn't warn importers of a panic.
inline fn broke_a_rule() -> never {
  panic("refuse_rules keeps out any record that has a `where`")
}
