part of vacancies

proof fn has_one_more(fewer: BitSet, more: BitSet, extra: u32) {
  require not fewer.has(extra), every n: Int { more.has(n) == (fewer.has(n) or n == extra) }
  claim count_below(more, slot_limit) == count_below(fewer, slot_limit) + 1

  count_differs_at(
    range_list(0, slot_limit),
    extra,
    slot => holds(more, slot),
    slot => holds(fewer, slot),
  )
}

pub proof fn counts_vacancies(vacant: Vacancies) {
  claim if vacant.count == 0 {
    every slot: Int { not vacant.has(slot) }
  }

  claim if vacant.count > 0 {
    any slot in 0..slot_limit { vacant.has(slot) }
  }
}

// The count can stop at any place that's past all of the vacant slots.
pub proof fn counts_up_to(vacant: Vacancies, end: u32) {
  require every slot: Int {
    if vacant.has(slot) { slot < end }
  }

  claim vacant.count == range_list(0, end).count(slot => vacant.has(slot))

  count_range(range_list(end, slot_limit), slot => vacant.has(slot))
}
