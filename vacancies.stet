// The vacant slots of a table of handles. The lowest is always used first, so that the table's end
// empties after a wave and a trim can free it.
import bitset { BitSet }

part proofs/vacancies

const slot_limit = 1 << 32

pub type Vacancies {
  set: BitSet = BitSet.new(),
  pub readonly count: Size = 0,

  // No vacant slot is lower than this, so a run of searches passes over the set only once.
  floor: Size = 0,
}
  claim every slot: Int {
    if @set.has(slot) { @floor <= slot < slot_limit }
  }
  claim @count == count_below(@set, slot_limit)

pub fn Vacancies.new() -> Vacancies {
  claim result.count == 0 and every slot: Int { not result.has(slot) }

  Vacancies {}
}

pub inline fn Vacancies.add(edit self, slot: u32) {
  proved require not @has(slot), @count <= u32.max_value()
  claim @count == old @count + 1
  claim every each: Int { @has(each) == ((old self).has(each) or each == slot) }

  @set.add(slot)
  proof has_one_more(old @set, @set, slot)
  @floor = if @count == 0 { slot } else { min(@floor, slot) }
  @count += 1
}

pub fn Vacancies.take_lowest(edit self) -> u32? {
  claim (result is none) == (old @count == 0) and @count == max(old @count - 1, 0)
  claim if result is some(lowest) {
    (old self).has(lowest) and every lower in 0..lowest { not (old self).has(lower) }
  }

  claim every slot: Int { @has(slot) == ((old self).has(slot) and result != slot) }

  if @count == 0 { return none }
  lowest = u32(try @set.first_from(@floor))
  @set.remove(lowest)
  proof has_one_more(@set, old @set, lowest)
  @floor = lowest
  @count -= 1
  lowest
}

pub spec fn Vacancies.has(self, slot: Int) -> Bool {
  opaque

  holds(@set, slot)
}

// A proof's numbers have no limit, and `BitSet.has` can only be given one that fits in an Int.
spec fn holds(set: BitSet, slot: Int) -> Bool { 0 <= slot < slot_limit and set.has(slot) }

spec fn count_below(set: BitSet, end: Int) -> Int {
  range_list(0, end).count(slot => holds(set, slot))
}
