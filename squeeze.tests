import random
import ./marks { Marks }

// The plain version. It returns the survivors and the removed items.
fn plain_squeeze<T: Item>(items: [T], is_hole: [Bool]) -> (List<T>, List<T>) {
  var kept = List<T>(), removed = List<T>()
  for at, item in items {
    if is_hole[at] { removed.push(item) } else { kept.push(item) }
  }

  (kept, removed)
}

fn mask_of(is_hole: [Bool]) -> Mask {
  var marks = Marks(is_hole.size)
  for at in 0..is_hole.size {
    if is_hole[at] { _ = marks.add(at) }
  }

  Mask(marks)
}

fn agrees<T: Item + Equal>(is_hole: [Bool], item_at: fn(Int) -> T) -> Bool {
  var items = List.filled_by(is_hole.size, item_at)
  (kept, removed) = plain_squeeze(items, is_hole)
  T.squeeze(edit items, mask_of(is_hole)) == removed and items == kept
}

fn each_way_agrees(is_hole: [Bool]) -> Bool {
  agrees(is_hole, at => u32(at))
    and agrees(is_hole, at => at)
    and agrees(is_hole, at => "{at}")
    and agrees(is_hole, at => (u16(at), F32(at)))
}

data Point { x: F32, y: F32, z: F32 }
type Age = u16 where it < 1000
type Eighths = Int where 0 <= it <= 8

test "every type of item agrees with the plain version" (size: u8, density: Eighths, seed: u32) {
  var rng = random.new(seed)
  is_hole = List.filled_by(Int(size) * 2 + rng.below(2), _ => rng.below(8) < density)
  expect agrees(is_hole, at => u8.wrap(at)) and agrees(is_hole, at => i8.wrap(at))
  expect agrees(is_hole, at => u16(at * 101)) and agrees(is_hole, at => i16(at * -53))
  expect agrees(is_hole, at => u32(at * 8_000_001)) and agrees(is_hole, at => i32(at * -4_000_001))
  expect agrees(is_hole, at => ~u64(at)) and agrees(is_hole, at => at * -0x1_0000_0001)
  expect agrees(is_hole, at => F32(at) / 3.0) and agrees(is_hole, at => F64(at) / 3.0)
  expect agrees(is_hole, at => at % 3 == 0) and agrees(is_hole, at => "item {at}")
  expect agrees(is_hole, at => Point { x: F32(at), y: 0.5, z: F32(-at) })
  expect agrees<Age>(is_hole, at => u16(at))
}

test "every mask of a row agrees with the plain version" {
  expect each_way_agrees(List.filled_by(256 * 8, at => (((at / 8) >> (at % 8)) & 1) == 1))
}

test "a lone hole or a lone survivor can be on either side of a word's or a section's edge" {
  for size in [1, 63, 64, 65, 127, 128, 129, 200, 255, 256, 257, 520] {
    for lone in [0, 7, 8, 62, 63, 64, 127, 128, 255, 256, size - 1] {
      expect each_way_agrees(List.filled_by(size, at => at == lone))
      expect each_way_agrees(List.filled_by(size, at => at != lone))
    }
  }
}

test "an empty list stays empty" { expect each_way_agrees([]) }

test "floats that == can't tell apart, or can't match, come through unchanged" {
  odd = [0.0, -0.0, F64.infinity(), 0.0 / 0.0, 5e-324]
  is_hole = List.filled_by(130, at => at % 3 == 0)
  var items = List.filled_by(130, at => odd[at % odd.size])
  (kept, removed) = plain_squeeze(items.map(item => item.bits()), is_hole)
  expect Item.squeeze(edit items, mask_of(is_hole)).map(item => item.bits()) == removed
  expect items.map(item => item.bits()) == kept
}
