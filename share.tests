test "a share is exceeded by one hole more than it, and not by a tie" {
  expect not Share.percent(25).is_exceeded(25, 100) and Share.percent(25).is_exceeded(26, 100)
  expect not Share(1, 3).is_exceeded(1, 3) and Share(1, 3).is_exceeded(334, 1000)
}

test "no share is exceeded in an empty pool" (share: Share) { expect not share.is_exceeded(0, 0) }

test "one hole exceeds nothing at all, and no number of holes exceeds the whole" {
  expect Share.percent(0).is_exceeded(1, 1 << 56)
  expect not Share.percent(100).is_exceeded(9, 9)
}

test "the largest numbers are still compared exactly" {
  most = u32.max_value()
  expect not Share(most, most).is_exceeded(1 << 56, 1 << 56)
  expect Share(most - 1, most).is_exceeded(1 << 56, 1 << 56)
}
