fn set_bits(word: u64) -> List<Int> {
  List.filled_by(64, bit => bit).filter(bit => ((word >> bit) & 1) == 1)
}

fn agrees(bits: u64, word: u64) -> Bool {
  places = set_bits(word)
  deposited = set_bits(bits).filter_map(n => places.get(n).map(place => place))
  set_bits(deposit(bits, word)) == deposited
    and List.filled_by(places.size, n => Int(select(word, n))) == places
    and set_bits(bits).all(bit => rank(word, bit) == places.count(place => place < bit))
}

test "rank, select and deposit agree with a list of the set bits" (bits: u64, a: u64, b: u64) {
  expect agrees(bits, each(a, a & b, a | b, ~a))
}

test "they agree on full and empty words, and at both ends" {
  edges: List<u64> = [0, 1, 1 << 63, u64.max_value(), u64.max_value() - 1, u64.max_value() >> 1]
  expect agrees(each(edges), each(edges))
}
