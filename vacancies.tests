type Step = add(u8) | take_lowest

test "the lowest vacant slot is taken, whatever order they were added in" (steps: List<Step>) {
  var vacancies = Vacancies(), plain = List<u32>()
  for step in steps {
    match step {
      :add(slot) => if not plain.has(slot) {
        vacancies.add(slot)
        plain.push(slot)
      }
      :take_lowest => {
        lowest = plain.min()
        expect vacancies.take_lowest() == lowest
        plain.retain(slot => slot != lowest)
      }
    }

    expect vacancies.count == plain.size
  }
}
