type Step = add(u16) | add_multiples(u8) | grow_by(u8)

test "marks agree with a list of Bools" (size: u8, steps: List<Step>) {
  var marks = Marks(size), model = List.filled(size, false)
  for step in steps {
    match step {
      :add(pick) => if not model.is_empty() {
        position = Int(pick) % model.size
        expect marks.add(position) == not model[position]
        model[position] = true
      }
      :add_multiples(step_size) => {
        is_multiple = List.filled_by(model.size, at => at % (Int(step_size) + 1) == 0)
        added = marks.add_where(at => is_multiple[at])
        before = model.count(is_hole => is_hole)
        model = List.filled_by(model.size, at => model[at] or is_multiple[at])
        expect added == model.count(is_hole => is_hole) - before
      }
      :grow_by(count) => {
        marks.grow_by(count)
        model.grow_by(count, false)
      }
    }

    expect marks.holes == model.count(is_hole => is_hole)
  }

  expect List.filled_by(marks.size(), position => marks.has(position)) == model
}
