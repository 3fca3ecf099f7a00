data Color { red: F32, green: F32, blue: F32 }
data Spot { color: Color, place: (u16, u16), is_lit: Bool }
data Label { color: Color, name: Text }
data Tree { size: Int, children: List<Tree> }

fn is_flat<T: Flat>() -> Bool { T.is_flat }

test "records of numbers are flat, and those that own memory aren't" {
  expect is_flat<Color>() and is_flat<Spot>()
  expect not is_flat<Label>() and not is_flat<Tree>() and not is_flat<Box<Color>>()
}
