// The five lists that main.stet and report.stet time, and the rows of their tables.

pub data Particles { x: List<F32>, y: List<F32>, age: List<u16>, color: List<u8>, id: List<Int> }

pub fn particles(size: Size) -> Particles {
  Particles {
    x: List.filled_by(size, at => F32(at)),
    y: List.filled_by(size, at => F32(-at)),
    age: List.filled_by(size, at => u16.wrap(at)),
    color: List.filled_by(size, at => u8.wrap(at)),
    id: List.filled_by(size, at => at),
  }
}

pub fn print_row(cells: [Text], width: Size) {
  Console.print(cells.map(cell => cell.pad_start(width)).join(""))
}
