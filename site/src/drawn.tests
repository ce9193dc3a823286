// Lets a test draw a sheet as text, and name places on it.
import ./lattice { Lattice, Oxygen, Seat, Side }
import ./sheet { Sheet }

// Tests give every place as the page's words do: the row and then the column, counting from 1.
pub fn at(row: Int, column: Int) -> Oxygen { Oxygen { column: column - 1, row: row - 1 } }

// A hydrogen's place is the oxygen that it sits near, and the side.
pub type Place = (Int, Int, Side)

// Each oxygen is an O. Each bond is an arrow that points to the end where its hydrogen sits, or a
// dot if it's open.
pub fn sheet_from(drawing: Str) -> Sheet {
  lines = drawing.lines()
  lattice = Lattice { width: lines.size / 2 }
  var sheet = Sheet(lattice)
  for oxygen in lattice.oxygens() {
    for side in Side.all {
      seat = lattice.seat(oxygen, side)
      match lines[2 * oxygen.row + 1 + side.dy][4 * oxygen.column + 2 + 2 * side.dx] {
        '<' | '^' => sheet.put(Seat { ..seat, end: :first })
        '>' | 'v' => sheet.put(Seat { ..seat, end: :second })
        else => {}
      }
    }
  }

  sheet
}

// The hydrogens of the four inner bonds chase each other clockwise.
pub fn pinwheel() -> Sheet {
  sheet_from("""
    + v   ^
    < O > O <
      ^   v
    > O < O >
      v   ^
    """)
}

// With only the pinwheel's rim, the four inner bonds can turn either way.
pub fn pinwheel_rim() -> Sheet {
  sheet_from("""
    + v   ^
    < O . O <
      .   .
    > O . O >
      v   ^
    """)
}
