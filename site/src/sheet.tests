import ./drawn { at, pinwheel, sheet_from }

test "a bent molecule leans toward its hydrogens, and a straight one doesn't lean" {
  sheet = sheet_from("""
    + v   ^
    < O < O >
      v   ^
    < O > O <
      v   v
    """)
  expect sheet.lean(at(1, 1)) == Lean { right: 1, down: -1 }
  expect pinwheel().lean(at(1, 1)) == Lean {}
  expect pinwheel().lean(at(1, 2)) == Lean {}
  expect sheet.total_lean([at(1, 1), at(1, 2), at(2, 1)]) == Lean { right: 1, down: -1 }
}

test "a sheet is ice only while every oxygen holds two and no bond is open" {
  expect pinwheel().is_ice()
  for bond in 0..12 {
    var sheet = pinwheel()
    seat = sheet.seat_on(bond) else panic("the pinwheel is full")
    sheet.put(seat.opposite())
    expect not sheet.is_ice()
    sheet.open(bond)
    expect not sheet.is_ice()
  }
}

// These are the known counts for the six-vertex model with free edges.
test "one oxygen has 6 arrangements, and four have 82" {
  for (width, known) in [(1, 6), (2, 82)] {
    var sheet = Sheet(Lattice { width }), found = 0
    for code in 0..2.pow(sheet.ends.size) {
      for bond in 0..sheet.ends.size {
        sheet.put(Seat { bond, end: if (code >> bond) & 1 == 0 { :first } else { :second } })
      }

      if sheet.is_ice() { found += 1 }
    }

    expect found == known
  }
}
