import ./drawn { at, sheet_from }
import ./lattice { Seat }

// The seats that a rule forces, in the order of their bonds.
fn forced(rule: Rule, clues: Clues) -> List<Seat> {
  tally = rule.tally(clues)
  var seats = List<Seat>()
  for bond in 0..clues.lattice().bond_count() {
    for seat in [Seat { bond, end: :first }, Seat { bond, end: :second }] {
      if clues.pinned.is_open(bond) and tally.forces(clues.pinned, seat) { seats.push(seat) }
    }
  }

  seats
}

test "an oxygen that has two turns the rest away, and one that has lost two takes the rest" {
  pinned = sheet_from("""
    + v   .
    > O . O .
      .   .
    . O . O >
      .   v
    """)
  (clues, lattice) = (Clues { pinned }, pinned.lattice)
  expect forced(:oxygen(at(1, 1)), clues)
    == [lattice.seat(at(1, 2), :left), lattice.seat(at(2, 1), :up)]
  expect forced(:oxygen(at(2, 2)), clues)
    == [lattice.seat(at(2, 2), :left), lattice.seat(at(2, 2), :up)]
  expect forced(:oxygen(at(1, 2)), clues).is_empty()
}

test "a bond inside a patch counts twice toward its lean" {
  lattice = Lattice { width: 2 }
  patch = Patch { oxygens: [at(1, 1), at(1, 2)], lean: Lean { right: 1, down: 1 } }
  clues = Clues { pinned: Sheet(lattice), patches: [patch] }
  expect forced(:lean(0, :across), clues) == [lattice.seat(at(1, 1), :right)]
}

test "half of the bonds across a boundary have their hydrogens inside" {
  pinned = sheet_from("""
    + v   v
    > O . O >
      .   .
    . O . O .
      .   .
    """)
  (clues, lattice) = (Clues { pinned }, pinned.lattice)
  rule = Rule.boundary([at(1, 1), at(1, 2)])
  expect rule.tally(clues).seats.size == 6 and rule.tally(clues).wanted == 3
  expect forced(rule, clues) == [lattice.seat(at(2, 1), :up), lattice.seat(at(2, 2), :up)]
}
