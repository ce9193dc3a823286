import ./drawn { at }
import ./sheet { Sheet }

test "a seat is on its bond, nearer to its own oxygen" {
  lattice = Lattice { width: 2 }
  expect (
    seat_point(lattice, lattice.seat(at(1, 2), :left)) - Point { x: 171.0, y: 100.0 }
  ).length() < 0.001
  expect (
    seat_point(lattice, lattice.seat(at(2, 1), :down)) - Point { x: 100.0, y: 229.0 }
  ).length() < 0.001
}

test "two patches side by side put their badges on the sides away from each other" {
  patches = [1, 2].map(row => Patch { oxygens: [at(row, 1), at(row, 2)], lean: Lean {} })
  points = badge_points(Clues { pinned: Sheet(Lattice { width: 2 }), patches })
  expect points == [Point { x: 150.0, y: 57.0 }, Point { x: 150.0, y: 243.0 }]
}
