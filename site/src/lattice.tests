test "every seat belongs to one oxygen, and every inner bond joins two neighbors" (width: Width) {
  lattice = Lattice { width }
  var seats = Set<Seat>()
  for oxygen in lattice.oxygens() {
    for side in Side.all {
      seat = lattice.seat(oxygen, side)
      seats.add(seat)
      expect lattice.owner(seat) == oxygen
      expect lattice.owner(seat.opposite()) == oxygen.neighbor(side)
      expect lattice.is_on_rim(seat.bond) == not lattice.has(oxygen.neighbor(side))
    }
  }

  expect seats.size == 4 * width * width
  expect Set.of(seats.keys().map(seat => seat.bond)).size == lattice.bond_count()
}
