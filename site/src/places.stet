// Gives the place of an oxygen or a hydrogen in words, for hints and trials alike.
import ./lattice { Lattice, Oxygen, Seat, Side }

pub fn oxygen_place(oxygen: Oxygen) -> Text { "row {oxygen.row + 1}, column {oxygen.column + 1}" }

pub fn seat_place(seat: Seat, lattice: Lattice) -> Text {
  "{oxygen_place(lattice.owner(seat))}, {lattice.side(seat).name}"
}

// A hydrogen's place is the oxygen that it sits near, counting from 1, and then the side.
pub proof fn seats_are_placed_by_their_oxygens(lattice: Lattice, oxygen: Oxygen, side: Side) {
  require lattice.has(oxygen)
  claim seat_place(lattice.seat(oxygen, side), lattice)
    == "row {oxygen.row + 1}, column {oxygen.column + 1}, {side.name}"
}
