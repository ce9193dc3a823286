// The generator's random choices: a sheet of ice, and the shape of a patch.
import random { Rng }
import ./lattice { Lattice, Oxygen, Seat, Side }
import ./sheet { Sheet }

// How many times each square of bonds gets its chance to turn round.
const stirs = 40

// The rim is only stirred at first. A rim that's far from even would force most of the sheet.
const rim_stirs = 3

// Starts from the ice in which every molecule is straight, and stirs it by reversing small loops.
pub fn grow_ice(lattice: Lattice, edit rng: Rng) -> Sheet {
  var ice = straight_ice(lattice, rng.below(2))
  for stir in 0..stirs {
    inset = if stir < rim_stirs { 0 } else { 1 }
    for row in inset..=lattice.width - inset {
      for column in inset..=lattice.width - inset {
        if rng.chance(0.5) {
          reverse_if_loop(edit ice, square_above_left(lattice, Oxygen { column, row }))
        }
      }
    }
  }

  ice
}

// The molecules lie across and upright by turns, like the squares of a chessboard.
fn straight_ice(lattice: Lattice, parity: Int) -> Sheet {
  var ice = Sheet(lattice)
  for oxygen in lattice.oxygens() {
    lies_across = (oxygen.column + oxygen.row) % 2 == parity
    for side in Side.all {
      ice.put(either(lattice.seat(oxygen, side), (side.dy == 0) == lies_across))
    }
  }

  ice
}

// The seats that would be taken if the square above and to the left of an oxygen ran clockwise. A
// square on the rim has fewer than four bonds.
fn square_above_left(lattice: Lattice, corner: Oxygen) -> List<Seat> {
  var seats = List<Seat>(), here = corner
  for side in [Side.left, Side.up, Side.right, Side.down] {
    next = here.neighbor(side)
    if lattice.has(here) {
      seats.push(lattice.seat(here, side))
    } else if lattice.has(next) {
      seats.push(lattice.seat(next, side.opposite()).opposite())
    }

    here = next
  }

  seats
}

fn reverse_if_loop(edit ice: Sheet, clockwise: [Seat]) {
  taken = clockwise.count(seat => ice.has(seat))
  if taken != 0 and taken != clockwise.size { return }
  for seat in clockwise { ice.put(either(seat, taken == 0)) }
}

fn either(seat: Seat, is_taken: Bool) -> Seat {
  if is_taken { seat } else { seat.opposite() }
}

// Grows a connected group of `size` oxygens from `start`, using only those that are free. Returns
// them in reading order, or none if there's no room.
pub fn grow_shape(start: Oxygen, size: Int, free: [Oxygen], edit rng: Rng) -> List<Oxygen>? {
  if not free.has(start) { return none }
  var shape: List<Oxygen> = [start]
  while shape.size < size {
    around = shape.flat_map(oxygen => Side.all.map(side => oxygen.neighbor(side)))
    shape.push(try rng.choice(around.filter(next => free.has(next) and not shape.has(next))))
  }

  shape.sorted_by(oxygen => (oxygen.row, oxygen.column))
}
