// The generator's random choices: a sheet of ice, and the shape of a patch.
import random { Rng }
import ./lattice { Lattice, Oxygen, Seat, Side }
import ./sheet { Sheet }

// How often a molecule that could be bent or straight is bent. Only bent ones lean.
const bent_chance = 0.65

// Grows ice in reading order. Whatever an oxygen finds above it and to its left, its other two
// bonds can bring it to two, so this never has to go back.
pub fn grow_ice(lattice: Lattice, edit rng: Rng) -> Sheet {
  var ice = Sheet(lattice)
  for oxygen in lattice.oxygens() {
    if oxygen.row == 0 { ice.put(either(lattice.seat(oxygen, :up), rng.chance(0.5))) }
    if oxygen.column == 0 {
      ice.put(either(lattice.seat(oxygen, :left), rng.chance(0.5)))
    }

    holds_up = ice.has(lattice.seat(oxygen, :up))
    holds_left = ice.has(lattice.seat(oxygen, :left))
    holds_right = if holds_up == holds_left {
      not holds_up
    } else {
      holds_up == rng.chance(bent_chance)
    }

    ice.put(either(lattice.seat(oxygen, :right), holds_right))
    ice.put(either(lattice.seat(oxygen, :down), ice.held(oxygen) < 2))
  }

  ice
}

fn either(seat: Seat, is_taken: Bool) -> Seat {
  if is_taken { seat } else { seat.opposite() }
}

// Grows a connected group of `size` oxygens from `start`, using only those that are free. Returns
// them in reading order, or none if there's no room.
pub fn grow_shape(start: Oxygen, size: Int, free: [Oxygen], edit rng: Rng) -> List<Oxygen>? {
  if not free.has(start) { return none }
  var shape: List<Oxygen> = [start]
  while shape.size < size {
    around = shape.flat_map(oxygen => Side.all.map(side => oxygen.neighbor(side)))
    shape.push(try rng.choice(around.filter(next => free.has(next) and not shape.has(next))))
  }

  shape.sorted_by(oxygen => (oxygen.row, oxygen.column))
}
