// The facts that a player can reason from, each as a tally that every answer has to meet.
import ./clues { Clues, Patch }
import ./lattice { Axis, Lattice, Oxygen, Side }
import ./sheet { Lean, Sheet }
import ./tally { Tally }

pub type Rule = oxygen(Oxygen) | lean(patch: Int, axis: Axis) | boundary(inside: List<Oxygen>)

pub fn Rule.tally(self, clues: Clues) -> Tally {
  claim every sheet: Sheet {
    if clues.are_met_by(sheet) { result.holds_in(sheet) }
  }

  match self {
    :oxygen(oxygen) => oxygen_tally(clues.lattice(), oxygen)
    :lean(patch, axis) => lean_tally(clues.lattice(), clues.patches[patch], axis)
    :boundary(inside) => boundary_tally(clues.lattice(), inside)
  }
}

// The oxygens that a rule is about.
pub fn Rule.oxygens(self, clues: Clues) -> List<Oxygen> {
  match self {
    :oxygen(oxygen) => [oxygen]
    :lean(patch, _) => clues.patches[patch].oxygens
    :boundary(inside) => inside
  }
}

fn oxygen_tally(lattice: Lattice, oxygen: Oxygen) -> Tally {
  claim result.seats.all(seat => lattice.has_bond(seat.bond))
  claim every sheet: Sheet {
    if sheet.lattice == lattice and sheet.is_ice() { result.holds_in(sheet) }
  }

  Tally { seats: lattice.seats(oxygen), wanted: 2 }
}

// The bonds between the oxygens cancel, which leaves those that cross the boundary round them.
fn boundary_tally(lattice: Lattice, inside: [Oxygen]) -> Tally {
  claim every sheet: Sheet {
    if sheet.lattice == lattice and sheet.is_ice() { result.holds_in(sheet) }
  }

  var tally = Tally {}
  for oxygen in inside { tally.add(oxygen_tally(lattice, oxygen)) }

  tally
}

// A molecule leans right by one if it holds its right hydrogen and not its left one, by nothing if
// just one of those is so, and left if neither is. So the two seats add up to its lean plus one.
fn lean_tally(lattice: Lattice, patch: Patch, axis: Axis) -> Tally {
  claim every sheet: Sheet {
    if sheet.lattice == lattice and sheet.is_full() and patch.is_met_by(sheet) {
      result.holds_in(sheet)
    }
  }

  (ahead, behind) = if axis == :across { (Side.right, Side.left) } else { (Side.down, Side.up) }
  var tally = Tally { wanted: patch.lean.along(axis) + patch.oxygens.size }
  for at, oxygen in patch.oxygens {
    invariant tally.wanted == patch.lean.along(axis) + patch.oxygens.size
    invariant every sheet: Sheet {
      if sheet.lattice == lattice and sheet.is_full() and patch.is_met_by(sheet) {
        tally.taken(sheet) == sheet.total_lean(patch.oxygens[..at]).along(axis) + at
      }
    }

    tally.seats.push(lattice.seat(oxygen, ahead))
    tally.seats.push(lattice.seat(oxygen, behind).opposite())
  }

  tally
}

// The rules that the puzzle states outright: one for each oxygen, and two for each patch.
pub fn stated_rules(clues: Clues) -> List<Rule> {
  var rules = clues.lattice().oxygens().map(oxygen => Rule.oxygen(oxygen))
  for patch in 0..clues.patches.size {
    for axis in Axis.all { rules.push(:lean(patch, axis)) }
  }

  rules
}
