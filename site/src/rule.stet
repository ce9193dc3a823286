// The facts that a player can reason from, each as a tally that every answer has to meet.
import ./clues { Clues, Patch }
import ./lattice { Axis, Lattice, Oxygen, Side }
import ./sheet { Lean, Sheet }
import ./tally { Tally }

pub type Rule = oxygen(Oxygen) | lean(patch: Int, axis: Axis) | boundary(inside: List<Oxygen>)

pub fn Rule.tally(self, clues: Clues) -> Tally {
  claim every sheet: Sheet {
    if clues.are_met_by(sheet) { result.holds_in(sheet) }
  }

  claim if self is :oxygen(oxygen) {
    every marks: Sheet {
      if marks.lattice == clues.lattice() and marks.lattice.has(oxygen) {
        result.is_broken_by(marks) == (marks.held(oxygen) > 2 or marks.lost(oxygen) > 2)
      }
    }
  }

  match self {
    :oxygen(oxygen) => oxygen_tally(clues.lattice(), oxygen)
    :lean(patch, axis) => lean_tally(clues.lattice(), clues.patches[patch], axis)
    :boundary(inside) => boundary_tally(clues.lattice(), inside)
  }
}

// The oxygens that a rule is about.
pub fn Rule.oxygens(self, clues: Clues) -> List<Oxygen> {
  match self {
    :oxygen(oxygen) => [oxygen]
    :lean(patch, _) => clues.patches[patch].oxygens
    :boundary(inside) => inside
  }
}

fn oxygen_tally(lattice: Lattice, oxygen: Oxygen) -> Tally {
  claim result.seats.all(seat => lattice.has_bond(seat.bond))
  claim every sheet: Sheet {
    if sheet.lattice == lattice and sheet.is_ice() { result.holds_in(sheet) }
  }

  Tally { seats: lattice.seats(oxygen), wanted: 2 }
}

// The bonds between the oxygens cancel, which leaves those that cross the boundary round them.
fn boundary_tally(lattice: Lattice, inside: [Oxygen]) -> Tally {
  claim every sheet: Sheet {
    if sheet.lattice == lattice and sheet.is_ice() { result.holds_in(sheet) }
  }

  var tally = Tally {}
  for oxygen in inside { tally.add(oxygen_tally(lattice, oxygen)) }

  tally
}

// A molecule leans right by one if it holds its right hydrogen and not its left one, by nothing if
// just one of those is so, and left if neither is. So the two seats add up to its lean plus one.
fn lean_tally(lattice: Lattice, patch: Patch, axis: Axis) -> Tally {
  claim every sheet: Sheet {
    if sheet.lattice == lattice and sheet.is_full() and patch.is_met_by(sheet) {
      result.holds_in(sheet)
    }
  }

  claim every marks: Sheet {
    if marks.lattice == lattice and patch.oxygens.all(oxygen => lattice.has(oxygen)) {
      result.taken(marks) - result.wanted
          == marks.least_lean(patch.oxygens, axis) - patch.lean.along(axis)
        and result.possible(marks) - result.wanted
          == marks.most_lean(patch.oxygens, axis) - patch.lean.along(axis)
    }
  }

  (ahead, behind) = if axis == :across { (Side.right, Side.left) } else { (Side.down, Side.up) }
  var tally = Tally { wanted: patch.lean.along(axis) + patch.oxygens.size }
  for at, oxygen in patch.oxygens {
    invariant tally.wanted == patch.lean.along(axis) + patch.oxygens.size
    invariant every sheet: Sheet {
      if sheet.lattice == lattice and sheet.is_full() and patch.is_met_by(sheet) {
        tally.taken(sheet) == sheet.total_lean(patch.oxygens[..at]).along(axis) + at
      }
    }

    invariant every marks: Sheet {
      if marks.lattice == lattice and patch.oxygens.all(each => lattice.has(each)) {
        tally.taken(marks) == marks.least_lean(patch.oxygens[..at], axis) + at
          and tally.possible(marks) == marks.most_lean(patch.oxygens[..at], axis) + at
      }
    }

    tally.seats.push(lattice.seat(oxygen, ahead))
    tally.seats.push(lattice.seat(oxygen, behind).opposite())
  }

  tally
}

// The rules that the puzzle states outright: one for each oxygen, and two for each patch.
pub fn stated_rules(clues: Clues) -> List<Rule> {
  claim every rule: Rule {
    result.has(rule) == match rule {
      :oxygen(oxygen) => clues.lattice().has(oxygen)
      :lean(patch, _) => 0 <= patch < clues.patches.size
      :boundary(_) => false
    }
  }

  var rules = clues.lattice().oxygens().map(oxygen => Rule.oxygen(oxygen))
  for patch in 0..clues.patches.size {
    for axis in Axis.all { rules.push(:lean(patch, axis)) }
  }

  rules
}
