// What one more hydrogen would turn red.
import ./game { Game }
import ./lattice { Axis, Oxygen, Seat, Side }
import ./rule { Rule }
import ./sheet { Sheet, includes_by_seats }

// Whether a hydrogen in this seat would turn red the oxygen or the patch that a rule is about.
pub spec fn turns_red(game: Game, seat: Seat, rule: Rule) -> Bool {
  game.with_seat(seat).is_red_at(rule) and not game.is_red_at(rule)
}

// An oxygen that a hydrogen in this seat would turn red, or else a patch's lean. This runs for all
// of the pencil as a drag goes, so it looks only at the two ends of the bond.
pub fn turned_red(game: Game, seat: Seat) -> Rule? {
  claim if result is some(rule) {
    turns_red(game, seat, rule) and game.with_seat(seat).misses(rule)
  }

  claim if result is none {
    every rule: Rule { not turns_red(game, seat, rule) }
  }

  claim if result is not some(:oxygen(_)) {
    every oxygen: Oxygen { not turns_red(game, seat, :oxygen(oxygen)) }
  }

  (tried, lattice) = (game.with_seat(seat), game.marks.lattice)
  (near, far) = (lattice.owner(seat), lattice.owner(seat.opposite()))
  prove every oxygen: Oxygen {
    if lattice.has(oxygen) and oxygen != near and oxygen != far {
      has_as_much(tried.marks, game.marks, oxygen) and has_as_much(game.marks, tried.marks, oxygen)
    }
  } by {
    only_the_ends_change(game.marks, tried.marks, seat, oxygen)
  }

  for oxygen in [near, far] {
    rule = Rule.oxygen(oxygen)
    if lattice.has(oxygen) and tried.breaks(rule) and not game.breaks(rule) { return rule }
  }

  prove every oxygen: Oxygen { not turns_red(game, seat, :oxygen(oxygen)) }
  for index, patch in game.puzzle.clues.patches {
    invariant every done in 0..index { not turns_red(game, seat, :lean(done, :across)) }

    (across, upright) = (Rule.lean(index, :across), Rule.lean(index, :upright))
    if not patch.oxygens.has(near) and not patch.oxygens.has(far) {
      proof reach_narrows(game.marks, tried.marks, patch.oxygens)
      continue
    }

    if game.breaks(across) or game.breaks(upright) { continue }  // It's red already.
    if tried.breaks(across) { return across }
    if tried.breaks(upright) { return upright }
  }

  none
}

// More hydrogens never take red away.
pub proof fn red_stays(earlier: Game, later: Game) {
  require later.puzzle == earlier.puzzle and later.marks.has_seats_of(earlier.marks)
  claim if earlier.is_red_anywhere() { later.is_red_anywhere() }

  prove every rule: Rule {
    if earlier.misses(rule) { later.misses(rule) }
  } by {
    stays_missed(earlier, later, rule)
  }
}

pub proof fn red_means_a_mistake(game: Game) {
  require game.is_red_anywhere()
  claim not game.is_right_so_far()

  if game.is_right_so_far() {
    prove every rule: Rule { not game.misses(rule) } by {
      if rule is :lean(patch, _) and 0 <= patch < game.puzzle.clues.patches.size {
        reach_narrows(game.puzzle.answer, game.marks, game.puzzle.clues.patches[patch].oxygens)
      }
    }
  }
}

proof fn stays_missed(earlier: Game, later: Game, rule: Rule) {
  require later.puzzle == earlier.puzzle and later.marks.has_seats_of(earlier.marks)
  require earlier.misses(rule)
  claim later.misses(rule)

  prove every oxygen: Oxygen {
    if later.marks.lattice.has(oxygen) { has_as_much(later.marks, earlier.marks, oxygen) }
  } by {
    includes_by_seats(later.marks, earlier.marks)
  }
}

// Whether an oxygen holds and has lost on `whole` all that it does on `part`.
spec fn has_as_much(whole: Sheet, part: Sheet, oxygen: Oxygen) -> Bool {
  require whole.lattice == part.lattice and part.lattice.has(oxygen)

  every side: Side {
    whole.held_on(oxygen, side) >= part.held_on(oxygen, side)
      and whole.lost_on(oxygen, side) >= part.lost_on(oxygen, side)
  }
}

proof fn only_the_ends_change(before: Sheet, after: Sheet, seat: Seat, oxygen: Oxygen) {
  spec lattice = before.lattice

  require after.lattice == lattice and lattice.has(oxygen)
  require oxygen != lattice.owner(seat) and oxygen != lattice.owner(seat.opposite())
  require every other: Seat {
    if other.bond != seat.bond { after.has(other) == before.has(other) }
  }

  claim has_as_much(after, before, oxygen) and has_as_much(before, after, oxygen)

  prove every side: Side { lattice.seat(oxygen, side).bond != seat.bond }
  prove every side: Side { after.lost_on(oxygen, side) == before.lost_on(oxygen, side) } by {
    far = lattice.seat(oxygen, side).opposite()
    prove far.bond != seat.bond
    prove after.has(far) == before.has(far)
  }
}

proof fn reach_narrows(whole: Sheet, part: Sheet, oxygens: [Oxygen]) {
  require whole.lattice == part.lattice
  require every oxygen in oxygens {
    part.lattice.has(oxygen) and has_as_much(whole, part, oxygen)
  }

  claim every axis: Axis {
    whole.least_lean(oxygens, axis) >= part.least_lean(oxygens, axis)
      and whole.most_lean(oxygens, axis) <= part.most_lean(oxygens, axis)
  }
}
