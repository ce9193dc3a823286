// A puzzle's stated rules with their tallies worked out, so that a search can consult them quickly.
import ./clues { Clues }
import ./lattice { Seat }
import ./rule { Rule, stated_rules }
import ./sheet { Sheet }
import ./tally { Tally }

pub data Entry { rule: Rule, tally: Tally }

pub type Rulebook {
  // The oxygens come before the patches, so the first rule that applies is the simplest.
  pub readonly entries: List<Entry>,

  // For each bond, the positions of the entries that count it.
  pub readonly by_bond: List<List<Int>>,
}

pub fn Rulebook.new(clues: Clues) -> Rulebook {
  entries = stated_rules(clues).map(rule => Entry { rule, tally: rule.tally(clues) })
  var by_bond = List.filled(clues.lattice().bond_count(), List<Int>())
  for index, entry in entries {
    for seat in entry.tally.seats {
      if not by_bond[seat.bond].has(index) { by_bond[seat.bond].push(index) }
    }
  }

  Rulebook { entries, by_bond }
}

// The seats on open bonds that a tally leaves no choice but to fill.
pub fn forced_seats(tally: Tally, marks: Sheet) -> List<Seat> {
  claim every seat in result { marks.is_open(seat.bond) and tally.forces(marks, seat) }
  claim every seat in result { tally.seats.has(seat) or tally.seats.has(seat.opposite()) }
  claim every seat in tally.seats {
    if marks.is_open(seat.bond)
        and (tally.forces(marks, seat) or tally.forces(marks, seat.opposite())) {
      result.any(found => found.bond == seat.bond)
    }
  }

  var forced = List<Seat>()
  for seat in tally.seats {
    if not marks.is_open(seat.bond) or forced.any(other => other.bond == seat.bond) { continue }
    if tally.forces(marks, seat) {
      forced.push(seat)
    } else if tally.forces(marks, seat.opposite()) {
      forced.push(seat.opposite())
    }
  }

  forced
}
