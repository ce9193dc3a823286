// A puzzle, and the hydrogens that the player has placed on it.
import ./lattice { Oxygen, Seat }
import ./puzzle { Puzzle }
import ./rule { Rule, stated_rules }
import ./rulebook { forced_seats }
import ./sheet { Sheet }

pub type Game { pub readonly puzzle: Puzzle, pub readonly marks: Sheet }
  // No move shifts a pinned hydrogen.
  claim @marks.includes(@puzzle.clues.pinned)

pub fn Game.new(take puzzle: Puzzle) -> Game { Game { marks: puzzle.clues.pinned, puzzle } }

pub fn Game.is_movable(self, bond: Int) -> Bool { @puzzle.clues.pinned.is_open(bond) }

pub fn Game.is_untouched(self) -> Bool { @marks == @puzzle.clues.pinned }

// Whether the sheet is finished.
pub fn Game.is_frozen(self) -> Bool {
  claim result == @puzzle.clues.are_met_by(@marks)
  claim if result {
    every oxygen: Oxygen {
      if @marks.lattice.has(oxygen) { @marks.held(oxygen) == 2 }
    }
  }

  @marks == @puzzle.answer
}

// Slides a bond's hydrogen to this seat, unless it's pinned.
pub fn Game.place(edit self, seat: Seat) {
  claim @puzzle == old @puzzle
  claim @marks.has(seat) == (@is_movable(seat.bond) or old @marks.has(seat))
  claim every other: Seat {
    if other.bond != seat.bond { @marks.has(other) == old @marks.has(other) }
  }

  if @is_movable(seat.bond) { @marks.put(seat) }
}

pub fn Game.place_all(edit self, seats: [Seat]) {
  for seat in seats { @place(seat) }
}

// Returns a bond's hydrogen to the middle, unless it's pinned.
pub fn Game.lift(edit self, bond: Int) {
  if @is_movable(bond) { @marks.open(bond) }
}

// Fills a seat, or empties it if it's already filled.
pub fn Game.toggle(edit self, seat: Seat) {
  if @marks.has(seat) { @lift(seat.bond) } else { @place(seat) }
}

// Takes a bond's hydrogen through its three places: this seat, the other end, and the middle.
pub fn Game.cycle(edit self, seat: Seat) {
  if @marks.is_open(seat.bond) { @place(seat) } else { @toggle(seat.opposite()) }
}

// Settles an oxygen's open bonds, if it has two hydrogens already or needs all that are left.
pub fn Game.finish_oxygen(edit self, oxygen: Oxygen) {
  tally = Rule.oxygen(oxygen).tally(@puzzle.clues)
  if not tally.is_broken_by(@marks) { @place_all(forced_seats(tally, @marks)) }
}

pub fn Game.start_over(edit self) { @marks = @puzzle.clues.pinned }

// The rules that the marks break for anyone to see. This gives away nothing about the answer.
pub fn Game.broken_rules(self) -> List<Rule> {
  // A player who has made no mistake is never warned.
  claim if @puzzle.answer.includes(@marks) { result.is_empty() }

  stated_rules(@puzzle.clues).filter(rule => rule.tally(@puzzle.clues).is_broken_by(@marks))
}
