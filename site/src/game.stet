// A puzzle, and the hydrogens that the player has placed on it.
import ./lattice { Axis, Oxygen, Seat }
import ./puzzle { Puzzle }
import ./rule { Rule, stated_rules }
import ./rulebook { forced_seats }
import ./sheet { Sheet, includes_by_seats }
import ./tally { Tally }

pub type Game { pub readonly puzzle: Puzzle, pub readonly marks: Sheet }
  // No move shifts a pinned hydrogen.
  claim @marks.includes(@puzzle.clues.pinned)

pub fn Game.new(take puzzle: Puzzle) -> Game {
  claim result.puzzle == old puzzle and result.is_untouched()

  Game { marks: puzzle.clues.pinned, puzzle }
}

pub fn Game.is_movable(self, bond: Int) -> Bool { @puzzle.clues.pinned.is_open(bond) }

pub fn Game.is_untouched(self) -> Bool { @marks == @puzzle.clues.pinned }

// Whether the player has made no mistake.
pub spec fn Game.is_right_so_far(self) -> Bool { @puzzle.answer.includes(@marks) }

// Whether this is the same puzzle as `before`, with every other bond as it was.
spec fn Game.differs_only_at(self, bond: Int, before: Game) -> Bool {
  @puzzle == before.puzzle and every other: Seat {
    if other.bond != bond { @marks.has(other) == before.marks.has(other) }
  }
}

// Whether the sheet is finished.
pub fn Game.is_frozen(self) -> Bool {
  claim result == @puzzle.clues.are_met_by(@marks)
  claim if result {
    every oxygen: Oxygen {
      if @marks.lattice.has(oxygen) { @marks.held(oxygen) == 2 }
    }
  }

  @marks == @puzzle.answer
}

// Slides a bond's hydrogen to this seat, unless it's pinned.
pub fn Game.place(edit self, seat: Seat) {
  claim @differs_only_at(seat.bond, old self)
  claim @marks.has(seat) == (@is_movable(seat.bond) or old @marks.has(seat))

  if @is_movable(seat.bond) { @marks.put(seat) }
}

// The game as it would be with this seat filled.
pub fn Game.with_seat(self, seat: Seat) -> Game {
  claim result.differs_only_at(seat.bond, self)
  claim if @marks.is_open(seat.bond) {
    every other: Seat {
      result.marks.has(other) == (@marks.has(other) or other == seat)
    }
  }

  var placed = self
  placed.place(seat)
  placed
}

// Places each of these seats, and touches no other bond.
pub fn Game.place_all(edit self, seats: [Seat]) {
  claim @puzzle == old @puzzle
  claim every seat: Seat {
    if not seats.has(seat.opposite()) {
      @marks.has(seat) == (old @marks.has(seat) or (seats.has(seat) and @is_movable(seat.bond)))
    }
  }

  for seat in seats { @place(seat) }
}

// Returns a bond's hydrogen to the middle, unless it's pinned.
pub fn Game.lift(edit self, bond: Int) {
  claim @differs_only_at(bond, old self)
  claim @marks.is_open(bond) == @is_movable(bond)

  if @is_movable(bond) { @marks.open(bond) }
}

// Fills a seat, or empties it if it's already filled.
pub fn Game.toggle(edit self, seat: Seat) {
  claim @differs_only_at(seat.bond, old self)
  claim if @is_movable(seat.bond) {
    if old @marks.has(seat) { @marks.is_open(seat.bond) } else { @marks.has(seat) }
  }

  if @marks.has(seat) { @lift(seat.bond) } else { @place(seat) }
}

// Takes a bond's hydrogen through its three places: this seat, the other end, and the middle.
pub fn Game.cycle(edit self, seat: Seat) {
  claim @differs_only_at(seat.bond, old self)
  claim if @is_movable(seat.bond) {
    @marks.has(seat) == old @marks.is_open(seat.bond)
      and @marks.has(seat.opposite()) == old @marks.has(seat)
  }

  if @marks.is_open(seat.bond) { @place(seat) } else { @toggle(seat.opposite()) }
}

// Fills an oxygen's open bonds, if it has two hydrogens already or needs all that are left.
pub fn Game.finish_oxygen(edit self, oxygen: Oxygen) {
  require @marks.lattice.has(oxygen)
  claim @puzzle == old @puzzle and @marks.includes(old @marks)

  // On a sheet with no mistakes, it places only right hydrogens.
  claim if old @is_right_so_far() { @is_right_so_far() }

  // It fills this oxygen's bonds and no others, and only when there's no choice.
  claim if old @marks.held(oxygen) == 2 or old @marks.lost(oxygen) == 2 {
    @marks.held(oxygen) == 2 and @marks.lost(oxygen) == 2
  } else {
    @marks == old @marks
  }

  claim every seat: Seat {
    if not @marks.lattice.seats(oxygen).any(own => own.bond == seat.bond) {
      @marks.has(seat) == old @marks.has(seat)
    }
  }

  spec before = @marks
  seats = @finishing_seats(oxygen)
  prove every seat in seats { @is_movable(seat.bond) and not seats.has(seat.opposite()) }
  @place_all(seats)
  prove every seat: Seat { @marks.has(seat) == (before.has(seat) or seats.has(seat)) }
  proof includes_by_seats(@marks, before)
  proof includes_by_seats(before, @marks)
  proof includes_by_seats(@puzzle.answer, @marks)
}

pub fn Game.finishing_seats(self, oxygen: Oxygen) -> List<Seat> {
  require @marks.lattice.has(oxygen)
  spec own = @marks.lattice.seats(oxygen)
  claim every seat: Seat {
    result.has(seat)
      == (@marks.is_open(seat.bond)
        and ((@marks.held(oxygen) == 2 and own.has(seat.opposite()))
          or (@marks.lost(oxygen) == 2 and own.has(seat))))
  }

  claim if @is_right_so_far() { result.all(seat => @puzzle.answer.has(seat)) }

  tally = Rule.oxygen(oxygen).tally(@puzzle.clues)
  proof forced_at_oxygen(@marks, oxygen, tally)
  if tally.is_broken_by(@marks) { [] } else { forced_seats(tally, @marks) }
}

// What an oxygen's tally comes to, in terms of the hydrogens that it holds and has lost.
proof fn forced_at_oxygen(marks: Sheet, oxygen: Oxygen, tally: Tally) {
  require marks.lattice.has(oxygen)
  require tally.seats == marks.lattice.seats(oxygen) and tally.wanted == 2
  claim tally.is_broken_by(marks) == (marks.held(oxygen) > 2 or marks.lost(oxygen) > 2)
  claim every seat in tally.seats {
    if marks.is_open(seat.bond) and not tally.is_broken_by(marks) {
      tally.forces(marks, seat) == (marks.lost(oxygen) == 2)
        and tally.forces(marks, seat.opposite()) == (marks.held(oxygen) == 2)
    }
  }
}

pub fn Game.start_over(edit self) {
  claim @puzzle == old @puzzle and @is_untouched()

  @marks = @puzzle.clues.pinned
}

// Whether this is a rule that the puzzle states, and that can no longer be met.
pub spec fn Game.misses(self, rule: Rule) -> Bool {
  patches = @puzzle.clues.patches
  match rule {
    :oxygen(oxygen) =>
      @marks.lattice.has(oxygen) and (@marks.held(oxygen) > 2 or @marks.lost(oxygen) > 2)
    :lean(patch, axis) => 0 <= patch < patches.size and patches[patch].is_out_of_reach(@marks, axis)
    :boundary(_) => false
  }
}

// Whether the oxygen or the patch that a rule is about is red.
pub spec fn Game.is_red_at(self, rule: Rule) -> Bool {
  match rule {
    :lean(patch, _) => @misses(:lean(patch, :across)) or @misses(:lean(patch, :upright))
    else => @misses(rule)
  }
}

pub spec fn Game.is_red_anywhere(self) -> Bool {
  any rule: Rule { @misses(rule) }
}

pub fn Game.breaks(self, rule: Rule) -> Bool {
  claim if rule is not :boundary(_) { result == @misses(rule) }

  rule.tally(@puzzle.clues).is_broken_by(@marks)
}

pub fn Game.has_red(self) -> Bool {
  claim result == @is_red_anywhere()

  not @broken_rules().is_empty()
}

// The rules that the marks break for anyone to see. This gives away nothing about the answer.
pub fn Game.broken_rules(self) -> List<Rule> {
  // A player who has made no mistake is never warned.
  claim if @is_right_so_far() { result.is_empty() }

  // Nor is one left with a full sheet that won't freeze, and no word of why.
  claim if @marks.is_full() and result.is_empty() { @marks == @puzzle.answer }

  claim every oxygen: Oxygen {
    if @marks.lattice.has(oxygen) {
      result.has(:oxygen(oxygen)) == (@marks.held(oxygen) > 2 or @marks.lost(oxygen) > 2)
    }
  }

  claim every index, patch in @puzzle.clues.patches {
    every axis: Axis {
      result.has(:lean(index, axis)) == patch.is_out_of_reach(@marks, axis)
    }
  }

  broken =
    stated_rules(@puzzle.clues).filter(rule => rule.tally(@puzzle.clues).is_broken_by(@marks))
  prove every oxygen: Oxygen {
    if @marks.lattice.has(oxygen) {
      broken.has(:oxygen(oxygen)) == (@marks.held(oxygen) > 2 or @marks.lost(oxygen) > 2)
    }
  }

  prove every index, patch in @puzzle.clues.patches {
    every axis: Axis {
      broken.has(:lean(index, axis)) == patch.is_out_of_reach(@marks, axis)
    }
  }

  prove if @marks.is_full() and broken.is_empty() { @puzzle.clues.are_met_by(@marks) } by {
    prove @marks.is_ice()
    prove every patch in @puzzle.clues.patches {
      not patch.is_out_of_reach(@marks, :across) and not patch.is_out_of_reach(@marks, :upright)
    }

    prove every patch in @puzzle.clues.patches { patch.is_met_by(@marks) }
  }

  broken
}
