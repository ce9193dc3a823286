// Chooses what to tell a player who's stuck.
import ./clues { Clues }
import ./game { Game }
import ./lattice { Oxygen, Seat }
import ./rule { Rule }
import ./rulebook { Rulebook }
import ./sheet { Sheet }
import ./solver { Skill, harder_steps, steps_by }
import ./step { Step }

// A longer run of oxygens would be hard to follow, and would do too much of the player's work.
const longest_run = 4

// A hint may go further than any level does, so that there's always one to give.
const hint_skill = Skill { largest_boundary: 12, longest_chain: 60 }

// Reasoning from a wrong hydrogen would mislead, so mistakes are pointed out first.
pub type Hint = mistakes(List<Seat>) | steps(List<Step>)

// A list of mistakes has all of the wrong hydrogens and no others. Steps are for a sheet with no
// mistakes, and put at least one waiting hydrogen where the answer has it.
pub spec fn Hint.is_true_of(self, game: Game) -> Bool {
  answer = game.puzzle.answer
  match self {
    :mistakes(seats) => not game.is_right_so_far() and every seat: Seat {
      seats.has(seat) == (game.marks.has(seat) and not answer.has(seat))
    }
    :steps(steps) => game.is_right_so_far()
      and not steps.is_empty()
      and steps.all(step => answer.has(step.seat) and game.marks.is_open(step.seat.bond))
  }
}

// Whether this seat is taken once the hint has been carried out on `marks`.
pub spec fn Hint.leaves_taken(self, seat: Seat, marks: Sheet) -> Bool {
  match self {
    :mistakes(seats) => marks.has(seat) and not seats.has(seat)
    :steps(steps) => marks.has(seat) or steps.any(step => step.seat == seat)
  }
}

// Returns none if there's nothing to say, as on a finished sheet.
pub fn hint_for(game: Game) -> Hint? {
  claim (result is some(:mistakes(_))) == not game.is_right_so_far()
  claim if result is some(hint) { hint.is_true_of(game) }

  if not game.puzzle.answer.includes(game.marks) { return Hint.mistakes(misplaced(game)) }
  steps = simplest_steps(game.puzzle.clues, game.marks, game.puzzle.answer)
  if steps.is_empty() or not all_follow(steps, game.puzzle.clues, game.marks) { return none }
  Hint.steps(steps)
}

// Does what a hint says.
pub fn Hint.apply(self, edit game: Game) {
  claim game.puzzle == old game.puzzle
  claim if self is :mistakes(seats) {
    every seat: Seat {
      game.marks.has(seat)
        == (old game.marks.has(seat)
          and not (game.is_movable(seat.bond) and seats.any(it => it.bond == seat.bond)))
    }
  }

  claim if self is :steps(steps) {
    every seat: Seat {
      if not steps.any(step => step.seat == seat.opposite()) {
        game.marks.has(seat)
          == (old game.marks.has(seat)
            or (game.is_movable(seat.bond) and steps.any(step => step.seat == seat)))
      }
    }
  }

  match self {
    :mistakes(seats) => for seat in seats { game.lift(seat.bond) }
    :steps(steps) => game.place_all(steps.map(step => step.seat))
  }
}

// The patch whose lean a hint rests on, if there is one.
pub fn Hint.patch(self) -> Int? {
  :steps([first, ..]) = self else return none
  match first.reason {
    :rule(:lean(patch, _)) | :chain(_, :lean(patch, _)) => patch
    else => none
  }
}

// The oxygens that a run of steps passes through, in order.
pub fn run_oxygens(steps: [Step]) -> List<Oxygen> {
  var oxygens = List<Oxygen>()
  for step in steps {
    if step.reason is :rule(:oxygen(oxygen)) and not oxygens.has(oxygen) { oxygens.push(oxygen) }
  }

  oxygens
}

fn misplaced(game: Game) -> List<Seat> {
  claim every seat: Seat {
    result.has(seat) == (game.marks.has(seat) and not game.puzzle.answer.has(seat))
  }

  var seats = List<Seat>()
  for bond in 0..game.marks.ends.size {
    seat = game.marks.seat_on(bond) else continue
    if not game.puzzle.answer.has(seat) { seats.push(seat) }
  }

  seats
}

fn all_follow(steps: [Step], clues: Clues, start: Sheet) -> Bool {
  claim if result { steps.all(step => start.is_open(step.seat.bond)) }
  claim if result {
    every answer: Sheet {
      if clues.are_met_by(answer) and answer.includes(start) {
        steps.all(step => answer.has(step.seat))
      }
    }
  }

  var marks = start
  for at, step in steps {
    invariant every answer: Sheet {
      if clues.are_met_by(answer) and answer.includes(start) {
        answer.includes(marks) and steps[..at].all(done => answer.has(done.seat))
      }
    }

    if not step.follows(clues, marks) { return false }
    marks.put(step.seat)
  }

  true
}

fn simplest_steps(clues: Clues, marks: Sheet, answer: Sheet) -> List<Step> {
  runs = marks.lattice.oxygens().map(oxygen => run_from(oxygen, clues, marks))
  if runs.max_by(run => run.size) is some(run) and not run.is_empty() { return run }
  book = Rulebook(clues)
  for entry in book.entries {
    steps = steps_by(entry.rule, entry.tally, marks)
    if not steps.is_empty() { return steps }
  }

  harder_steps(clues, book, marks, answer, hint_skill)
}

// Follows a forced chain from oxygen to oxygen, each settled by a bond from the one before.
fn run_from(start: Oxygen, clues: Clues, marks: Sheet) -> List<Step> {
  var run = List<Step>(), known = copy marks, reached: List<Oxygen> = [start]
  for _ in 0..longest_run {
    options = reached.map(oxygen => steps_at(oxygen, clues, known))
    steps = options.first_where(option => not option.is_empty()) else break
    for step in steps { known.put(step.seat) }
    reached = steps
      .flat_map(step => [step.seat, step.seat.opposite()])
      .map(seat => known.lattice.owner(seat))
      .filter(oxygen => known.lattice.has(oxygen))
    run.extend(steps)
  }

  run
}

fn steps_at(oxygen: Oxygen, clues: Clues, marks: Sheet) -> List<Step> {
  rule = Rule.oxygen(oxygen)
  steps_by(rule, rule.tally(clues), marks)
}
