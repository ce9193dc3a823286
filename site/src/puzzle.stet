// A set of clues that's known to have exactly one answer.
import ./clues { Clues }
import ./lattice { Seat }
import ./sheet { Sheet }
import ./step { Step }

pub type Puzzle { pub readonly clues: Clues, pub readonly answer: Sheet }
  claim @clues.are_met_by(@answer)
  claim every other: Sheet {
    if @clues.are_met_by(other) { other == @answer }
  }

// This is the only way to make a puzzle. It takes the steps that lead from the clues to a full
// sheet, and returns none if any of them doesn't follow.
pub fn Puzzle.solved_by(take clues: Clues, steps: [Step]) -> Puzzle? {
  claim if result is some(puzzle) { puzzle.clues == old clues }

  var marks = clues.pinned
  for step in steps {
    invariant every answer: Sheet {
      if clues.are_met_by(answer) { answer.includes(marks) }
    }

    if not step.follows(clues, marks) { return none }
    marks.put(step.seat)
  }

  if not clues.are_met_by(marks) { return none }
  Puzzle { clues, answer: marks }
}

// Reversing any bonds of the answer, in a loop or not, breaks the ice rule or changes a clue.
pub proof fn nothing_can_be_reversed(puzzle: Puzzle, changed: Sheet, reversed: Seat) {
  require puzzle.answer.has(reversed) and changed.has(reversed.opposite())
  claim not puzzle.clues.are_met_by(changed)
}
