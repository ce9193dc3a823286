import ./clues { Patch }
import ./drawn { at, pinwheel, pinwheel_rim, sheet_from }
import ./puzzle { Puzzle }
import ./sheet { Lean }

test "a loop that no clue settles is left open, however skilled the solver" {
  clues = Clues { pinned: pinwheel_rim() }
  skill = Skill { largest_boundary: 99, longest_chain: 99 }
  expect solve(clues, clues.pinned, pinwheel(), skill).steps.is_empty()
}

test "a patch's lean settles a loop, and the oxygens pass that on" {
  top = Patch { oxygens: [at(1, 1), at(1, 2)], lean: Lean {} }
  clues = Clues { pinned: pinwheel_rim(), patches: [top] }
  progress = solve(clues, clues.pinned, pinwheel(), Skill {})
  expect Puzzle.solved_by(clues, progress.steps)?.answer == pinwheel()
}

// Two loops can each turn either way, but the bond between them can't.
fn two_loops() -> (Sheet, Sheet) {
  marks = sheet_from("""
    + v   v   ^   ^
    < O . O . O . O <
      .   .   .   .
    > O . O > O . O >
      v   ^   v   ^
    < O < O < O < O <
      v   ^   v   ^
    < O < O < O < O <
      v   ^   v   ^
    """)
  answer = sheet_from("""
    + v   v   ^   ^
    < O > O > O > O <
      ^   v   ^   v
    > O < O > O < O >
      v   ^   v   ^
    < O < O < O < O <
      v   ^   v   ^
    < O < O < O < O <
      v   ^   v   ^
    """)
  (marks, answer)
}

test "counting across a boundary settles the bond between two loops" {
  (pinned, answer) = two_loops()
  clues = Clues { pinned }
  expect clues.are_met_by(answer)
  expect solve(clues, pinned, answer, Skill { largest_boundary: 3 }).steps.is_empty()
  [step] =
    solve(clues, pinned, answer, Skill { largest_boundary: 4 }).steps else panic("not one step")
  expect step.seat == pinned.lattice.seat(at(1, 3), :left) and step.follows(clues, pinned)
}

test "a chain settles the same bond, if it may be long enough" {
  (pinned, answer) = two_loops()
  clues = Clues { pinned }
  expect solve(clues, pinned, answer, Skill { longest_chain: 2 }).steps.is_empty()
  [step] = solve(clues, pinned, answer, Skill { longest_chain: 4 }).steps else panic("not one step")
  expect step.seat == pinned.lattice.seat(at(1, 3), :left) and step.follows(clues, pinned)
}
