import ./clues { Clues, Patch }
import ./drawn { at, pinwheel, pinwheel_rim }
import ./lattice { End }
import ./sheet { Lean }
import ./solver { Skill, solve }

// The pinwheel's rim is pinned, and its top two molecules don't lean.
fn small_game() -> Game {
  pinned = pinwheel_rim()
  clues = Clues { pinned, patches: [Patch { oxygens: [at(1, 1), at(1, 2)], lean: Lean {} }] }
  steps = solve(clues, pinned, pinwheel(), Skill {}).steps
  Game(Puzzle.solved_by(clues, steps) else panic("the patch settles the loop"))
}

test "toggling fills a seat and empties it, and cycling visits both ends" {
  var game = small_game()
  seat = game.marks.lattice.seat(at(1, 1), :right)
  game.toggle(seat)
  expect game.marks.has(seat)
  game.toggle(seat)
  expect game.is_untouched()
  game.cycle(seat)
  expect game.marks.has(seat)
  game.cycle(seat)
  expect game.marks.has(seat.opposite())
  game.cycle(seat)
  expect game.is_untouched()
}

test "an oxygen is finished only when it has no choice" {
  var game = small_game()
  game.finish_oxygen(at(1, 1))
  expect game.is_untouched()
  game.place(game.marks.lattice.seat(at(1, 2), :left))
  for oxygen in [at(1, 2), at(2, 2)] { game.finish_oxygen(oxygen) }
  expect not game.is_frozen()
  game.finish_oxygen(at(1, 1))
  expect game.is_frozen()
}

test "ice that leans the wrong way doesn't freeze, and the patch is blamed" {
  var game = small_game()
  game.place(game.marks.lattice.seat(at(1, 1), :right))
  for oxygen in [at(1, 2), at(2, 2), at(2, 1)] { game.finish_oxygen(oxygen) }
  expect game.marks.is_ice() and not game.is_frozen()
  expect game.broken_rules() == [:lean(0, :across)]
}

test "a full sheet either freezes or shows a broken rule" {
  var game = small_game()
  for bond in game.marks.open_bonds() {
    game.place(Seat { bond, end: each(End.first, End.second) })
  }

  expect game.is_frozen() == game.broken_rules().is_empty()
}
