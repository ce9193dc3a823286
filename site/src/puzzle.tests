import ./drawn { at, pinwheel, pinwheel_rim }
import ./lattice { Oxygen, Side }
import ./step { Link }

fn by_oxygen(oxygen: Oxygen, side: Side) -> Step {
  Step { seat: pinwheel_rim().lattice.seat(oxygen, side), reason: :rule(:oxygen(oxygen)) }
}

fn round_the_loop() -> List<Step> {
  [by_oxygen(at(1, 1), :down), by_oxygen(at(2, 1), :right), by_oxygen(at(2, 2), :up)]
}

test "clues become a puzzle when the steps lead all the way to an answer" {
  var pinned = pinwheel_rim()
  pinned.put(pinned.lattice.seat(at(1, 2), :left))
  steps = round_the_loop()
  expect Puzzle.solved_by(Clues { pinned }, steps)?.answer == pinwheel()
  expect Puzzle.solved_by(Clues { pinned }, steps[..2]) is none
  expect Puzzle.solved_by(Clues { pinned }, steps.reversed()) is none
}

test "a lucky guess doesn't make a puzzle of clues that have two answers" {
  steps = [by_oxygen(at(1, 2), :left)] + round_the_loop()
  expect Puzzle.solved_by(Clues { pinned: pinwheel_rim() }, steps) is none
}

test "a chain follows only if each link is forced and it ends at a broken rule" {
  var pinned = pinwheel_rim()
  lattice = pinned.lattice
  pinned.put(lattice.seat(at(2, 2), :up))
  clues = Clues { pinned }

  // If the top left oxygen gave up its lower hydrogen, it would need its right one, and that would
  // leave its neighbor short.
  seat = lattice.seat(at(1, 1), :down)
  link = Link { seat: lattice.seat(at(1, 1), :right), rule: :oxygen(at(1, 1)) }
  unforced = Link { ..link, rule: :oxygen(at(2, 1)) }
  expect Step { seat, reason: :chain([link], :oxygen(at(1, 2))) }.follows(clues, pinned)
  expect not Step { seat, reason: :chain([unforced], :oxygen(at(1, 2))) }.follows(clues, pinned)
  expect not Step { seat, reason: :chain([link], :oxygen(at(2, 1))) }.follows(clues, pinned)
}
