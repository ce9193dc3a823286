import ./clues { Patch }
import ./drawn { at, sheet_from }
import ./sheet { Lean }
import ./step { Step }

fn corner() -> Sheet {
  sheet_from("""
    + v   v
    > O . O >
      .   .
    . O . O .
      .   .
    """)
}

// The ring is on the bond between the two lower oxygens, at its right end.
fn explain_rule(rule: Rule, clues: Clues) -> Explanation {
  step = Step { seat: clues.lattice().seat(at(2, 2), :left), reason: :rule(rule) }
  explain(:steps([step]), clues, clues.pinned)
}

test "a run of oxygens says why the first has no choice, and how far it goes" {
  lattice = corner().lattice
  between = lattice.seat(at(1, 2), :left)
  expect explain_run(at(1, 1), between, 1, lattice).text
    == "Oxygen 1 already holds two hydrogens, so it turns the rest away."
  expect explain_run(at(1, 2), between, 3, lattice).text
    == "Oxygen 1 has lost two hydrogens to its neighbors, so it takes what's left. That leaves "
      + "oxygen 2 no choice, and so on as far as oxygen 3."
}

test "a boundary hint gives the counts" {
  words = explain_rule(:boundary([at(1, 1), at(1, 2)]), Clues { pinned: corner() })
  expect words.text
    == "The 2 oxygens in the dashed line need 4 hydrogens, and the bonds between them hold 1. So of "
      + "the 6 bonds that cross the line, 3 have their hydrogen inside and 3 outside."
  expect words.ending == "There are already 3 inside, so the rest go outside."
}

test "a lean hint gives the range that's still possible" {
  patch = Patch { oxygens: [at(2, 1), at(2, 2)], lean: Lean { right: -1, down: -1 } }
  words = explain_rule(:lean(0, :across), Clues { pinned: corner(), patches: [patch] })
  expect words.text
    == "Counting only left and right, patch A has to total 1 left. What's placed allows between "
      + "2 left and 2 right."
  expect words.ending
    == "There's one step to spare, but a bond inside a patch swings two molecules at once. With the "
      + "ringed hydrogen at its other end, the patch could total only between 0 and 2 right. That "
      + "misses 1 left, so it sits in the ring."
}

test "a lean hint has nothing to spare at either end of the range" {
  (down, total) = each((2, "2 down"), (-2, "2 up"))
  patch = Patch { oxygens: [at(2, 1), at(2, 2)], lean: Lean { down } }
  words = explain_rule(:lean(0, :upright), Clues { pinned: corner(), patches: [patch] })
  expect words.text
    == "Counting only up and down, patch A has to total {total}. What's placed allows between "
      + "2 up and 2 down."
  expect words.ending == "There's nothing to spare, so every open bond has to help."
}

test "a chain hint says why each hydrogen is forced" {
  clues = Clues { pinned: corner(), patches: [Patch { oxygens: [at(2, 2)], lean: Lean {} }] }
  [up, right, down, left] = clues.lattice().seats(at(2, 2)) else panic("an oxygen has four seats")
  links = [
    Link { seat: up, rule: :oxygen(at(2, 2)) },
    Link { seat: left.opposite(), rule: :oxygen(at(2, 2)) },
    Link { seat: down, rule: :lean(0, :upright) },
  ]
  words = explain_chain(right, links, :lean(0, :across), clues, clues.pinned)
  expect words.title == "Suppose, and see what breaks"
  expect words.links == [
    "Its oxygen has no other choice.",
    "The oxygen at the other end is full.",
    "Forced by patch A: up and down it has to total 0. With this hydrogen at its other end, it "
      + "could total only 1 up.",
  ]
  expect words.ending
    == "Then patch A, in the dashed line, would break: left and right it has to total 0, and could "
      + "total only 1 right. So it sits at the other end, in the ring."
}
