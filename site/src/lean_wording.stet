// Puts leans into words, along with a patch's figures, which hints and trials both give.
import ./clues { Clues }
import ./lattice { Axis, Seat }
import ./letters { patch_letter }
import ./rule { Rule }
import ./sheet { Lean, Sheet }

pub fn lean_along(steps: Int, axis: Axis) -> Text {
  if steps == 0 { return "0" }
  (ahead, behind) = if axis == :across { ("right", "left") } else { ("down", "up") }
  "{steps.abs()} {if steps > 0 { ahead } else { behind }}"
}

pub fn lean_in_words(lean: Lean) -> Text {
  parts =
    Axis.all.filter(axis => lean.along(axis) != 0).map(axis => lean_along(lean.along(axis), axis))
  if parts.is_empty() { "no lean" } else { parts.join(", ") }
}

// The least and the most that a patch could still total.
pub fn lean_range(patch: Int, axis: Axis, clues: Clues, marks: Sheet) -> (Int, Int) {
  require 0 <= patch < clues.patches.size and marks.lattice == clues.lattice()
  require clues.patches[patch].oxygens.all(oxygen => marks.lattice.has(oxygen))
  claim result.0 == marks.least_lean(clues.patches[patch].oxygens, axis)
  claim result.1 == marks.most_lean(clues.patches[patch].oxygens, axis)

  tally = Rule.lean(patch, axis).tally(clues)
  offset = clues.patches[patch].lean.along(axis) - tally.wanted
  (tally.taken(marks) + offset, tally.possible(marks) + offset)
}

fn need(patch: Int, axis: Axis, clues: Clues) -> Text {
  "{way(axis)} it has to total {lean_along(clues.patches[patch].lean.along(axis), axis)}"
}

pub fn range_left(patch: Int, axis: Axis, clues: Clues, marks: Sheet) -> Text {
  (least, most) = lean_range(patch, axis, clues, marks)
  range = if least == most { lean_along(least, axis) } else { between(least, most, axis) }
  "could total only {range}"
}

pub fn between(least: Int, most: Int, axis: Axis) -> Text {
  "between {lean_along(least, axis)} and {lean_along(most, axis)}"
}

pub fn way(axis: Axis) -> Str {
  if axis == :across { "left and right" } else { "up and down" }
}

// The total that a red patch needs, and the range that misses it.
pub fn shortfall(patch: Int, axis: Axis, clues: Clues, marks: Sheet) -> Text {
  "{need(patch, axis, clues)}, and {range_left(patch, axis, clues, marks)}"
}

pub fn forced_by_patch(seat: Seat, patch: Int, axis: Axis, clues: Clues, marks: Sheet) -> Text {
  var swung = marks
  swung.put(seat.opposite())
  "Forced by patch {patch_letter(clues, patch)}: {need(patch, axis, clues)}. With this hydrogen at "
    + "its other end, it {range_left(patch, axis, clues, swung)}."
}

expect lean_in_words(Lean { right: -2, down: 0 }) == "2 left"
expect lean_in_words(Lean { right: 1, down: -3 }) == "1 right, 3 up"
expect lean_in_words(Lean {}) == "no lean"
