// Puts a hint into words.
import ./clues { Clues }
import ./hint { Hint, run_oxygens }
import ./lattice { Axis, Lattice, Oxygen, Seat }
import ./lean_wording {
  between, forced_by_patch, lean_along, lean_range, range_left, shortfall, way,
}
import ./letters { patch_letter }
import ./rule { Rule }
import ./sheet { Sheet }
import ./step { Link }

// `links` has a line for each numbered hydrogen, and `ending` comes after them.
pub data Explanation { title: Text, text: Text, links: List<Text> = [], ending: Text = "" }

pub fn explain(hint: Hint, clues: Clues, marks: Sheet) -> Explanation {
  match hint {
    :mistakes(seats) => explain_mistakes(seats.size)
    :steps(steps) => match steps[0].reason {
      :rule(:oxygen(first)) =>
        explain_run(first, steps[0].seat, run_oxygens(steps).size, marks.lattice)
      :rule(:lean(patch, axis)) =>
        explain_lean(patch, axis, steps.map(step => step.seat), clues, marks)
      :rule(:boundary(inside)) => explain_boundary(inside, clues, marks)
      :chain(links, broken) => explain_chain(steps[0].seat.opposite(), links, broken, clues, marks)
    }
  }
}

fn explain_mistakes(count: Int) -> Explanation {
  text = if count == 1 {
    "The ringed hydrogen is at the wrong end of its bond."
  } else {
    "The {count} ringed hydrogens are at the wrong ends of their bonds."
  }

  Explanation { title: "Something has slipped", text }
}

// This goes by a seat that the first oxygen forces, since once that oxygen has been finished by
// hand, it both holds two and has lost two.
fn explain_run(first: Oxygen, forced: Seat, length: Int, lattice: Lattice) -> Explanation {
  reason = if lattice.owner(forced) != first {
    "already holds two hydrogens, so it turns the rest away."
  } else {
    "has lost two hydrogens to its neighbors, so it takes what's left."
  }

  if length == 1 {
    return Explanation { title: "Count to two", text: "Oxygen 1 {reason}" }
  }

  onward = if length == 2 { "" } else { ", and so on as far as oxygen {length}" }
  Explanation {
    title: "Follow a forced chain",
    text: "Oxygen 1 {reason} That leaves oxygen 2 no choice{onward}.",
  }
}

const nothing_to_spare = "There's nothing to spare, so every open bond has to help."

fn explain_lean(patch: Int, axis: Axis, rings: [Seat], clues: Clues, marks: Sheet) -> Explanation {
  require 0 <= patch < clues.patches.size and marks.lattice == clues.lattice()
  require clues.patches[patch].oxygens.all(oxygen => marks.lattice.has(oxygen))
  spec clue = clues.patches[patch]
  spec room_below = clue.lean.along(axis) - marks.least_lean(clue.oxygens, axis)
  spec room_above = marks.most_lean(clue.oxygens, axis) - clue.lean.along(axis)
  claim (result.ending == nothing_to_spare) == (room_below == 0 or room_above == 0)

  wanted = clues.patches[patch].lean.along(axis)
  (least, most) = lean_range(patch, axis, clues, marks)
  ending = if wanted == least or wanted == most {
    nothing_to_spare
  } else {
    "There's one step to spare, but a bond inside a patch swings two molecules at once. "
      + explain_swing(patch, axis, rings, clues, marks)
  }

  Explanation {
    title: "Add up the lean",
    text: "Counting only {way(axis)}, patch {patch_letter(clues, patch)} has to total "
      + "{lean_along(wanted, axis)}. What's placed allows {between(least, most, axis)}.",
    ending,
  }
}

// Each waiting hydrogen would swing the patch by as much, so one stands for them all. One that's
// been placed by hand keeps its ring, but would give another range.
fn explain_swing(patch: Int, axis: Axis, rings: [Seat], clues: Clues, marks: Sheet) -> Text {
  waiting = rings.first_where(seat => marks.is_open(seat.bond)) else panic("the hint is finished")
  var swung = marks
  swung.put(waiting.opposite())
  (supposing, conclusion) = if rings.size == 1 {
    ("With the ringed hydrogen at its other end", "it sits in the ring")
  } else {
    ("If a ringed hydrogen that's still waiting sat at its other end", "each sits in its ring")
  }

  "{supposing}, the patch {range_left(patch, axis, clues, swung)}. That misses "
    + "{lean_along(clues.patches[patch].lean.along(axis), axis)}, so {conclusion}."
}

fn explain_boundary(inside: [Oxygen], clues: Clues, marks: Sheet) -> Explanation {
  tally = Rule.boundary(inside).tally(clues)
  (crossing, half, needed) = (tally.seats.size, tally.wanted, 2 * inside.size)
  (full, rest) = if tally.taken(marks) == half {
    ("inside", "outside")
  } else {
    ("outside", "inside")
  }

  Explanation {
    title: "Count across the boundary",
    text: "The {inside.size} oxygens in the dashed line need {needed} hydrogens, and the bonds "
      + "between them hold {needed - half}. So of the {crossing} bonds that cross the line, {half} "
      + "have their hydrogen inside and {crossing - half} outside.",
    ending: "There are already {half} {full}, so the rest go {rest}.",
  }
}

fn explain_chain(
  supposed: Seat,
  links: [Link],
  broken: Rule,
  clues: Clues,
  start: Sheet,
) -> Explanation {
  var marks = start, lines = List<Text>()
  marks.put(supposed)
  for link in links {
    lines.push(explain_link(link, clues, marks))
    marks.put(link.seat)
  }

  trouble = match broken {
    :lean(patch, axis) => "patch {patch_letter(clues, patch)}, in the dashed line, would break: "
      + shortfall(patch, axis, clues, marks)
    else => "the crossed oxygen couldn't have exactly two"
  }

  Explanation {
    title: "Suppose, and see what breaks",
    text: "Suppose that a hydrogen sat at the question mark. That would force each numbered one:",
    links: lines,
    ending: "Then {trouble}. So it sits at the other end, in the ring.",
  }
}

// `marks` has the hydrogens that come before this one.
fn explain_link(link: Link, clues: Clues, marks: Sheet) -> Text {
  match link.rule {
    :lean(patch, axis) => forced_by_patch(link.seat, patch, axis, clues, marks)
    :oxygen(oxygen) if clues.lattice().owner(link.seat) == oxygen =>
      "Its oxygen has no other choice."
    else => "The oxygen at the other end is full."
  }
}
