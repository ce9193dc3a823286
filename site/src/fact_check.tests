// Checks that what a hint says is true of the sheet. It counts on the sheet itself, and uses none
// of the tallies that the hints are worked out from.
import random
import ./advice { Advice, advise }
import ./clues { Clues, Patch }
import ./game { Game }
import ./generator { generate }
import ./hint { Hint, run_oxygens }
import ./hint_places { Spot, hint_places, read_places }
import ./hint_wording { Explanation }
import ./lattice { Axis, End, Oxygen, Seat, Side }
import ./letters { letter_as_read }
import ./level { Level, SheetName }
import ./rule { Rule }
import ./sheet { Sheet }
import ./step { Link, Step }
import ./trial { Trial }

// The things that a hint can say, so that a test can tell that it has met them all.
pub type Remark =
  | mistakes
  | oxygen_is_full
  | oxygen_is_short
  | lean_at_least
  | lean_at_most
  | lean_with_spare
  | lean_with_spare_and_more_rings
  | rest_go_outside
  | rest_go_inside
  | chain_breaks_oxygen
  | chain_breaks_lean

// Carries out hints until there are none, and returns what they said.
pub fn follow_checked_hints(edit game: Game) -> List<Remark> {
  var remarks = List<Remark>()
  while advise(game) is some(advice) {
    remarks.push(check(advice, game))
    check_while_followed(advice, game)
    advice.carry_out(edit game)
  }

  remarks
}

// A hint stays on show while its rings are clicked, so it has to be true after each click too.
fn check_while_followed(advice: Advice, start: Game) {
  rings = match advice.hint_in(start) {
    :mistakes(seats) => seats
    :steps(steps) => steps.map(step => step.seat)
  }

  for order in [rings, rings.reversed()] {
    var game = start
    for seat in order[..order.size - 1] {
      game.toggle(seat)
      expect advice.still_applies(game)
      _ = check(advice, game)
    }
  }
}

fn check(advice: Advice, game: Game) -> Remark {
  (words, clues, marks) = (advice.explanation(game), game.puzzle.clues, game.marks)
  check_places(advice.hint_in(game), clues)
  steps = match advice.hint_in(game) {
    :mistakes(ringed) => return check_mistakes(words, ringed, game)
    :steps(all) => all
  }

  seats = steps.map(step => step.seat).filter(seat => not marks.has(seat))
  match steps[0].reason {
    :rule(:oxygen(_)) => check_run(words, steps, marks)
    :rule(:lean(patch, axis)) => check_lean(words, seats, steps.size, patch, axis, clues, marks)
    :rule(:boundary(inside)) => check_boundary(words, seats, inside, marks)
    :chain(links, broken) => {
      expect seats.size == 1
      check_redone(seats[0], links, game)
      check_chain(words, seats[0], links, broken, clues, marks)
    }
  }
}

// Each sentence has to give the places of the marks that it names, and there can't be any others.
fn check_places(hint: Hint, clues: Clues) {
  var marks = Map<Text, List<Spot>>()
  var rings = List<Seat>()
  match hint {
    :mistakes(seats) => rings = seats
    :steps(steps) => {
      rings = steps.map(step => step.seat)
      marks = reason_marks(steps, clues)
    }
  }

  marks[if rings.size == 1 { "The ring is" } else { "The {rings.size} rings are" }] =
    rings.map(seat => place_of(seat, clues))
  said = read_places(hint_places(hint, clues).join(" "))
  expect said.size == marks.size
  for subject, marked in marks {
    expect said[subject].size == marked.size and marked.all(place => said[subject].has(place))
  }
}

fn reason_marks(steps: [Step], clues: Clues) -> Map<Text, List<Spot>> {
  var marks = Map<Text, List<Spot>>(), dashed = List<Oxygen>()
  match steps[0].reason {
    :rule(:oxygen(_)) => for index, oxygen in run_oxygens(steps) {
      marks["Oxygen {index + 1} is"] = [Spot { oxygen }]
    }
    :rule(:lean(patch, _)) => dashed = clues.patches[patch].oxygens
    :rule(:boundary(inside)) => dashed = inside
    :chain(links, broken) => {
      marks["The question mark is"] = [place_of(steps[0].seat.opposite(), clues)]
      for index, link in links {
        marks["Hydrogen {index + 1} is"] = [place_of(link.seat, clues)]
      }

      if broken is :oxygen(oxygen) { marks["The crossed oxygen is"] = [Spot { oxygen }] }
      if broken is :lean(patch, _) { dashed = clues.patches[patch].oxygens }
    }
  }

  if not dashed.is_empty() {
    marks["The oxygens in the dashed line are"] = dashed.map(oxygen => Spot { oxygen })
  }

  marks
}

fn place_of(seat: Seat, clues: Clues) -> Spot {
  oxygen = clues.lattice().owner(seat)
  Spot { oxygen, side: Side.all.first_where(side => clues.lattice().seat(oxygen, side) == seat) }
}

fn check_mistakes(words: Explanation, ringed: [Seat], game: Game) -> Remark {
  var wrong = 0
  for bond, end in game.marks.ends {
    if end is not none and end != game.puzzle.answer.ends[bond] { wrong += 1 }
  }

  expect ringed.size == wrong and ringed.all(seat => game.marks.has(seat))
  expect words.text.starts_with(
    if wrong == 1 { "The ringed hydrogen is" } else { "The {wrong} ringed" }
  )
  :mistakes
}

pub fn lost(marks: Sheet, oxygen: Oxygen) -> Int {
  marks.lattice.seats(oxygen).count(seat => marks.has(seat.opposite()))
}

fn check_run(words: Explanation, steps: [Step], start: Sheet) -> Remark {
  var marks = start, run = List<Oxygen>(), last_bonds = List<Int>()
  for step in steps {
    :rule(:oxygen(oxygen)) = step.reason else panic("a run has only oxygens")
    if run.last() != oxygen {
      // Each has no choice by its turn, and shares a bond that the one before it settled.
      expect marks.held(oxygen) == 2 or lost(marks, oxygen) == 2
      expect run.is_empty() or marks.lattice.seats(oxygen).any(seat => last_bonds.has(seat.bond))
      run.push(oxygen)
      last_bonds.clear()
    }

    marks.put(step.seat)
    last_bonds.push(step.seat.bond)
  }

  expect run.size <= 4 and run.all(oxygen => marks.held(oxygen) == 2 and lost(marks, oxygen) == 2)
  expect words.title == if run.size > 1 { "Follow a forced chain" } else { "Count to two" }
  expect words.text.contains("leaves oxygen 2 no choice") == (run.size > 1)
  expect words.text.ends_with("as far as oxygen {run.size}.") == (run.size > 2)

  // An oxygen that's been finished by hand both holds two and has lost two, so its rings say which
  // is the reason.
  is_full = not start.lattice.seats(run[0]).has(steps[0].seat)
  expect (if is_full { start.held(run[0]) } else { lost(start, run[0]) }) == 2
  expect words.text.starts_with(
    if is_full { "Oxygen 1 already holds two" } else { "Oxygen 1 has lost two" }
  )
  if is_full { :oxygen_is_full } else { :oxygen_is_short }
}

// The least and the most that some oxygens can lean. Sliding any hydrogen to its second end takes
// it off an oxygen's right or bottom, and onto another's left or top.
fn reach(oxygens: [Oxygen], axis: Axis, marks: Sheet) -> (Int, Int) {
  leans = [End.second, End.first].map(end => {
    var filled = marks
    for bond in marks.open_bonds() { filled.put(Seat { bond, end }) }
    filled.total_lean(oxygens).along(axis)
  })

  (leans[0], leans[1])
}

fn spoken(steps: Int, axis: Axis) -> Text {
  match (axis, steps) {
    (_, 0) => "0"
    (:across, _) => if steps < 0 { "{-steps} left" } else { "{steps} right" }
    (:upright, _) => if steps < 0 { "{-steps} up" } else { "{steps} down" }
  }
}

fn check_lean(
  words: Explanation,
  seats: [Seat],
  rings: Int,
  index: Int,
  axis: Axis,
  clues: Clues,
  marks: Sheet,
) -> Remark {
  (patch, lattice) = (clues.patches[index], marks.lattice)
  (least, most) = reach(patch.oxygens, axis, marks)
  wanted = patch.lean.along(axis)
  expect words.text
    == "Counting only {if axis == :across { "left and right" } else { "up and down" }}, patch "
      + "{letter_as_read(clues, index)} has to total {spoken(wanted, axis)}. What's placed allows "
      + "between {spoken(least, axis)} and {spoken(most, axis)}."

  // A bond inside the patch is listed twice.
  open = patch.oxygens
    .flat_map(oxygen => lattice.seats(oxygen))
    .map(seat => seat.bond)
    .filter(bond => marks.is_open(bond) and lattice.axis(bond) == axis)
  spare = min(wanted - least, most - wanted)
  expect words.ending.starts_with(["There's nothing to spare", "There's one step to spare"][spare])
  expect seats.map(seat => seat.bond).sorted()
    == Set.of(open).keys().filter(bond => open.count(it => it == bond) > spare).sorted()
  if spare > 0 {
    for seat in seats { check_swing(words.ending, seat, rings, patch, axis, marks) }
    if rings == 1 { :lean_with_spare } else { :lean_with_spare_and_more_rings }
  } else if wanted == least {
    :lean_at_least
  } else {
    :lean_at_most
  }
}

// The range that's given has to be right for each ringed hydrogen that's still waiting.
fn check_swing(ending: Str, seat: Seat, rings: Int, patch: Patch, axis: Axis, marks: Sheet) {
  var swung = marks
  swung.put(seat.opposite())
  (least, most) = reach(patch.oxygens, axis, swung)
  wanted = patch.lean.along(axis)
  expect least < most and not (least <= wanted <= most)
  expect ending.contains("still waiting") == (rings > 1)
  expect ending.ends_with(
    "at its other end, the patch could total only between {spoken(least, axis)} and "
      + "{spoken(most, axis)}. That misses {spoken(wanted, axis)}, so "
      + (if rings == 1 { "it sits in the ring." } else { "each sits in its ring." })
  )
}

fn check_boundary(words: Explanation, seats: [Seat], inside: [Oxygen], marks: Sheet) -> Remark {
  var crossing = List<Seat>()
  for oxygen in inside {
    for side in Side.all.filter(it => not inside.has(oxygen.neighbor(it))) {
      crossing.push(marks.lattice.seat(oxygen, side))
    }
  }

  (between, half) = ((4 * inside.size - crossing.size) / 2, crossing.size / 2)
  expect words.text
    == "The {inside.size} oxygens in the dashed line need {2 * inside.size} hydrogens, and the "
      + "bonds between them hold {between}. So of the {crossing.size} bonds that cross the line, "
      + "{half} have their hydrogen inside and {half} outside."

  open = crossing.filter(seat => marks.is_open(seat.bond))
  expect seats.size == open.size
  if crossing.count(seat => marks.has(seat)) == half {
    expect words.ending == "There are already {half} inside, so the rest go outside."
    expect open.all(seat => seats.has(seat.opposite()))
    return :rest_go_outside
  }

  expect crossing.count(seat => marks.has(seat.opposite())) == half
  expect words.ending == "There are already {half} outside, so the rest go inside."
  expect open.all(seat => seats.has(seat))
  :rest_go_inside
}

pub fn is_missed(index: Int, axis: Axis, clues: Clues, marks: Sheet) -> Bool {
  (least, most) = reach(clues.patches[index].oxygens, axis, marks)
  not (least <= clues.patches[index].lean.along(axis) <= most)
}

// What has to be said of the total that a patch needs, and of the range that it has left.
pub fn figures(patch: Patch, axis: Axis, marks: Sheet) -> (Text, Text) {
  (least, most) = reach(patch.oxygens, axis, marks)
  way = if axis == :across { "left and right" } else { "up and down" }
  from = if least < most { "between {spoken(least, axis)} and " } else { "" }
  (
    "{way} it has to total {spoken(patch.lean.along(axis), axis)}",
    "could total only {from}{spoken(most, axis)}",
  )
}

fn check_chain(
  words: Explanation,
  seat: Seat,
  links: [Link],
  broken: Rule,
  clues: Clues,
  start: Sheet,
) -> Remark {
  var marks = start
  marks.put(seat.opposite())
  expect words.title == "Suppose, and see what breaks" and words.links.size == links.size
  for index, link in links {
    check_link(words.links[index], link, clues, marks)
    marks.put(link.seat)
  }

  if broken is :lean(patch, axis) {
    (needed, left) = figures(clues.patches[patch], axis, marks)
    expect words.ending.starts_with(
      "Then patch {letter_as_read(clues, patch)}, in the dashed line, would break: {needed}, and "
        + "{left}. So"
    )
    expect is_missed(patch, axis, clues, marks)
    return :chain_breaks_lean
  }

  :oxygen(oxygen) = broken else panic("a chain ends at a stated rule")
  expect words.ending.starts_with("Then the crossed oxygen couldn't have exactly two.")
  expect marks.held(oxygen) > 2 or lost(marks, oxygen) > 2
  :chain_breaks_oxygen
}

fn check_link(line: Str, link: Link, clues: Clues, marks: Sheet) {
  if link.rule is :lean(patch, axis) {
    var otherwise = marks
    otherwise.put(link.seat.opposite())
    (needed, left) = figures(clues.patches[patch], axis, otherwise)
    expect line
      == "Forced by patch {letter_as_read(clues, patch)}: {needed}. With this hydrogen at its other "
        + "end, it {left}."
    expect is_missed(patch, axis, clues, otherwise)
  } else if line == "Its oxygen has no other choice." {
    expect lost(marks, marks.lattice.owner(link.seat)) == 2
  } else {
    expect line == "The oxygen at the other end is full."
    expect marks.held(marks.lattice.owner(link.seat.opposite())) == 2
  }
}

// Clicking a suppose hint's hydrogens in pencil has to offer the same conclusion.
fn check_redone(seat: Seat, links: [Link], game: Game) {
  var trial = Trial.start(game) else panic("Suppose is off"), followed = game
  trial.toggle(seat.opposite())
  for link in links { trial.toggle(link.seat) }
  followed.place(seat)
  expect trial.concluded() == followed and trial.first_guess() is none
}

test "every kind of hint is met, and all that each one says is true" {
  var remarks = List<Remark>()
  for level in Level.all {
    for number in 1..=4 {
      var game = Game(generate(SheetName { level, number }))
      remarks.extend(follow_checked_hints(edit game))
    }
  }

  expect Remark.all.filter(remark => not remarks.has(remark)) == [:mistakes]
}

test "hints stay true, and finish the sheet, after moves of the player's own" (
  name: SheetName,
  seed: u32,
) {
  set_time_limit(120s)
  var game = Game(generate(name)), rng = random.new(seed)
  for bond in rng.sample(game.marks.open_bonds(), rng.below(game.marks.open_count() / 2)) {
    game.place(Seat { bond, end: if rng.chance(0.5) { :first } else { :second } })
  }

  _ = follow_checked_hints(edit game)
  expect game.is_frozen()
}
