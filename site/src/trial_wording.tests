// Compares random trials with a plain model, which counts on the sheet and uses no tallies.
import random
import ./fact_check { figures, is_missed, lost }
import ./frost_one { dead_end, penciled }
import ./generator { generate }
import ./lattice { Axis, Oxygen, Seat }
import ./letters { letter_as_read }
import ./level { Level, SheetName }
import ./sheet { Sheet }

test "the verdict names what was red before a later guess" {
  expect verdict(penciled(dead_end + [(3, 3, :right)]))
    == "Hydrogen 3 is the first guess, but patch A was red before it. So if your ink is right, the "
      + "question mark is wrong."
}

fn red_oxygens(marks: Sheet) -> List<Oxygen> {
  marks.lattice.oxygens().filter(oxygen => marks.held(oxygen) > 2 or lost(marks, oxygen) > 2)
}

fn missed_axes(patch: Int, clues: Clues, marks: Sheet) -> List<Axis> {
  Axis.all.filter(axis => is_missed(patch, axis, clues, marks))
}

fn model_red(clues: Clues, marks: Sheet) -> List<Text> {
  var lines = red_oxygens(marks).map(oxygen => {
    verb = if lost(marks, oxygen) > 2 { "has lost" } else { "holds" }
    "The oxygen at row {oxygen.row + 1}, column {oxygen.column + 1} is red: it {verb} more than two "
      + "hydrogens."
  })

  for index, patch in clues.patches {
    for axis in missed_axes(index, clues, marks) {
      (needed, left) = figures(patch, axis, marks)
      lines.push("Patch {letter_as_read(clues, index)} is red: {needed}, and {left}.")
    }
  }

  lines
}

// Every reason that the card could rightly give for a hydrogen. There's none for a guess.
fn model_reasons(seat: Seat, clues: Clues, marks: Sheet) -> List<Text> {
  var otherwise = marks, reasons = List<Text>()
  otherwise.put(seat.opposite())
  for oxygen in red_oxygens(otherwise).filter(it => not red_oxygens(marks).has(it)) {
    why = if otherwise.held(oxygen) > 2 { "is full" } else { "has no other choice" }
    place = "row {oxygen.row + 1}, column {oxygen.column + 1}"
    reasons.push("Forced by the oxygen at {place}, which {why}.")
  }

  if not reasons.is_empty() { return reasons }
  for index, patch in clues.patches {
    if not missed_axes(index, clues, marks).is_empty() { continue }
    for axis in missed_axes(index, clues, otherwise) {
      (needed, left) = figures(patch, axis, otherwise)
      reasons.push(
        "Forced by patch {letter_as_read(clues, index)}: {needed}. With this hydrogen at its other "
          + "end, it {left}."
      )
    }
  }

  reasons
}

// What the card says of a hydrogen that was turned after these marks, or none if nothing is red.
// It gives what was red, and no cause.
fn model_settled(clues: Clues, marks: Sheet) -> Text? {
  start = "Settled, if the ink and the pencil before it are right. With it at its other end,"
  if red_oxygens(marks).first() is some(oxygen) {
    return "{start} the oxygen at row {oxygen.row + 1}, column {oxygen.column + 1} turned red."
  }

  for index, patch in clues.patches {
    axis = missed_axes(index, clues, marks).first() else continue
    (needed, left) = figures(patch, axis, marks)
    return "{start} patch {letter_as_read(clues, index)} turned red: {needed}, and {left}."
  }

  none
}

// A guess that led to red, and what the card is to say once it's turned.
data BadGuess { number: Int, line: Text }

// Takes the pencil in order, and checks all that's said and offered, given the guesses that have
// been turned. It returns the one that would be turned next.
fn check_trial(trial: Trial, turned: [BadGuess]) -> BadGuess? {
  clues = trial.ink.puzzle.clues
  var marks = trial.ink.marks, guesses = List<Int>(), is_concluded = false
  var bad: BadGuess? = none
  lines = pencil_lines(trial)
  expect lines.size == trial.pencil.size
  for number, seat in trial.seats() {
    reasons = model_reasons(seat, clues, marks)
    if number == 0 {
      expect lines[number].starts_with("Suppose")
    } else if not reasons.is_empty() {
      expect reasons.has(lines[number])
    } else if turned.first_where(it => it.number == number) is some(settled) {
      expect lines[number] == settled.line
    } else {
      expect lines[number].starts_with("A guess")
      guesses.push(number)
    }

    marks.put(seat)
    if is_concluded or bad is not none { continue }
    line = model_settled(clues, marks) else continue
    is_concluded = guesses.is_empty()
    bad = guesses.last().map(last => BadGuess { number: last, line })
  }

  red = model_red(clues, marks)
  expect red_lines(trial.shown()) == red and (trial.kept() is not none) == red.is_empty()
  expect (trial.concluded() is not none) == is_concluded and trial.refuted_guess() == bad?.number
  expect verdict(trial).ends_with("the question mark is wrong.") == is_concluded
  if is_concluded and guesses.is_empty() {
    start = if turned.is_empty() { "Nothing was guessed." } else { "Every guess is settled." }
    expect verdict(trial) == "{start} So if your ink is right, the question mark is wrong."
  }

  if bad?.number is some(number) {
    later =
      " The one to turn round is hydrogen {number}, the last guess made while nothing was red."
    expect verdict(trial)
      == "Hydrogen {guesses[0]} is the first guess, and the red may be its fault."
        + (if number == guesses[0] { "" } else { later })
  }

  bad
}

// Most are forced, since random ones would nearly all be guesses.
fn pencil_at_random(edit trial: Trial, edit rng: random.Rng, guessing: F64) {
  (clues, marks) = (trial.ink.puzzle.clues, trial.shown().marks)
  open =
    marks.open_bonds().flat_map(bond => [Seat { bond, end: :first }, Seat { bond, end: :second }])
  forced = open.filter(seat => not model_reasons(seat, clues, marks).is_empty())
  is_free = trial.pencil.is_empty() or forced.is_empty() or rng.chance(guessing)
  trial.place_all(rng.sample(if is_free { open } else { forced }, 1))
}

test "all that's said and offered in random trials agrees with the model" {
  set_time_limit(120s)
  var rng = random.new(1), said = ""
  for round in 0..60 {
    var game = Game(generate(SheetName { level: Level.all[round % 4], number: 1 + round }))
    for bond in rng.sample(game.marks.open_bonds(), rng.below(10)) {
      game.place(game.puzzle.answer.seat_on(bond) else panic("an answer is full"))
    }

    var trial = Trial.start(game) else panic("the ink is right")
    for _ in 0..14 {
      pencil_at_random(edit trial, edit rng, 0.1)
      _ = check_trial(trial, [])
      said.add(verdict(trial))
    }

    said.add((pencil_lines(trial) + red_lines(trial.shown())).join(" "))
  }

  for words in [
    "is full", "no other choice", "by patch", "A guess", "holds more", "has lost", "Patch",
    "Nothing is red", "Nothing was guessed", "its fault", "was red before",
  ] {
    expect said.contains(words)
  }
}

test "random trials that turn their bad guesses agree with the model, and conclude rightly" {
  set_time_limit(120s)
  var rng = random.new(2), said = "", conclusions = 0
  for number in 1..=30 {
    game = Game(generate(SheetName { level: :frost, number }))
    var trial = Trial.start(game) else panic("the ink is right"), turned = List<BadGuess>()
    for _ in 0..30 {
      if rng.chance(0.05) and rng.sample(trial.seats(), 1) is [seat] {
        // Lifting or moving a hydrogen unsettles it, and all later ones.
        turned.retain(it => not trial.seats()[..=it.number].has(seat))
        trial.toggle(if rng.chance(0.5) { seat } else { seat.opposite() })
      } else {
        pencil_at_random(edit trial, edit rng, 0.3)
      }

      bad = check_trial(trial, turned)
      said.add(verdict(trial))
      if trial.concluded() is some(concluded) {
        expect game.puzzle.answer.includes(concluded.marks)
        if not turned.is_empty() { conclusions += 1 }
        break
      }

      if bad is some(guess) and rng.chance(0.5) {
        pencil = trial.seats()[..guess.number] + [trial.seats()[guess.number].opposite()]
        trial.turn_guess()
        expect trial.seats() == pencil and trial.ink == game
        turned = turned.filter(it => it.number < guess.number) + [guess]
        expect check_trial(trial, turned) is none
        said.add(pencil_lines(trial)[guess.number])
      }
    }
  }

  expect conclusions > 0
  for words in [
    "end, the oxygen",
    "end, patch",
    "Forced by",
    "The one to turn round",
    "Every guess",
  ] {
    expect said.contains(words)
  }
}
