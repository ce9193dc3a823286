// Compares random trials with a plain model, which counts on the sheet and uses no tallies.
import random
import ./fact_check { figures, is_missed, lost }
import ./generator { generate }
import ./lattice { Axis, Oxygen, Seat }
import ./letters { letter_as_read }
import ./level { Level, SheetName }
import ./sheet { Sheet }
import ./trial { dead_end, penciled, seat_at }

test "the verdict names what was red before a later guess" {
  expect verdict(penciled(dead_end() + [seat_at(3, 3, :right)]))
    == "Hydrogen 3 is the first guess, but patch A was red before it. So if your ink is right, the "
      + "question mark is wrong."
}

fn red_oxygens(marks: Sheet) -> List<Oxygen> {
  marks.lattice.oxygens().filter(oxygen => marks.held(oxygen) > 2 or lost(marks, oxygen) > 2)
}

fn missed_axes(patch: Int, clues: Clues, marks: Sheet) -> List<Axis> {
  Axis.all.filter(axis => is_missed(patch, axis, clues, marks))
}

fn model_red(clues: Clues, marks: Sheet) -> List<Text> {
  var lines = red_oxygens(marks).map(oxygen => {
    verb = if lost(marks, oxygen) > 2 { "has lost" } else { "holds" }
    "The oxygen at row {oxygen.row + 1}, column {oxygen.column + 1} is red: it {verb} more than two "
      + "hydrogens."
  })

  for index, patch in clues.patches {
    for axis in missed_axes(index, clues, marks) {
      (needed, left) = figures(patch, axis, marks)
      lines.push("Patch {letter_as_read(clues, index)} is red: {needed}, and {left}.")
    }
  }

  lines
}

// Every reason that the card could rightly give for a hydrogen. There's none for a guess.
fn model_reasons(seat: Seat, clues: Clues, marks: Sheet) -> List<Text> {
  var otherwise = marks, reasons = List<Text>()
  otherwise.put(seat.opposite())
  for oxygen in red_oxygens(otherwise).filter(it => not red_oxygens(marks).has(it)) {
    why = if otherwise.held(oxygen) > 2 { "is full" } else { "has no other choice" }
    place = "row {oxygen.row + 1}, column {oxygen.column + 1}"
    reasons.push("Forced by the oxygen at {place}, which {why}.")
  }

  if not reasons.is_empty() { return reasons }
  for index, patch in clues.patches {
    if not missed_axes(index, clues, marks).is_empty() { continue }
    for axis in missed_axes(index, clues, otherwise) {
      (needed, left) = figures(patch, axis, otherwise)
      reasons.push(
        "Forced by patch {letter_as_read(clues, index)}: {needed}. With this hydrogen at its other "
          + "end, it {left}."
      )
    }
  }

  reasons
}

// Takes the pencil in order, and checks all that's said and offered.
fn check_trial(trial: Trial) {
  clues = trial.ink.puzzle.clues
  var marks = trial.ink.marks, guesses = List<Int>(), is_settled = false
  lines = pencil_lines(trial)
  expect lines.size == trial.pencil.size
  for number, seat in trial.pencil {
    reasons = model_reasons(seat, clues, marks)
    if number == 0 {
      expect lines[number].starts_with("Suppose")
    } else if reasons.is_empty() {
      expect lines[number].starts_with("A guess")
      guesses.push(number)
    } else {
      expect reasons.has(lines[number])
    }

    marks.put(seat)
    if guesses.is_empty() and not model_red(clues, marks).is_empty() { is_settled = true }
  }

  red = model_red(clues, marks)
  expect red_lines(trial.shown()) == red and (trial.kept() is not none) == red.is_empty()
  expect (trial.concluded() is not none) == is_settled
  expect verdict(trial).ends_with("the question mark is wrong.") == is_settled
  if not is_settled and not red.is_empty() {
    expect verdict(trial)
      == "Hydrogen {guesses[0]} is the first guess, and the red may be its fault."
  }
}

test "all that's said and offered in random trials agrees with the model" {
  set_time_limit(120s)
  var rng = random.new(1), said = ""
  for round in 0..60 {
    var game = Game(generate(SheetName { level: Level.all[round % 4], number: 1 + round }))
    for bond in rng.sample(game.marks.open_bonds(), rng.below(10)) {
      game.place(game.puzzle.answer.seat_on(bond) else panic("an answer is full"))
    }

    var trial = Trial.start(game) else panic("the ink is right")
    for _ in 0..14 {
      marks = trial.shown().marks
      open = marks.open_bonds()
        .flat_map(bond => [Seat { bond, end: :first }, Seat { bond, end: :second }])

      // Most are forced, since random ones would nearly all be guesses.
      forced = open.filter(seat => not model_reasons(seat, game.puzzle.clues, marks).is_empty())
      is_free = trial.pencil.is_empty() or forced.is_empty() or rng.chance(0.1)
      trial.place_all(rng.sample(if is_free { open } else { forced }, 1))
      check_trial(trial)
      said.add(verdict(trial))
    }

    said.add((pencil_lines(trial) + red_lines(trial.shown())).join(" "))
  }

  for words in [
    "is full", "no other choice", "by patch", "A guess", "holds more", "has lost", "Patch",
    "Nothing is red", "Nothing was guessed", "its fault", "was red before",
  ] {
    expect said.contains(words)
  }
}
