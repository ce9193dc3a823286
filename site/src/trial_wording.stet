// Puts a trial into words.
import ./clues { Clues }
import ./game { Game }
import ./lean_wording { forced_by_patch, shortfall }
import ./letters { patch_letter }
import ./places { oxygen_place }
import ./rule { Rule }
import ./trial { Refutation, Trial }

const conclusion = "So if your ink is right, the question mark is wrong."

// A line for each pencil hydrogen, which says why it's there.
pub fn pencil_lines(trial: Trial) -> List<Text> {
  clues = trial.ink.puzzle.clues
  var lines = List<Text>()
  for index, ground in trial.grounds() {
    seat = trial.pencil[index].seat
    lines.push(match ground {
      :supposed => "Suppose that it sits at the question mark."
      :guess => "A guess: its other end would turn nothing red."
      :forced(:lean(patch, axis)) =>
        forced_by_patch(seat, patch, axis, clues, trial.after(index).marks)
      :forced(rule) if rule == :oxygen(clues.lattice().owner(seat)) =>
        "Forced by {subject(rule, clues)}, which has no other choice."
      :forced(rule) => "Forced by {subject(rule, clues)}, which is full."
      :settled(refutation) => settled_line(refutation, clues)
    })
  }

  lines
}

// This names no cause, since the red may have come from the ink or the earlier pencil alone.
fn settled_line(refutation: Refutation, clues: Clues) -> Text {
  reason = "Settled, if the ink and the pencil before it are right. With it at its other end, "
    + "{subject(refutation.rule, clues)} turned red"
  :lean(patch, axis) = refutation.rule else return "{reason}."
  "{reason}: {shortfall(patch, axis, clues, refutation.marks)}."
}

// A line for each thing that's red.
pub fn red_lines(game: Game) -> List<Text> {
  (clues, marks) = (game.puzzle.clues, game.marks)
  game.broken_rules().map(rule => match rule {
    :lean(patch, axis) =>
      "Patch {patch_letter(clues, patch)} is red: {shortfall(patch, axis, clues, marks)}."
    :oxygen(oxygen) => "The oxygen at {oxygen_place(oxygen)} is red: it "
      + "{if marks.held(oxygen) > 2 { "holds" } else { "has lost" }} more than two hydrogens."
    :boundary(_) => panic("a boundary is never red")
  })
}

// What the red shows, if anything.
pub fn verdict(trial: Trial) -> Text {
  spec is_red_with_no_guess = not trial.pencil.is_empty()
    and trial.shown().is_red_anywhere()
    and every index in 0..trial.pencil.size { not trial.is_guess(index) }
  claim result.starts_with("Nothing was guessed")
    == (is_red_with_no_guess and not trial.has_settled())
  claim result.starts_with("Every guess is settled")
    == (is_red_with_no_guess and trial.has_settled())

  if trial.pencil.is_empty() {
    return "Pencil a hydrogen at one end of its bond, and then the ones that it forces."
  }

  if not trial.shown().has_red() { return "Nothing is red so far." }
  if trial.first_guess() is some(guess) {
    words = "Hydrogen {guess} is the first guess, {bearing_of(guess, trial)}"
    prove words[0] == 'H'  // So neither claim's words begin it.
    return words
  }

  if trial.has_settled() { return "Every guess is settled. {conclusion}" }
  "Nothing was guessed. {conclusion}"
}

// What the first guess has to do with the red.
fn bearing_of(guess: Int, trial: Trial) -> Text {
  if trial.refuted_guess() is some(refuted) {
    blame = "and the red may be its fault."
    if refuted == guess { return blame }
    return "{blame} The one to turn round is hydrogen {refuted}, the last guess made while nothing "
      + "was red."
  }

  early = trial.before_guessing().broken_rules().first() else panic("no guess led to the red")
  "but {subject(early, trial.ink.puzzle.clues)} was red before it. {conclusion}"
}

fn subject(rule: Rule, clues: Clues) -> Text {
  match rule {
    :oxygen(oxygen) => "the oxygen at {oxygen_place(oxygen)}"
    :lean(patch, _) => "patch {patch_letter(clues, patch)}"
    :boundary(_) => panic("a boundary is never red")
  }
}
