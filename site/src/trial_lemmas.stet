// Why a trial's conclusions are sound. None of this runs.
//
// Right hydrogens never turn anything red (red.stet), so a forced hydrogen is right if all that
// came before it is: that's `forced_seat_is_right`. A settled one is too, by Trial's own claim. So
// `unguessed_pencil_is_right` can go along any stretch of pencil that has no guess, and if such a
// stretch ends in red, the hydrogen that began it or something earlier is wrong.
//
// `Trial.concluded` uses that from the question mark. `refuted_guess_is_wrong` uses it from the
// last guess before the red, which lets `Trial.turn_guess` keep Trial's claim for one more
// hydrogen.
import ./game { Game }
import ./lattice { Seat }
import ./red { red_means_a_mistake, red_stays, turns_red }
import ./rule { Rule }
import ./sheet { includes_by_seats }
import ./trial { Trial, are_right }

// If the ink and the pencil up to `last` are right, so is all that follows without a guess.
pub proof fn unguessed_pencil_is_right(trial: Trial, last: Int, count: Int) {
  require 0 <= last < count <= trial.pencil.size
  require every index in last + 1..count { not trial.is_guess(index) }
  claim if are_right(trial.ink, trial.pencil[..last + 1]) { trial.after(count).is_right_so_far() }

  right_by_seats(trial, count)
  if count > last + 1 {
    unguessed_pencil_is_right(trial, last, count - 1)
    right_by_seats(trial, count - 1)
    prove not trial.is_guess(count - 1)
    if not trial.pencil[count - 1].is_settled() {
      forced_seat_is_right(trial.after(count - 1), trial.pencil[count - 1].seat)
    }
  }
}

// The last guess before the red can't be right along with all that came before it.
pub proof fn refuted_guess_is_wrong(trial: Trial, guess: Int, count: Int) {
  require 0 <= guess < count <= trial.pencil.size and trial.after(count).is_red_anywhere()
  require every later in guess + 1..count {
    if trial.is_guess(later) { trial.after(later).is_red_anywhere() }
  }

  claim not are_right(trial.ink, trial.pencil[..guess + 1])

  if count > guess + 1 and trial.after(count - 1).is_red_anywhere() {
    refuted_guess_is_wrong(trial, guess, count - 1)
  } else {
    prove every later in guess + 1..count { not trial.is_guess(later) } by {
      red_stays(trial.after(later), trial.after(count - 1))
    }

    unguessed_pencil_is_right(trial, guess, count)
    red_means_a_mistake(trial.after(count))
  }
}

// The game after some pencil is right exactly when the ink and each of those hydrogens are.
proof fn right_by_seats(trial: Trial, count: Int) {
  require 0 <= count <= trial.pencil.size
  claim trial.after(count).is_right_so_far() == are_right(trial.ink, trial.pencil[..count])

  includes_by_seats(trial.ink.puzzle.answer, trial.ink.marks)
  includes_by_seats(trial.ink.puzzle.answer, trial.after(count).marks)
}

// If the other end would turn something red, that end is a mistake, so this one is right.
proof fn forced_seat_is_right(game: Game, seat: Seat) {
  require game.marks.is_open(seat.bond)
  require any rule: Rule { turns_red(game, seat.opposite(), rule) }
  claim if game.is_right_so_far() { game.puzzle.answer.has(seat) }

  otherwise = game.with_seat(seat.opposite())
  red_means_a_mistake(otherwise)
  includes_by_seats(game.puzzle.answer, otherwise.marks)
}
