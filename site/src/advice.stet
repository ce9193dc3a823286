// A hint that's on show. It stays while the player carries it out by hand.
import ./game { Game }
import ./hint { Hint, hint_for }
import ./hint_wording { Explanation, explain }
import ./lattice { Seat }
import ./sheet { Sheet, includes_by_seats }

// `before` is the game that the hint was given for, and `after` is where it leads.
pub type Advice { hint: Hint, before: Game, after: Sheet }
  claim @hint.is_true_of(@before)
  claim @after.lattice == @before.marks.lattice
  claim every seat: Seat { @after.has(seat) == @hint.leaves_taken(seat, @before.marks) }

pub fn advise(game: Game) -> Advice? {
  claim (result is none) == (hint_for(game) is none)
  claim if result is some(advice) { advice.still_applies(game) }

  hint = try hint_for(game)
  var followed = game
  hint.apply(edit followed)
  proof includes_by_seats(game.puzzle.answer, game.marks)
  prove every seat: Seat {
    followed.marks.has(seat) == hint.leaves_taken(seat, game.marks)
  }

  prove followed.marks != game.marks

  Advice { hint, before: game, after: followed.marks }
}

// Whether the player has yet to finish what the hint says, and has done nothing else.
pub fn Advice.still_applies(self, game: Game) -> Bool {
  claim result
    == (game.puzzle == @before.puzzle
      and game.marks != @after
      and every bond, end in game.marks.ends {
        end == @before.marks.ends[bond] or end == @after.ends[bond]
      })

  if game.puzzle != @before.puzzle { return false }
  for bond, end in game.marks.ends {
    if end != @before.marks.ends[bond] and end != @after.ends[bond] { return false }
  }

  game.marks != @after
}

// The hint as it's shown now. A mistake drops out once it's lifted, but steps keep their numbers.
pub fn Advice.hint_in(self, game: Game) -> Hint {
  claim match result {
    :mistakes(_) => not @still_applies(game) or result.is_true_of(game)
    :steps(_) => result == @hint
  }

  :mistakes(seats) = @hint else return @hint
  left = seats.filter(seat => game.marks.has(seat))
  prove if @still_applies(game) { Hint.mistakes(left).is_true_of(game) } by {
    includes_by_seats(game.marks, @after)
    includes_by_seats(@after, game.marks)
  }

  Hint.mistakes(left)
}

pub fn Advice.explanation(self, game: Game) -> Explanation {
  explain(@hint_in(game), game.puzzle.clues, game.marks)
}

// This is "Do it". However much of the hint the player has done by hand, it does just the rest.
pub fn Advice.carry_out(self, edit game: Game) {
  spec applies = @still_applies(old game)
  claim game.puzzle == old game.puzzle
  claim if applies { game.marks == @after }

  // It always does something, leaves no mistake on the sheet, and takes no right hydrogen away.
  claim if applies { game.marks != old game.marks and game.is_right_so_far() }
  claim if applies {
    every seat: Seat {
      if old game.marks.has(seat) and game.puzzle.answer.has(seat) { game.marks.has(seat) }
    }
  }

  spec start = game
  @hint.apply(edit game)
  prove if applies { game.marks == @after and game.is_right_so_far() } by {
    prove every seat: Seat {
      if start.marks.has(seat) { @before.marks.has(seat) or @after.has(seat) }
    }

    prove every seat: Seat {
      if @before.marks.has(seat) and @after.has(seat) { start.marks.has(seat) }
    }

    prove every seat: Seat { game.marks.has(seat) == @after.has(seat) }
    includes_by_seats(game.marks, @after)
    includes_by_seats(@after, game.marks)
    includes_by_seats(game.puzzle.answer, @after)
  }
}
