// A hint that's on show. It stays while the player carries it out by hand.
import ./game { Game }
import ./hint { Hint, hint_for }
import ./sheet { Sheet }
import ./wording { Explanation, explain }

pub type Advice {
  pub readonly hint: Hint,
  pub readonly explanation: Explanation,
  before: Sheet,
  after: Sheet,
}

pub fn advise(game: Game) -> Advice? {
  hint = try hint_for(game)
  var followed = game
  hint.apply(edit followed)
  explanation = explain(hint, game.puzzle.clues, game.marks)
  Advice { hint, explanation, before: game.marks, after: followed.marks }
}

// Whether the player has yet to finish what the hint says, and has done nothing else.
pub fn Advice.still_applies(self, marks: Sheet) -> Bool {
  for bond, end in marks.ends {
    if end != @before.ends[bond] and end != @after.ends[bond] { return false }
  }

  marks != @after
}
