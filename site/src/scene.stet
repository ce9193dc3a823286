// Everything that the picture is drawn from, and the part of it that's still moving.
import ./game { Game }
import ./gesture { Target }
import ./hint { Hint }
import ./layout { slide_of }
import ./sheet { Sheet }

// A hydrogen covers about two thirds of its remaining way in this time.
const slide_seconds = 0.045

pub data Scene { game: Game, hovered: Target? = none, hint: Hint? = none }

// Each slide is where a bond's hydrogen is drawn, from -1 at its first seat to 1 at its second.
pub data Motion { slides: List<F64> }

// How things stand once they've stopped moving.
pub fn Scene.at_rest(self) -> Motion { Motion { slides: slides_of(@game.marks) } }

fn slides_of(marks: Sheet) -> List<F64> {
  List.filled_by(marks.ends.size, bond => marks.seat_on(bond).map(slide_of) else 0.0)
}

pub fn Motion.advance(edit self, goal: Motion, seconds: F64) {
  share = 1.0 - (-seconds / slide_seconds).exp()
  for bond, end in goal.slides {
    gap = end - @slides[bond]
    @slides[bond] = if gap.abs() < 0.02 { end } else { @slides[bond] + gap * share }
  }
}
