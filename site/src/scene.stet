// Everything that the picture is drawn from, and the part of it that's still moving.
import ./game { Game }
import ./hint { Hint }
import ./lattice { Oxygen }
import ./layout { slide_of }
import ./sheet { Sheet }
import ./target { Target }
import ./trial { Trial }

// A hydrogen covers about two thirds of its remaining way in this time.
const slide_seconds = 0.045

const freezing_seconds = 3.6
const thawing_seconds = 0.8

pub data PencilMark { bond: Int, is_guess: Bool }

// In a trial, `game` has the pencil hydrogens too, and `pencil` says which they are, in order.
pub data Scene {
  game: Game,
  pencil: List<PencilMark> = [],
  hovered: Target? = none,
  cursor: Oxygen? = none,
  studied_patch: Int = 0,
  hint: Hint? = none,
  is_frosted: Bool = false,
}

pub fn pencil_marks(trial: Trial) -> List<PencilMark> {
  var marks = List<PencilMark>()
  for index, ground in trial.grounds() {
    marks.push(PencilMark { bond: trial.pencil[index].seat.bond, is_guess: ground is :guess })
  }

  marks
}

// Each slide is where a bond's hydrogen is drawn, from -1 at its first seat to 1 at its second. The
// frost runs from 0 on a bare sheet to 1 when the pattern is complete.
pub data Motion { slides: List<F64>, frost: F64 }

// How things stand once they've stopped moving.
pub fn Scene.at_rest(self) -> Motion {
  Motion { slides: slides_of(@game.marks), frost: if @is_frosted { 1.0 } else { 0.0 } }
}

fn slides_of(marks: Sheet) -> List<F64> {
  List.filled_by(marks.ends.size, bond => marks.seat_on(bond).map(slide_of) else 0.0)
}

pub fn Motion.advance(edit self, goal: Motion, seconds: F64) {
  @frost = goal.frost.clamp(@frost - seconds / thawing_seconds, @frost + seconds / freezing_seconds)
  share = 1.0 - (-seconds / slide_seconds).exp()
  for bond, end in goal.slides {
    gap = end - @slides[bond]
    @slides[bond] = if gap.abs() < 0.02 { end } else { @slides[bond] + gap * share }
  }
}
