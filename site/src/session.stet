// The sheet that's being played, and everything that can be done to it.
import extra/undo
import ./advice { Advice, advise }
import ./game { Game }
import ./generator { generate }
import ./hint { Hint }
import ./lattice { Oxygen, Seat }
import ./level { SheetName }

pub var game = Game(generate(SheetName { level: :frost, number: 1 }))
pub var history = undo.History<Game>.new()
pub var advice: Advice? = none

// The player can look under the frost of a finished sheet.
var shows_molecules = false

pub live is_frosted = @game.is_frozen() and not @shows_molecules

pub type Move = toggle(Seat) | sweep(List<Seat>) | finish(Oxygen) | follow(Hint) | start_over

// Makes a move as one step for Undo. A frozen sheet can only be started over.
pub fn make(move: Move) {
  if @game.is_frozen() and move != :start_over { return }
  @history.change(edit @game, it => match move {
    :toggle(seat) => it.toggle(seat)
    :sweep(seats) => it.place_all(seats)
    :finish(oxygen) => it.finish_oxygen(oxygen)
    :follow(hint) => hint.apply(edit it)
    :start_over => it.start_over()
  })

  after_change()
}

pub fn go_back() {
  if @history.undo(edit @game) { after_change() }
}

pub fn go_forward() {
  if @history.redo(edit @game) { after_change() }
}

// The first call shows a hint, and the second carries it out.
pub fn take_hint() {
  if @advice?.hint is some(hint) { make(:follow(copy hint)) } else { @advice = advise(@game) }
}

pub fn dismiss_hint() { @advice = none }

pub fn toggle_frost() { @shows_molecules = not @shows_molecules }

fn after_change() {
  @shows_molecules = false
  if @advice is some(advice) and not advice.still_applies(@game.marks) { dismiss_hint() }
}
