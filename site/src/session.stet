// The sheet that's being played, and everything that can be done to it.
import extra/undo
import ./game { Game }
import ./generator { generate }
import ./lattice { Oxygen, Seat }
import ./level { SheetName }

pub var game = Game(generate(SheetName { level: :frost, number: 1 }))
pub var history = undo.History<Game>.new()

pub type Move = toggle(Seat) | sweep(List<Seat>) | finish(Oxygen) | start_over

// Makes a move as one step for Undo. A frozen sheet can only be started over.
pub fn make(move: Move) {
  if @game.is_frozen() and move != :start_over { return }
  @history.change(edit @game, it => match move {
    :toggle(seat) => it.toggle(seat)
    :sweep(seats) => it.place_all(seats)
    :finish(oxygen) => it.finish_oxygen(oxygen)
    :start_over => it.start_over()
  })
}

pub fn go_back() { @history.undo(edit @game) }

pub fn go_forward() { @history.redo(edit @game) }
