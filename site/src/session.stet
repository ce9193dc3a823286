// The position that's being played, and the steps that Undo and Redo go through.
import extra/undo
import ./game { Game }
import ./hinting
import ./melting
import ./opening
import ./position { Move, Position }
import ./trial { Trial }
import ./viewing

pub var position = Position.in_ink(opening.saved_game())

// A trial has steps of its own, and the ink's wait until it ends.
var history = undo.History<Position>.new()
var waiting_history = undo.History<Position>.new()

pub live game = @position.ink()
pub live trial = @position.trial()
pub live is_supposing = @trial is not none
pub live can_undo = @history.can_undo()
pub live can_redo = @history.can_redo()

// The hydrogens in ink and in pencil.
pub live shown_marks = @position.shown().marks

// Takes up another sheet's game, or another tab's, and drops all that went with the last.
pub fn start_afresh(take game: Game) {
  @position = :in_ink(game)
  @history.clear()
  @waiting_history.clear()
  melting.melt.stop()  // Its question was about the game that has just gone.
  hinting.dismiss()
  viewing.reset()
}

// These three each take one step for Undo. A move is in pencil if a trial is on.
pub fn make(move: Move) { play(it => it.make(move)) }

pub fn change_ink(change: fn(edit Game)) { play(it => it.change_ink(change)) }

pub fn change_pencil(change: fn(edit Trial)) { play(it => it.change_pencil(change)) }

// A frozen sheet takes no moves. It can only be melted.
fn play(change: fn(edit Position)) {
  if not @game.is_frozen() { take_step(change) }
}

// This is the one way round `play`'s refusal, and app.stet claims that it always follows a yes.
pub fn melt_frozen() { take_step(it => it.change_ink(game => game.start_over())) }

// Makes a change as one step for Undo.
fn take_step(change: fn(edit Position)) {
  @history.change(edit @position, change)
  after_step()
}

pub fn go_back() {
  if @history.undo(edit @position) { after_step() }
}

pub fn go_forward() {
  if @history.redo(edit @position) { after_step() }
}

// Every step ends here. One in pencil leaves the ink as it was, so nothing has to follow it.
fn after_step() {
  if @trial is not none { return }
  opening.save()
  viewing.restore_frost()
  hinting.dismiss_if_stale()
}

// Sets the ink's steps aside, so that Undo and Redo go through only pencil.
pub fn begin_trial(take trial: Trial) {
  proved require @trial is none

  @position = :in_pencil(trial)
  @waiting_history = replace(edit @history, undo.History.new())
}

// Drops the pencil, and its steps with it.
pub fn end_trial() {
  proved require @trial is not none

  @position = :in_ink(copy @game)
  @history = replace(edit @waiting_history, undo.History.new())
}
