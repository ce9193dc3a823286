// A trial's buttons and keys. Each does nothing unless it's offered. Each button is gone or off
// once it has been pressed, so the sheet takes the focus.
import ./game { Game }
import ./hinting
import ./session
import ./trial { Trial }

pub live can_suppose = not session.is_supposing and Trial.start(session.game) is not none

pub fn suppose() {
  if session.is_supposing { return }
  session.begin_trial(Trial.start(session.game) else return)
  hinting.dismiss()
  focus_sheet()
}

// Escape rubs out from the sheet's number too, and someone who's typing there keeps the focus.
pub fn rub_out(is_typing: Bool = false) {
  if not session.is_supposing { return }
  session.end_trial()
  if not is_typing { focus_sheet() }
}

pub fn keep() {
  if session.trial?.kept() is some(outcome) { end_with(outcome) }
}

// "So it's the other end".
pub fn conclude() {
  if session.trial?.concluded() is some(outcome) { end_with(outcome) }
}

// Inks a trial's outcome as one step for Undo.
fn end_with(outcome: Game) {
  proved require session.trial is not none

  session.end_trial()
  session.change_ink(it => it = outcome)
  focus_sheet()
}

// "So the guess is wrong", as one step for the pencil's Undo.
pub fn turn_guess() {
  if session.trial?.refuted_guess() is none { return }
  session.change_pencil(it => it.turn_guess())
  focus_sheet()
}

fn focus_sheet() { Window.focus("sheet") }
