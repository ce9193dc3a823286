// What the player has chosen to look at. None of it is saved, or is a step for Undo.
import ./lattice { Oxygen }
import ./session
import ./sheet { Lean }

var chosen_patch: Int? = none

// The player can look under the frost of a finished sheet.
var shows_molecules = false

// The patch whose lean is added up beside the sheet.
pub live studied_patch = @chosen_patch else first_leaning_patch()

pub live is_frosted = session.game.is_frozen() and not @shows_molecules

fn first_leaning_patch() -> Int {
  session.game.puzzle.clues.patches.find_where(patch => patch.lean != Lean {}) else 0
}

pub fn study(patch: Int) { @chosen_patch = patch }

pub fn study_patch_of(oxygen: Oxygen) {
  if session.game.puzzle.clues.patch_at(oxygen) is some(patch) { study(patch) }
}

pub fn toggle_frost() { @shows_molecules = not @shows_molecules }

pub fn restore_frost() { @shows_molecules = false }

pub fn reset() {
  @chosen_patch = none
  restore_frost()
}
