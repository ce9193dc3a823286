// What a puzzle tells the player, and what it takes to answer it.
import ./lattice { Axis, Lattice, Oxygen }
import ./sheet { Lean, Sheet }

// An outlined group of molecules, and the sum of their leans.
pub data Patch { oxygens: List<Oxygen>, lean: Lean }

// The hydrogens on `pinned` can't be moved.
pub data Clues { pinned: Sheet, patches: List<Patch> = [] }

pub fn Clues.lattice(self) -> Lattice { @pinned.lattice }

// The position of the patch that an oxygen is in.
pub fn Clues.patch_at(self, oxygen: Oxygen) -> Int? {
  @patches.find_where(patch => patch.oxygens.has(oxygen))
}

pub fn Patch.is_met_by(self, sheet: Sheet) -> Bool {
  @oxygens.all(oxygen => sheet.lattice.has(oxygen)) and sheet.total_lean(@oxygens) == @lean
}

// Whether the patch would miss its total along an axis even if every waiting hydrogen helped.
pub spec fn Patch.is_out_of_reach(self, marks: Sheet, axis: Axis) -> Bool {
  require @oxygens.all(oxygen => marks.lattice.has(oxygen))

  not (marks.least_lean(@oxygens, axis) <= @lean.along(axis) <= marks.most_lean(@oxygens, axis))
}

// This is the whole definition of an answer.
pub fn Clues.are_met_by(self, sheet: Sheet) -> Bool {
  sheet.includes(@pinned) and sheet.is_ice() and @patches.all(patch => patch.is_met_by(sheet))
}
