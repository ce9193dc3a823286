import ./drawn { at }
import ./lattice { Lattice }
import ./sheet { Lean, Sheet }

// Letters a patch as a person would, by reading along the rows and counting each new one.
pub fn letter_as_read(clues: Clues, patch: Int) -> Text {
  var met = List<Int>()
  for row in 1..=clues.lattice().width {
    for column in 1..=clues.lattice().width {
      if clues.patch_at(at(row, column)) is some(found) and not met.has(found) { met.push(found) }
    }
  }

  before = met.find(patch) else panic("the patch isn't on the sheet")
  "ABCDEFGHIJKLMNOPQRSTUVWXYZ"[before..before + 1]
}

test "a patch is lettered by its first oxygen, with rows before columns" {
  shapes = [[at(2, 1), at(3, 1)], [at(3, 3), at(3, 2)], [at(2, 3), at(1, 3)]]
  patches = shapes.map(oxygens => Patch { oxygens, lean: Lean {} })
  expect letters(Clues { pinned: Sheet(Lattice { width: 3 }), patches }) == "BCA".bytes
}
