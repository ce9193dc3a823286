// Puts the oxygen that the keys have chosen into words.
import ./clues { Clues }
import ./lattice { Oxygen, Seat, Side }
import ./lean_wording { lean_in_words }
import ./letters { patch_letter }
import ./sheet { Sheet }

// Tells someone who can't see the picture all about one oxygen.
pub fn describe(oxygen: Oxygen, clues: Clues, marks: Sheet, pencil: [Seat]) -> Text {
  bonds = Side.all.map(side => {
    seat = marks.lattice.seat(oxygen, side)
    place = if marks.has(seat) { "near" } else if marks.is_open(seat.bond) { "open" } else { "far" }
    if pencil.any(it => it.bond == seat.bond) { return "{side.name} {place} in pencil" }
    "{side.name} {place}{if clues.pinned.is_open(seat.bond) { "" } else { " and fixed" }}"
  })

  summary = "Row {oxygen.row + 1}, column {oxygen.column + 1}: {bonds.join(", ")}."
  patch = clues.patch_at(oxygen) else return summary
  total = lean_in_words(clues.patches[patch].lean)
  "{summary} It's in patch {patch_letter(clues, patch)}: {total}."
}
