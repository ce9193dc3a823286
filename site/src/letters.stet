// The letters that name a sheet's patches.
import ./clues { Clues, Patch }

// A letter for each patch, in the order of the clues. That's the order that the generator added
// them in, and not the order of the letters.
pub fn letters(clues: Clues) -> List<u8> {
  claim result.size == clues.patches.size
  claim every letter in result { 'A' <= letter < 'A' + result.size }

  // No two patches have the same letter, and the one that's met first has the earlier.
  claim every one, letter in result {
    every other in 0..one { result[other] != letter }
  }

  claim every one, patch in clues.patches {
    every other, later in clues.patches {
      if is_met_before(patch, later) { result[one] < result[other] }
    }
  }

  places = clues.patches.map(first_place)
  indexes = List.filled_by(places.size, index => index)
  in_order = indexes.sorted_by(index => places[index])
  indexes.map(index => 'A' + u8(in_order.find(index) else panic("sorting loses nothing")))
}

pub fn patch_letter(clues: Clues, patch: Int) -> Char { Char(letters(clues)[patch]) }

// Whether you come to `patch` before `later`, reading the oxygens row by row from the top left.
spec fn is_met_before(patch: Patch, later: Patch) -> Bool {
  any a in patch.oxygens {
    every b in later.oxygens { a.row < b.row or (a.row == b.row and a.column < b.column) }
  }
}

fn first_place(patch: Patch) -> (Int, Int) {
  patch.oxygens.map(oxygen => (oxygen.row, oxygen.column)).min() else panic("a patch has oxygens")
}
