// The tints of a sheet's patches, and the search that keeps neighbors' apart.
import ./clues { Clues, Patch }
import ./lattice { Oxygen }

pub table Tint | line: Literal | wash: Literal {
  mint         | "#6fe3b4"     | "#133a42"
  violet       | "#bda6ff"     | "#272f57"
  peach        | "#ffb987"     | "#35343e"
  pink         | "#f9a3dc"     | "#33304d"
  lime         | "#c3e877"     | "#253a3b"
}

// A badge can overlap the patches next to its own, so those never have its tint.
pub fn tints(clues: Clues) -> List<Tint> {
  claim result.size == clues.patches.size and are_told_apart(result, clues.patches)

  tints_after([], clues.patches) else panic("five tints are enough for every numbered sheet")
}

// Two patches touch if they meet along a side or at a corner.
spec fn touch(these: [Oxygen], those: [Oxygen]) -> Bool {
  any a in these {
    any b in those { -1 <= a.column - b.column <= 1 and -1 <= a.row - b.row <= 1 }
  }
}

// Whether no two patches that touch have the same tint.
spec fn are_told_apart(chosen: [Tint], patches: [Patch]) -> Bool {
  chosen.size <= patches.size and every later in 0..chosen.size {
    every earlier in 0..later {
      chosen[earlier] != chosen[later]
        or not touch(patches[later].oxygens, patches[earlier].oxygens)
    }
  }
}

// Gives the next patch the least used tint that isn't near it, or another if that leaves a later
// patch with none.
fn tints_after(chosen: [Tint], patches: [Patch]) -> List<Tint>? {
  proved require are_told_apart(chosen, patches)
  claim if result is some(all) { all.size == patches.size and are_told_apart(all, patches) }

  patch = patches.get(chosen.size) else return chosen.list()
  var nearby = List<Tint>()
  for earlier, tint in chosen {
    invariant every done in 0..earlier {
      if touch(patch.oxygens, patches[done].oxygens) { nearby.has(chosen[done]) }
    }

    if are_near(patch.oxygens, patches[earlier].oxygens) { nearby.push(tint) }
  }

  for tint in Tint.all.sorted_by(option => chosen.count(it => it == option)) {
    if not nearby.has(tint) and tints_after(chosen + [tint], patches) is some(all) { return all }
  }

  none
}

fn are_near(these: [Oxygen], those: [Oxygen]) -> Bool {
  claim result == touch(these, those)

  these.any(a => those.any(b => (a.column - b.column).abs() <= 1 and (a.row - b.row).abs() <= 1))
}
