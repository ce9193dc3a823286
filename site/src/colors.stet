// The colors of the picture. style.css has the same ones for the rest of the page.
import ./clues { Clues }
import ./lattice { Oxygen }

pub const water = "#0b1c30"
pub const ink = "#08172a"
pub const bond = "#3a5878"
pub const stick = "#8fb8dc"
pub const surrounding_ice = "#1d3955"
pub const waiting_oxygen = "#35618c"
pub const settled_oxygen = "#62c4f5"
pub const waiting_hydrogen = "#7f9dbb"
pub const pinned_hydrogen = "#8fb0cf"
pub const hydrogen = "#ffffff"
pub const hover = "#ffffff66"
pub const alarm = "#ff5d62"
pub const hint = "#ffe066"
pub const supposed = "#ff9f43"

pub table Tint | line: Literal | wash: Literal {
  mint         | "#6fe3b4"     | "#133a42"
  violet       | "#bda6ff"     | "#272f57"
  peach        | "#ffb987"     | "#35343e"
  pink         | "#f9a3dc"     | "#33304d"
  lime         | "#c3e877"     | "#253a3b"
}

// Gives each patch the tint that's least used near it, and then least used anywhere.
pub fn tints(clues: Clues) -> List<Tint> {
  var chosen = List<Tint>()
  for patch in clues.patches {
    var nearby = List<Tint>()
    for earlier, tint in chosen {
      if are_near(patch.oxygens, clues.patches[earlier].oxygens) { nearby.push(tint) }
    }

    best = Tint.all.min_by(tint => (nearby.count(it => it == tint), chosen.count(it => it == tint)))
    chosen.push(best else panic("there are tints"))
  }

  chosen
}

fn are_near(these: [Oxygen], those: [Oxygen]) -> Bool {
  these.any(a => those.any(b => (a.column - b.column).abs() <= 1 and (a.row - b.row).abs() <= 1))
}
