// How a patch is doing, which decides the colors of its outline and its badge.
import ./game { Game }
import ./lattice { Axis }
import ./rule { Rule }

// A patch is met once all of its molecules are whole and add up, and missed once they can't.
pub type Standing = open | met | missed

// `broken` is the game's broken rules.
pub fn standing(index: Int, game: Game, broken: [Rule]) -> Standing {
  require 0 <= index < game.puzzle.clues.patches.size
  spec clue = game.puzzle.clues.patches[index]
  proved require every axis: Axis {
    broken.has(:lean(index, axis)) == clue.is_out_of_reach(game.marks, axis)
  }

  claim (result == :missed)
    == (clue.is_out_of_reach(game.marks, :across) or clue.is_out_of_reach(game.marks, :upright))
  claim (result == :met)
    == (clue.oxygens.all(oxygen => game.marks.held(oxygen) == 2) and clue.is_met_by(game.marks))

  if broken.has(:lean(index, :across)) or broken.has(:lean(index, :upright)) { return :missed }
  patch = game.puzzle.clues.patches[index]
  is_whole = patch.oxygens.all(oxygen => game.marks.held(oxygen) == 2)
  if is_whole and patch.is_met_by(game.marks) { :met } else { :open }
}
