// The canvas that shows the sheet.
import browser
import ./colors { tints }
import ./game { Game }
import ./layout { badge_points, picture_width, slide_of }
import ./paint_atoms { paint_atoms }
import ./paint_patches { paint_badge, paint_patch }

fn paint(canvas: HTMLCanvasElement, game: Game) {
  pen = canvas.get_context("2d") else return
  clues = game.puzzle.clues
  scale = F64(canvas.width) / picture_width(clues.lattice())
  pen.set_transform(scale, 0, 0, scale, 0, 0)
  (patch_tints, badges) = (tints(clues), badge_points(clues))
  for index, patch in clues.patches { paint_patch(pen, patch, patch_tints[index], 2.0) }
  slides =
    List.filled_by(game.marks.ends.size, bond => game.marks.seat_on(bond).map(slide_of) else 0.0)
  paint_atoms(pen, game, slides, game.broken_rules())
  for index, patch in clues.patches {
    paint_badge(pen, patch.lean, badges[index], patch_tints[index].line)
  }
}

pub view Board(game: Game) {
  <canvas
    id="sheet"
    width="1400"
    height="1400"
    role="img"
    aria-label="The sheet"
    on.mount={paint(element, game)}
  ></canvas>
}
