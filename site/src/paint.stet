// Draws a scene, from the back to the front.
import browser
import ./colors
import ./layout { badge_points, center, letter_points, picture_width, seat_point, tag_points }
import ./letters { letters }
import ./paint_atoms { hydrogen_radius, oxygen_radius, paint_atoms }
import ./paint_frost { frost_tile, paint_frost, spreading }
import ./paint_hint { paint_hint }
import ./paint_patches { paint_badge, paint_letter, paint_patch, paint_tag }
import ./paint_pencil { paint_pencil }
import ./pen { Pen, disc, ring, square_pen }
import ./scene { Motion, Scene }
import ./standing { standing }
import ./tints { tints }

// Draws on one canvas at one size, and keeps the frost's tile from one frame to the next.
pub type Painter { pen: Pen, pub readonly pixels: Int, tile: HTMLCanvasElement? = none }

pub fn Painter.new(canvas: HTMLCanvasElement, pixels: Int) -> Painter? {
  Painter { pen: try square_pen(canvas, pixels), pixels }
}

pub fn Painter.paint(edit self, scene: Scene, motion: Motion) {
  width = picture_width(scene.game.marks.lattice)
  scale = F64(@pixels) / width
  @pen.set_transform(scale, 0, 0, scale, 0, 0)
  @pen.fill_style = colors.water
  @pen.fill_rect(0, 0, width, width)
  if motion.frost < spreading { paint_puzzle(@pen, scene, motion) }
  if motion.frost > 0.0 {
    tile = @tile else frost_tile(scene.game.puzzle.answer, @pixels)
    paint_frost(@pen, tile, width, motion.frost)
    @tile = tile
  }
}

fn paint_puzzle(pen: Pen, scene: Scene, motion: Motion) {
  clues = scene.game.puzzle.clues
  (patch_tints, badges, broken) = (tints(clues), badge_points(clues), scene.game.broken_rules())
  standings = List.filled_by(clues.patches.size, index => standing(index, scene.game, broken))
  for index, patch in clues.patches {
    paint_patch(pen, patch, patch_tints[index], standings[index], index == scene.studied_patch)
  }

  (names, spots) = (letters(clues), letter_points(clues))
  for index, letter in names { paint_letter(pen, letter, spots[index], patch_tints[index]) }

  paint_atoms(pen, scene.game, motion.slides, broken)
  if scene.hint is some(hint) { paint_hint(pen, hint, clues) }
  for index, patch in clues.patches {
    paint_badge(pen, patch.lean, badges[index], patch_tints[index], standings[index])
  }

  for index, tag in tag_points(clues) {
    if tag is some(at) { paint_tag(pen, names[index], at, patch_tints[index]) }
  }

  paint_pencil(pen, clues.lattice(), scene.pencil, motion.slides)
  if scene.cursor is some(oxygen) { ring(pen, center(oxygen), 41.0, colors.hydrogen, 2.5) }
  paint_hover(pen, scene)
}

// Shows what a click would act on.
fn paint_hover(pen: Pen, scene: Scene) {
  match scene.hovered {
    some(:seat(seat)) if scene.game.is_movable(seat.bond) => {
      disc(pen, seat_point(scene.game.marks.lattice, seat), hydrogen_radius + 2.0, colors.hover)
    }
    some(:oxygen(oxygen)) => ring(pen, center(oxygen), oxygen_radius + 1.5, colors.hover, 3.0)
    else => {}
  }
}
