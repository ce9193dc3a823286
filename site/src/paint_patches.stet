// Draws the patches' outlines and letters, and the badges that give their leans.
import browser
import ./clues { Patch }
import ./colors
import ./lattice { Oxygen }
import ./layout { Point, badge_radius, center, direction, spacing, tag_radius }
import ./pen { Pen, arrow, descent, disc, label, polygon }
import ./sheet { Lean }
import ./standing { Standing }
import ./tints { Tint }

const outline_reach = 43.0
const thin_line = 1.8
const thick_line = 3.6

// The size of a patch's letter, and of the largest digit on a badge.
const large_type = 26.0
const tag_type = 18.0

// A missed patch gets a red line, and keeps its own tint inside that.
pub fn paint_patch(pen: Pen, patch: Patch, tint: Tint, standing: Standing, is_studied: Bool) {
  var reach = outline_reach
  if standing == :missed {
    fill_region(pen, patch.oxygens, reach, colors.alarm)
    reach -= thick_line
  }

  fill_region(pen, patch.oxygens, reach, tint.line)
  reach -= if is_studied { thick_line } else { thin_line }
  fill_region(pen, patch.oxygens, reach, tint.wash)
}

// Fills a rounded square round each oxygen, and the gaps between those that are neighbors.
fn fill_region(pen: Pen, oxygens: [Oxygen], reach: F64, color: Str) {
  pen.begin_path()
  for oxygen in oxygens {
    (right, below) = (oxygen.neighbor(:right), oxygen.neighbor(:down))
    corner = center(oxygen) - Point { x: reach, y: reach }
    (short, long, radius) = (2.0 * reach, 2.0 * reach + spacing, reach - 20.0)
    pen.round_rect(corner.x, corner.y, if oxygens.has(right) { long } else { short }, short, radius)
    pen.round_rect(corner.x, corner.y, short, if oxygens.has(below) { long } else { short }, radius)
    if [right, below, right.neighbor(:down)].all(other => oxygens.has(other)) {
      pen.round_rect(corner.x, corner.y, long, long, radius)
    }
  }

  pen.fill_style = color
  pen.fill()
}

pub fn paint_letter(pen: Pen, letter: u8, at: Point, tint: Tint) {
  write_letter(pen, letter, at, large_type, tint.line)
}

// A dark edge parts a tag from its badge, so that the letter isn't read along with the digits.
pub fn paint_tag(pen: Pen, letter: u8, at: Point, tint: Tint) {
  disc(pen, at, tag_radius + 1.0, tint.wash)
  disc(pen, at, tag_radius, tint.line)
  write_letter(pen, letter, at, tag_type, colors.dark)
}

// In some fonts a J hangs below the line, so a letter is raised by half of what it hangs.
fn write_letter(pen: Pen, letter: u8, at: Point, size: F64, color: Str) {
  text = "{Char(letter)}"
  label(pen, text, at - Point { y: descent(pen, text, size) / 2.0 }, size, color)
}

// A badge points the way that its patch leans, and gives the steps across and the steps up or down.
// It goes hollow once the patch is met, or red if it's missed, but its edge always has the tint.
pub fn paint_badge(pen: Pen, lean: Lean, at: Point, tint: Tint, standing: Standing) {
  fill_drop(pen, lean, at, badge_radius, tint.line)
  if standing == :missed { fill_drop(pen, lean, at, badge_radius - 3.0, colors.alarm) }
  if standing == :met { fill_drop(pen, lean, at, badge_radius - 1.5, tint.wash) }
  color: Str = if standing == :met { tint.line } else { colors.dark }
  parts = badge_rows(lean)
  if parts.is_empty() { label(pen, "0", at, large_type, color) }
  for row, (digits, way) in parts {
    offset = (F64(row) - F64(parts.size - 1) / 2.0) * 18.5
    paint_steps(pen, digits, way, at + Point { y: offset }, color)
  }
}

// Each row of a badge has a number of steps, and the way that its arrow points.
fn badge_rows(lean: Lean) -> List<(Text, Point)> {
  parts = [Lean { right: lean.right }, Lean { down: lean.down }].filter(part => part != Lean {})
  parts.map(part => ("{(part.right + part.down).abs()}", direction(part).with_length(1.0)))
}

expect badge_rows(Lean { right: -4, down: 2 })
  == [("4", Point { x: -1.0 }), ("2", Point { y: 1.0 })]

expect badge_rows(Lean { down: -2 }) == [("2", Point { y: -1.0 })]

fn fill_drop(pen: Pen, lean: Lean, at: Point, radius: F64, color: Str) {
  disc(pen, at, radius, color)
  if lean == (Lean {}) { return }

  // The point's two sides are tangents to the disc.
  tip = direction(lean).with_length(radius * 1.5)
  (root, wing) = (at + tip * 0.444, tip.turned() * 0.497)
  polygon(pen, [at + tip, root + wing, root - wing], color)
}

fn paint_steps(pen: Pen, digits: Str, way: Point, at: Point, color: Str) {
  half = way * 6.2
  middle = at + Point { x: 7.5 }
  label(pen, digits, at - Point { x: 8.0 }, 19.0, color)
  arrow(pen, middle - half, middle + half, color, 2.3)
}
