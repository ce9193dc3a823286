// Draws the patches' outlines, and the badges that give their leans.
import browser
import ./clues { Patch }
import ./colors { Tint }
import ./lattice { Oxygen }
import ./layout { Point, badge_radius, center, direction, spacing }
import ./pen { Pen, arrow, disc, label, polygon }
import ./sheet { Lean }

const outline_reach = 43.0

pub fn paint_patch(pen: Pen, patch: Patch, tint: Tint, is_broken: Bool = false) {
  fill_region(pen, patch.oxygens, outline_reach, if is_broken { colors.alarm } else { tint.line })
  fill_region(pen, patch.oxygens, outline_reach - (if is_broken { 4.0 } else { 2.0 }), tint.wash)
}

// Fills a rounded square round each oxygen, and the gaps between those that are neighbors.
fn fill_region(pen: Pen, oxygens: [Oxygen], reach: F64, color: Str) {
  pen.begin_path()
  for oxygen in oxygens {
    (right, below) = (oxygen.neighbor(:right), oxygen.neighbor(:down))
    corner = center(oxygen) - Point { x: reach, y: reach }
    (short, long, radius) = (2.0 * reach, 2.0 * reach + spacing, reach - 20.0)
    pen.round_rect(corner.x, corner.y, if oxygens.has(right) { long } else { short }, short, radius)
    pen.round_rect(corner.x, corner.y, short, if oxygens.has(below) { long } else { short }, radius)
    if [right, below, right.neighbor(:down)].all(other => oxygens.has(other)) {
      pen.round_rect(corner.x, corner.y, long, long, radius)
    }
  }

  pen.fill_style = color
  pen.fill()
}

// A badge points the way that its patch leans, and gives the steps across and the steps up or down.
pub fn paint_badge(pen: Pen, lean: Lean, at: Point, color: Str) {
  disc(pen, at, badge_radius, color)
  if lean == (Lean {}) { return label(pen, "0", at, 26.0, colors.ink) }

  tip = direction(lean).with_length(badge_radius * 1.5)
  (root, wing) = (at + tip * 0.45, tip.turned() * 0.49)
  polygon(pen, [at + tip, root + wing, root - wing], color)
  parts = [Lean { right: lean.right }, Lean { down: lean.down }].filter(part => part != Lean {})
  for row, part in parts {
    offset = (F64(row) - F64(parts.size - 1) / 2.0) * 19.5
    paint_steps(pen, part, at + Point { y: offset })
  }
}

fn paint_steps(pen: Pen, part: Lean, at: Point) {
  half = direction(part).with_length(6.5)
  middle = at + Point { x: 8.0 }
  label(pen, "{(part.right + part.down).abs()}", at - Point { x: 8.5 }, 20.0, colors.ink)
  arrow(pen, middle - half, middle + half, colors.ink, 2.4)
}
