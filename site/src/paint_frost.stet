// Draws a finished sheet as it freezes. Frost spreads over it, and then the view draws back to show
// it mirrored four ways.
import browser
import math { tau }
import ./layout { Point, center, direction, spacing }
import ./pattern { Facet, facets }
import ./pen { Pen, line, polygon, square_pen, stroke }
import ./sheet { Lean, Sheet }

// The share of the freezing that's spent on spreading.
pub const spreading = 0.5

// The pattern has thousands of shapes, so it's drawn once, and then copied for each frame.
pub fn frost_tile(ice: Sheet, pixels: Int) -> HTMLCanvasElement {
  tile = document.create_element("canvas")
  pen = square_pen(tile, pixels) else return tile
  scale = F64(pixels) / (F64(ice.lattice.width) * spacing)
  pen.scale(scale, scale)
  pen.translate(-spacing / 2.0, -spacing / 2.0)
  hue = hue_of(ice)
  for facet in facets(ice) {
    color = color_of(facet, hue)
    polygon(pen, facet.corners, color)

    // Stroking the same path hides the seams between facets.
    pen.close_path()
    stroke(pen, color, 1.0 / scale)
  }

  for oxygen in ice.lattice.oxygens() { paint_crystal(pen, center(oxygen), ice.lean(oxygen)) }
  tile
}

// Each sheet has its own cast, somewhere from sea green to violet.
fn hue_of(ice: Sheet) -> F64 {
  var mixed = 0
  for end in ice.ends {
    mixed = (mixed * 7 + (if end == some(:first) { 1 } else { 2 })) % 53
  }

  F64(188 + mixed)
}

fn color_of(facet: Facet, hue: F64) -> Text {
  stripe = if facet.band.floor_mod(2) == 0 { 2.5 } else { -2.5 }
  lightness = 30.0 + 62.0 * facet.level + 6.0 * facet.light + stripe
  chroma = 0.135 - 0.1 * facet.level * facet.level
  "oklch({lightness}% {chroma} {hue + 65.0 * (1.0 - facet.level)})"
}

// A bent molecule grows a fern the way that it leans, and a straight one grows a star.
fn paint_crystal(pen: Pen, at: Point, lean: Lean) {
  if lean != (Lean {}) {
    return paint_fern(pen, at - direction(lean) * 26.0, direction(lean) * 62.0, 7)
  }

  for arm in 0..4 {
    angle = tau * F64(arm) / 4.0
    paint_fern(pen, at, Point { x: angle.cos(), y: angle.sin() } * 17.0, 2)
  }
}

fn paint_fern(pen: Pen, root: Point, stem: Point, pairs: Int) {
  line(pen, [root, root + stem], "#ffffffd0", 1.7)
  for pair in 1..=pairs {
    share = F64(pair) / F64(pairs + 1)
    (joint, size) = (root + stem * share, 0.2 * (1.1 - share))
    (left, right) = (stem - stem.turned(), stem + stem.turned())
    line(pen, [joint + left * size, joint, joint + right * size], "#ffffffb0", 1.2)
  }
}

// `width` is the picture's, and `frost` runs from 0 to 1.
pub fn paint_frost(pen: Pen, tile: HTMLCanvasElement, width: F64, frost: F64) {
  spread = eased(frost / spreading)
  drawn_back = eased((frost - spreading) / (1.0 - spreading))
  pen.save()
  line(pen, diamond(Point { x: width, y: width } / 2.0, spread * width), "#e8f7ff", width / 150.0)
  pen.clip()

  // The tile starts exactly over the sheet, and ends as the top left quarter.
  start = (1.0 - drawn_back) * spacing / 2.0
  size = (width - spacing) * (1.0 - drawn_back) + width / 2.0 * drawn_back
  pen.translate(start, start)
  paint_mirrored(pen, tile, size)
  pen.restore()
}

// Fills a canvas of its own with the finished pattern.
pub fn paint_pattern(canvas: HTMLCanvasElement, ice: Sheet, pixels: Int) {
  pen = square_pen(canvas, pixels) else return
  paint_mirrored(pen, frost_tile(ice, pixels / 2), F64(pixels / 2))
}

// A crystal of square ice grows with four corners.
fn diamond(middle: Point, radius: F64) -> List<Point> {
  (across, down) = (Point { x: radius }, Point { y: radius })
  [middle - down, middle + across, middle + down, middle - across, middle - down]
}

// Draws a tile at the origin, with its reflections all round it. They overlap a little, so that no
// seam shows.
fn paint_mirrored(pen: Pen, tile: HTMLCanvasElement, size: F64) {
  for (row, flip_y) in [(0.0, -1.0), (0.0, 1.0), (2.0, -1.0)] {
    for (column, flip_x) in [(0.0, -1.0), (0.0, 1.0), (2.0, -1.0)] {
      pen.save()
      pen.translate(column * size, row * size)
      pen.scale(flip_x, flip_y)
      pen.draw_image(tile, -size * 0.001, -size * 0.001, size * 1.002, size * 1.002)
      pen.restore()
    }
  }
}

fn eased(progress: F64) -> F64 {
  share = progress.clamp(0.0, 1.0)
  share * share * (3.0 - 2.0 * share)
}
