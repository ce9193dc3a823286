// Draws the bonds, and the atoms on them.
import browser
import ./colors
import ./game { Game }
import ./lattice { Lattice, Oxygen }
import ./layout { Point, bond_ends, center, direction, hydrogen_point }
import ./pen { Pen, arrow, disc, label, line, polygon, ring }
import ./rule { Rule }
import ./sheet { Lean, Sheet }

pub const oxygen_radius = 16.5
pub const hydrogen_radius = 9.0

// `slides` says where each hydrogen is drawn, which lags behind the game while it moves.
pub fn paint_atoms(pen: Pen, game: Game, slides: [F64], broken: [Rule]) {
  lattice = game.marks.lattice
  for bond, slide in slides { paint_bond(pen, lattice, bond, slide) }
  for bond, slide in slides { paint_hydrogen(pen, game, bond, slide) }
  paint_surrounding_ice(pen, lattice)
  for oxygen in lattice.oxygens() {
    paint_oxygen(pen, game.marks, oxygen, broken.has(:oxygen(oxygen)))
  }
}

// A bond is dotted, with a solid stick from its hydrogen to the oxygen that holds it.
fn paint_bond(pen: Pen, lattice: Lattice, bond: Int, slide: F64) {
  (first, second) = bond_ends(lattice, bond)
  pen.set_line_dash([0.1, 6.15])
  line(pen, [first, second], colors.bond, 2.6)
  pen.set_line_dash(List<F64>())
  if slide == 0.0 { return }
  holder = if slide < 0.0 { first } else { second }
  line(pen, [holder, hydrogen_point(lattice, bond, slide)], colors.stick, 6.0 * slide.abs())
}

fn paint_hydrogen(pen: Pen, game: Game, bond: Int, slide: F64) {
  at = hydrogen_point(game.marks.lattice, bond, slide)
  if not game.is_movable(bond) {
    (across, down) = (Point { x: 10.5 }, Point { y: 10.5 })
    polygon(pen, [at - across, at - down, at + across, at + down], colors.pinned_hydrogen)
  } else if game.marks.is_open(bond) {
    disc(pen, at, 6.0, colors.water)
    ring(pen, at, 6.0, colors.waiting_hydrogen, 1.8)
  } else {
    disc(pen, at, hydrogen_radius, colors.hydrogen)
  }
}

fn paint_surrounding_ice(pen: Pen, lattice: Lattice) {
  for along in 0..lattice.width {
    for edge in [Int(lattice.width), -1] {
      for oxygen in [Oxygen { column: along, row: edge }, Oxygen { column: edge, row: along }] {
        disc(pen, center(oxygen), oxygen_radius, colors.surrounding_ice)
      }
    }
  }
}

// An oxygen lights up when it has its two, and then shows which way its molecule leans.
fn paint_oxygen(pen: Pen, marks: Sheet, oxygen: Oxygen, is_broken: Bool) {
  at = center(oxygen)
  if is_broken {
    disc(pen, at, oxygen_radius, colors.alarm)
    label(pen, "!", at, 22.0, colors.dark)
  } else if marks.held(oxygen) == 2 {
    disc(pen, at, oxygen_radius, colors.whole_oxygen)
    paint_lean(pen, marks.lean(oxygen), at)
  } else {
    disc(pen, at, oxygen_radius, colors.waiting_oxygen)
  }
}

fn paint_lean(pen: Pen, lean: Lean, at: Point) {
  if lean == (Lean {}) { return disc(pen, at, 3.0, colors.dark) }
  arrow(pen, at - direction(lean) * 6.0, at + direction(lean) * 6.0, colors.dark, 2.5)
}
