// Draws a trial's pencil hydrogens. A guess is a hollow square, and the rest are a hint's tokens.
import browser
import ./colors
import ./lattice { Lattice }
import ./layout { Point, hydrogen_point }
import ./paint_token { paint_token, token_radius }
import ./pen { Pen, label }
import ./scene { PencilMark }

pub fn paint_pencil(pen: Pen, lattice: Lattice, pencil: [PencilMark], slides: [F64]) {
  for number, mark in pencil {
    at = hydrogen_point(lattice, mark.bond, slides[mark.bond])
    (text, size) = (if number == 0 { "?" } else { "{number}" }, type_size(number))
    if mark.is_guess {
      paint_guess(pen, text, at, size)
    } else {
      paint_token(pen, text, at, token_radius, colors.supposed, type_size: size)
    }
  }
}

fn paint_guess(pen: Pen, text: Str, at: Point, size: F64) {
  square(pen, at, token_radius, colors.supposed)
  square(pen, at, token_radius - 2.0, colors.dark)
  label(pen, text, at, size, colors.hydrogen)
}

// A trial can number every hydrogen on the sheet, so longer numbers get smaller type.
table type_size(number: Int) -> F64 {
  0..=9   => 17.5
  10..=99 => 14.5
  else    => 10.0
}

fn square(pen: Pen, at: Point, reach: F64, color: Str) {
  pen.fill_style = color
  pen.fill_rect(at.x - reach, at.y - reach, 2.0 * reach, 2.0 * reach)
}
