// Draws a trial's pencil hydrogens, as a suppose hint draws its own.
import browser
import ./colors
import ./lattice { Lattice }
import ./layout { Point, hydrogen_point }
import ./paint_hint { token_radius }
import ./pen { Pen, disc, label }
import ./scene { PencilMark }

pub fn paint_pencil(pen: Pen, lattice: Lattice, pencil: [PencilMark], slides: [F64]) {
  for number, mark in pencil {
    at = hydrogen_point(lattice, mark.bond, slides[mark.bond])
    if mark.is_guess {
      square(pen, at, token_radius, colors.supposed)
      square(pen, at, token_radius - 2.0, colors.ink)
    } else {
      disc(pen, at, token_radius, colors.supposed)
    }

    text = if number == 0 { "?" } else { "{number}" }
    label(
      pen,
      text,
      at,
      type_size(number),
      if mark.is_guess { colors.hydrogen } else { colors.ink },
    )
  }
}

table type_size(number: Int) -> F64 {
  0..=9   => 17.5
  10..=99 => 14.5
  else    => 10.0
}

fn square(pen: Pen, at: Point, reach: F64, color: Str) {
  pen.fill_style = color
  pen.fill_rect(at.x - reach, at.y - reach, 2.0 * reach, 2.0 * reach)
}
