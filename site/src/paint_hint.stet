// Draws a hint over the sheet. Whatever is marked here, hint_places.stet has to put into words.
import browser
import ./clues { Clues }
import ./colors
import ./hint { Hint, run_oxygens }
import ./lattice { Lattice, Oxygen, Seat, Side }
import ./layout { Point, center, seat_point, spacing }
import ./paint_atoms { oxygen_radius }
import ./paint_token { paint_token, token_radius }
import ./pen { Pen, line, ring }
import ./rule { Rule }
import ./step { Link, Step }

pub fn paint_hint(pen: Pen, hint: Hint, clues: Clues) {
  match hint {
    :mistakes(seats) => for seat in seats {
      ring(pen, seat_point(clues.lattice(), seat), 14.0, colors.alarm, 3.5)
    }
    :steps(steps) => {
      paint_reason(pen, steps, clues)
      for step in steps {
        ring(pen, seat_point(clues.lattice(), step.seat), 9.5, colors.hint, 3.5)
      }
    }
  }
}

fn paint_reason(pen: Pen, steps: [Step], clues: Clues) {
  match steps[0].reason {
    :rule(:oxygen(_)) => for index, oxygen in run_oxygens(steps) {
      paint_token(pen, "{index + 1}", center(oxygen), oxygen_radius, colors.hint)
    }
    :rule(rule) => paint_boundary(pen, rule.oxygens(clues), colors.hint)
    :chain(links, broken) => {
      paint_broken(pen, broken, clues)
      paint_chain(pen, clues.lattice(), steps[0].seat.opposite(), links)
    }
  }
}

fn paint_broken(pen: Pen, broken: Rule, clues: Clues) {
  if broken is :oxygen(oxygen) {
    paint_token(pen, "×", center(oxygen), oxygen_radius, colors.alarm)
  } else {
    paint_boundary(pen, broken.oxygens(clues), colors.alarm)
  }
}

fn paint_chain(pen: Pen, lattice: Lattice, supposed: Seat, links: [Link]) {
  paint_token(pen, "?", seat_point(lattice, supposed), token_radius, colors.supposed)
  for index, link in links {
    paint_token(pen, "{index + 1}", seat_point(lattice, link.seat), token_radius, colors.supposed)
  }
}

// The line passes through the middle of each bond that leaves the group.
fn paint_boundary(pen: Pen, inside: [Oxygen], color: Str) {
  pen.set_line_dash([5.0, 7.5])
  for oxygen in inside {
    for side in Side.all.filter(it => not inside.has(oxygen.neighbor(it))) {
      outward = Point { x: F64(side.dx), y: F64(side.dy) } * (spacing / 2.0)
      crossing = center(oxygen) + outward
      line(pen, [crossing - outward.turned(), crossing + outward.turned()], color, 3.0)
    }
  }

  pen.set_line_dash(List<F64>())
}
