// Finds a boundary that's worth counting across.
import ./lattice { Oxygen, Side }
import ./sheet { Sheet }

// Returns the smallest group of oxygens, of at most `largest`, for which the open bonds that leave
// it all have their hydrogens on the same side. Counting then settles every one of those bonds.
// The answer only says where to look, and the count itself doesn't depend on it.
pub fn smallest_boundary(marks: Sheet, answer: Sheet, largest: Int) -> List<Oxygen>? {
  var best: List<Oxygen>? = none
  for start in marks.lattice.oxygens() {
    for follows_held in [true, false] {
      limit = best.map(found => found.size - 1) else largest
      inside = flood(marks, answer, start, follows_held, limit) else continue
      if has_open_crossing(marks, inside) { best = inside }
    }
  }

  best
}

// Spreads from `start` along the open bonds whose hydrogens each oxygen holds, or along those that
// it doesn't. Gives up if that reaches more than `limit` oxygens.
fn flood(
  marks: Sheet,
  answer: Sheet,
  start: Oxygen,
  follows_held: Bool,
  limit: Int,
) -> List<Oxygen>? {
  var inside: List<Oxygen> = [start], next = 0
  while next < inside.size {
    if inside.size > limit { return none }
    oxygen = inside[next]
    for side in Side.all {
      seat = marks.lattice.seat(oxygen, side)
      if not marks.is_open(seat.bond) or answer.has(seat) != follows_held { continue }
      neighbor = oxygen.neighbor(side)
      if not marks.lattice.has(neighbor) { return none }
      if not inside.has(neighbor) { inside.push(neighbor) }
    }

    next += 1
  }

  inside
}

fn has_open_crossing(marks: Sheet, inside: [Oxygen]) -> Bool {
  inside.any(oxygen => Side.all.any(side => {
    marks.is_open(marks.lattice.seat(oxygen, side).bond) and not inside.has(oxygen.neighbor(side))
  }))
}
