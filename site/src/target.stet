// What's under a point of the picture.
import ./lattice { Lattice, Oxygen, Seat, Side }
import ./layout { Point, badge_radius, center, spacing }

// How far from an oxygen's center, and from a bond's line, a tap still counts.
const oxygen_reach = 18.0
const bond_reach = 27.0

pub type Target = oxygen(Oxygen) | seat(Seat) | badge(patch: Int)

pub fn nearest_oxygen(point: Point) -> Oxygen {
  Oxygen { column: nearest_line(point.x), row: nearest_line(point.y) }
}

fn nearest_line(position: F64) -> Int { (position / spacing).round().to_int_clamped(-99, 99) - 1 }

pub fn target_at(lattice: Lattice, badges: [Point], point: Point) -> Target? {
  if badges.find_where(badge => (badge - point).length() <= badge_radius) is some(patch) {
    return Target.badge(patch)
  }

  oxygen = nearest_oxygen(point)
  offset = point - center(oxygen)
  if not lattice.has(oxygen) or min(offset.x.abs(), offset.y.abs()) > bond_reach { return none }
  if offset.length() <= oxygen_reach { return Target.oxygen(oxygen) }
  Target.seat(lattice.seat(oxygen, main_side(offset)))
}

// The end of a bond that a point is on, even if a badge lies over it.
pub fn seat_under(lattice: Lattice, point: Point) -> Seat? {
  if target_at(lattice, [], point) is some(:seat(seat)) { seat } else { none }
}

pub fn main_side(offset: Point) -> Side {
  if offset.x.abs() > offset.y.abs() {
    if offset.x > 0.0 { :right } else { :left }
  } else {
    if offset.y > 0.0 { :down } else { :up }
  }
}
