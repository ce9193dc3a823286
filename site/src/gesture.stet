// What a tap or a drag on the picture means.
import ./lattice { Lattice, Oxygen, Seat, Side }
import ./layout { Point, badge_radius, center, spacing }

// How far from an oxygen's center, and from a bond's line, a tap still counts.
const oxygen_reach = 18.0
const bond_reach = 27.0

// A drag pushes only in the middle of a bond, so that it can cut a corner or overshoot a little.
const corner_slack = 27.0

pub type Target = oxygen(Oxygen) | seat(Seat) | badge(patch: Int)

pub fn nearest_oxygen(point: Point) -> Oxygen {
  Oxygen { column: nearest_line(point.x), row: nearest_line(point.y) }
}

fn nearest_line(position: F64) -> Int { (position / spacing).round().to_int_clamped(-99, 99) - 1 }

pub fn target_at(lattice: Lattice, badges: [Point], point: Point) -> Target? {
  if badges.find_where(badge => (badge - point).length() <= badge_radius) is some(patch) {
    return Target.badge(patch)
  }

  oxygen = nearest_oxygen(point)
  offset = point - center(oxygen)
  if not lattice.has(oxygen) or min(offset.x.abs(), offset.y.abs()) > bond_reach { return none }
  if offset.length() <= oxygen_reach { return Target.oxygen(oxygen) }
  Target.seat(lattice.seat(oxygen, main_side(offset)))
}

fn main_side(offset: Point) -> Side {
  if offset.x.abs() > offset.y.abs() {
    if offset.x > 0.0 { :right } else { :left }
  } else {
    if offset.y > 0.0 { :down } else { :up }
  }
}

// A press that hasn't ended. It's a tap until it has moved by a stride, and then it sweeps the
// hydrogens that it passes along with it. `swept` has every push in turn, since pencil is numbered.
pub type Stroke {
  pub readonly pointer: Int,
  pub readonly start: Point,
  pub readonly is_tap: Bool = true,
  pub readonly swept: List<Seat> = [],
  reached: Point,
  stride: F64,
}

// The stride is kept short enough that no bond can be stepped over.
pub fn Stroke.new(pointer: Int, start: Point, stride: F64) -> Stroke {
  Stroke { pointer, start, reached: start, stride: stride.clamp(6.0, 25.0) }
}

pub fn Stroke.move_to(edit self, lattice: Lattice, point: Point) {
  while (point - @reached).length() >= @stride {
    movement = (point - @reached).with_length(@stride)
    if pushed_seat(lattice, @reached + movement / 2.0, movement) is some(seat)
        and @swept.last() != seat {
      @swept.push(seat)
    }

    @reached = @reached + movement
    @is_tap = false
  }
}

// If a movement at this point runs along a bond, returns the seat that it's heading for.
fn pushed_seat(lattice: Lattice, point: Point, movement: Point) -> Seat? {
  :seat(near) = try target_at(lattice, [], point) else return none
  offset = point - center(nearest_oxygen(point))
  if max(offset.x.abs(), offset.y.abs()) < corner_slack { return none }
  (x, y) = (movement.x.abs(), movement.y.abs())
  if max(x, y) < 1.5 * min(x, y) { return none }
  if main_side(movement) == main_side(offset) { return near.opposite() }
  if main_side(movement) == main_side(offset).opposite() { near } else { none }
}
