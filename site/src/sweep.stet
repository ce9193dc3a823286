// A sweep follows the pointer in strides, and pushes along each hydrogen that it passes.
import ./lattice { Lattice, Oxygen, Seat }
import ./layout { Point, center }
import ./target { main_side, nearest_oxygen, seat_under }

// A stride is this many of the screen's pixels, but within limits in the picture's units. The
// longest is too short to step over a bond.
const stride_pixels = 10.0
const shortest_stride = 6.0
const longest_stride = 25.0

// A stride pushes only in the middle of a bond, so that it can cut a corner or overshoot a little.
const corner_slack = 27.0

// A stride pushes only if it goes this many times as far along the bond as across it, which is
// within 34 degrees. So a drag along a diagonal moves nothing, even if it wavers.
const least_straightness = 1.5

// `pushes` has the seat that each push filled, in order. It has begun once it has taken a stride.
pub type Sweep {
  stride: F64,
  reached: Point,
  pub readonly has_begun: Bool = false,
  pub readonly pushes: List<Seat> = [],
}

// `pixel` is the width of one of the screen's pixels, in the picture's units.
pub fn Sweep.new(start: Point, pixel: F64) -> Sweep {
  Sweep { stride: (stride_pixels * pixel).clamp(shortest_stride, longest_stride), reached: start }
}

pub fn Sweep.move_to(edit self, lattice: Lattice, point: Point) {
  while (point - @reached).length() >= @stride {
    movement = (point - @reached).with_length(@stride)
    if pushed_seat(lattice, @reached + movement / 2.0, movement) is some(seat)
        and @pushes.last() != seat {
      @pushes.push(seat)
    }

    @reached = @reached + movement
    @has_begun = true
  }
}

// A push goes the way that the sweep does, out of one oxygen and into the next.
pub fn Sweep.has_left(self, lattice: Lattice, oxygen: Oxygen) -> Bool {
  @pushes.any(seat => lattice.owner(seat.opposite()) == oxygen)
}

pub fn Sweep.has_entered(self, lattice: Lattice, oxygen: Oxygen) -> Bool {
  @pushes.any(seat => lattice.owner(seat) == oxygen)
}

// If a movement at this point runs along a bond, returns the seat that it's heading for.
fn pushed_seat(lattice: Lattice, point: Point, movement: Point) -> Seat? {
  near = try seat_under(lattice, point)
  offset = point - center(nearest_oxygen(point))
  if max(offset.x.abs(), offset.y.abs()) < corner_slack { return none }
  (x, y) = (movement.x.abs(), movement.y.abs())
  if max(x, y) < least_straightness * min(x, y) { return none }
  if main_side(movement) == main_side(offset) { return near.opposite() }
  if main_side(movement) == main_side(offset).opposite() { near } else { none }
}
