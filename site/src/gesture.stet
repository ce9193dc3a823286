// What a tap or a drag on the picture means.
import ./lattice { Lattice, Oxygen, Seat, Side }
import ./layout { Point, badge_radius, center, seat_point, spacing }

// How far from an oxygen's center, and from a bond's line, a tap still counts.
const oxygen_reach = 18.0
const bond_reach = 27.0

// A drag pushes only in the middle of a bond, so that it can cut a corner or overshoot a little.
const corner_slack = 27.0

// A point is at a hydrogen's place if it's this close, which is half of the way to the middle.
const place_reach = 10.5

// In the screen's pixels, how far a click may always slip, and how far a sweep goes at each step.
const slip_pixels = 3.0
const stride_pixels = 10.0

pub type Target = oxygen(Oxygen) | seat(Seat) | badge(patch: Int)

pub fn nearest_oxygen(point: Point) -> Oxygen {
  Oxygen { column: nearest_line(point.x), row: nearest_line(point.y) }
}

fn nearest_line(position: F64) -> Int { (position / spacing).round().to_int_clamped(-99, 99) - 1 }

pub fn target_at(lattice: Lattice, badges: [Point], point: Point) -> Target? {
  if badges.find_where(badge => (badge - point).length() <= badge_radius) is some(patch) {
    return Target.badge(patch)
  }

  oxygen = nearest_oxygen(point)
  offset = point - center(oxygen)
  if not lattice.has(oxygen) or min(offset.x.abs(), offset.y.abs()) > bond_reach { return none }
  if offset.length() <= oxygen_reach { return Target.oxygen(oxygen) }
  Target.seat(lattice.seat(oxygen, main_side(offset)))
}

fn main_side(offset: Point) -> Side {
  if offset.x.abs() > offset.y.abs() {
    if offset.x > 0.0 { :right } else { :left }
  } else {
    if offset.y > 0.0 { :down } else { :up }
  }
}

// A press that hasn't ended. Each time that it has moved by a stride, it sweeps the hydrogen that
// it's passing along with it. On a small screen a place is less than a stride from the middle of
// its bond, so where the press has got to counts too.
pub type Stroke {
  pub readonly pointer: Int,
  pub readonly pressed: Target?,
  path: List<Point>,
  pixel: F64,
  reached: Point,
  is_sweeping: Bool = false,
  swept: List<Seat> = [],
  dropped: Seat? = none,
}

// `pixel` is the width of one of the screen's pixels, in the picture's units.
pub fn Stroke.new(pointer: Int, pressed: Target?, start: Point, pixel: F64) -> Stroke {
  Stroke { pointer, pressed, path: [start], pixel, reached: start }
}

pub fn Stroke.is_tap(self) -> Bool { not @is_sweeping and @dropped is none }

// The seats that it would fill if it ended here. It has each push in turn, since pencil is
// numbered.
pub fn Stroke.pushes(self) -> List<Seat> {
  if @dropped is some(seat) and @swept.last() != seat { @swept + [seat] } else { @swept }
}

pub fn Stroke.move_to(edit self, lattice: Lattice, point: Point) {
  // The stride is kept short enough that no bond can be stepped over.
  stride = (stride_pixels * @pixel).clamp(6.0, 25.0)
  while (point - @reached).length() >= stride {
    movement = (point - @reached).with_length(stride)
    if pushed_seat(lattice, @reached + movement / 2.0, movement) is some(seat)
        and @swept.last() != seat {
      @swept.push(seat)
    }

    @reached = @reached + movement
    @is_sweeping = true
  }

  @path.push(point)
  @dropped = @dragged_to(lattice, point)
}

// The seat at this point, if the press has dragged its hydrogen there. It has if it came to the
// place from elsewhere by more than a slip, or crossed the bond's middle in less than a stride.
fn Stroke.dragged_to(self, lattice: Lattice, point: Point) -> Seat? {
  :seat(seat) = try target_at(lattice, [], point) else return none
  place = seat_point(lattice, seat)
  has_arrived = (point - place).length() <= place_reach
    and @path.any(it => (it - place).length() > place_reach)
    and @path.any(it => (it - @path[0]).length() > slip_pixels * @pixel)
  has_crossed =
    not @is_sweeping and @path.any(it => target_at(lattice, [], it) == some(:seat(seat.opposite())))
  if @has_hold(lattice, seat) and (has_arrived or has_crossed) { seat } else { none }
}

// Whether the press has this seat's hydrogen with it. It has one that it swept here and overshot,
// and the one that it began on, unless it left by the other end and has come round a loop.
fn Stroke.has_hold(self, lattice: Lattice, seat: Seat) -> Bool {
  if @swept.has(seat) { return true }
  some(:seat(first)) = @pressed else return false
  has_looped = @swept.any(it => lattice.owner(it.opposite()) == lattice.owner(seat.opposite()))
    and @swept.any(it => lattice.owner(it) == lattice.owner(seat))
  first.bond == seat.bond and not has_looped
}

// If a movement at this point runs along a bond, returns the seat that it's heading for.
fn pushed_seat(lattice: Lattice, point: Point, movement: Point) -> Seat? {
  :seat(near) = try target_at(lattice, [], point) else return none
  offset = point - center(nearest_oxygen(point))
  if max(offset.x.abs(), offset.y.abs()) < corner_slack { return none }
  (x, y) = (movement.x.abs(), movement.y.abs())
  if max(x, y) < 1.5 * min(x, y) { return none }
  if main_side(movement) == main_side(offset) { return near.opposite() }
  if main_side(movement) == main_side(offset).opposite() { near } else { none }
}
