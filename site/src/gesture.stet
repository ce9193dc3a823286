// What a press on the picture means. It can move hydrogens in two ways:
//
// - It sweeps along each one that it passes, a stride at a time (sweep.stet).
// - It carries one to the place where it's let go. A sweep alone would miss that, since on a small
//   screen a place is less than a stride from the middle of its bond.
//
// A press that does neither is a tap.
import ./lattice { Lattice, Seat }
import ./layout { Point, seat_point }
import ./position { Move }
import ./sweep { Sweep }
import ./target { Target, seat_under }

// A point is at a hydrogen's place if it's this close, which is half of the way to the middle.
const place_reach = 10.5

// How far a click may always slip, in the screen's pixels.
const slip_pixels = 3.0

// A press that hasn't ended. `carried_to` is where it would leave a hydrogen if it were let go now.
pub type Stroke {
  pub readonly pointer: Int,
  pressed: Target?,
  sweep: Sweep,
  trail: Trail,
  carried_to: Seat? = none,
}

// `pixel` is the width of one of the screen's pixels, in the picture's units.
pub fn Stroke.new(pointer: Int, pressed: Target?, start: Point, pixel: F64) -> Stroke {
  trail = Trail { points: [start], slip: slip_pixels * pixel }
  Stroke { pointer, pressed, sweep: Sweep(start, pixel), trail }
}

pub fn Stroke.move_to(edit self, lattice: Lattice, point: Point) {
  @sweep.move_to(lattice, point)
  @trail.points.push(point)
  @carried_to = @seat_carried_to(lattice, point)
}

pub fn Stroke.is_tap(self) -> Bool { not @sweep.has_begun and @carried_to is none }

// The seats that it would fill if it ended here. It has each push in turn, since pencil is
// numbered.
pub fn Stroke.pushes(self) -> List<Seat> {
  swept = @sweep.pushes
  if @carried_to is some(seat) and swept.last() != seat { swept + [seat] } else { swept }
}

// The move that it makes if it's let go here.
pub fn Stroke.move(self) -> Move? {
  if not @is_tap() { return Move.sweep(@pushes()) }
  match @pressed {
    some(:seat(seat)) => Move.toggle(seat)
    some(:oxygen(oxygen)) => Move.finish(oxygen)
    else => none
  }
}

// The seat at this point, if the press has brought its hydrogen there. It has if it came to the
// place from elsewhere, or crossed the bond's middle in less than a stride.
fn Stroke.seat_carried_to(self, lattice: Lattice, point: Point) -> Seat? {
  seat = try seat_under(lattice, point)
  has_arrived = @trail.arrives_at(seat_point(lattice, seat))
  has_crossed = not @sweep.has_begun and @trail.passes_over(lattice, seat.opposite())
  if @has_hold(lattice, seat) and (has_arrived or has_crossed) { seat } else { none }
}

// Whether the press has this seat's hydrogen with it. It has one that it swept here and overshot,
// and the one that it began on, unless it has come round a loop.
fn Stroke.has_hold(self, lattice: Lattice, seat: Seat) -> Bool {
  if @sweep.pushes.has(seat) { return true }
  began_on_it = @pressed is some(:seat(first)) and first.bond == seat.bond
  began_on_it and not @has_looped_to(lattice, seat)
}

// Whether it went on through the oxygen at the bond's other end, and has come back by this seat's.
// It left the hydrogen at that other end, and mustn't pull it back.
fn Stroke.has_looped_to(self, lattice: Lattice, seat: Seat) -> Bool {
  (near, far) = (lattice.owner(seat), lattice.owner(seat.opposite()))
  @sweep.has_left(lattice, far) and @sweep.has_entered(lattice, near)
}

// Every point that a press has been at, and how far from the first it may slip as a click.
data Trail { points: List<Point>, slip: F64 }

// Whether it ends at this place, and came from elsewhere by more than a slip.
fn Trail.arrives_at(self, place: Point) -> Bool {
  (start, end) = (@points[0], @points[@points.size - 1])
  (end - place).length() <= place_reach
    and @points.any(it => (it - place).length() > place_reach)
    and @points.any(it => (it - start).length() > @slip)
}

fn Trail.passes_over(self, lattice: Lattice, seat: Seat) -> Bool {
  @points.any(it => seat_under(lattice, it) == seat)
}
