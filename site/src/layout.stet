// Where things are in the picture. Oxygens are `spacing` units apart, and the picture ends at the
// oxygens of the surrounding ice.
import ./clues { Clues, Patch }
import ./lattice { Lattice, Oxygen, Seat }
import ./sheet { Lean }

pub const spacing = 100.0
pub const badge_radius = 25.0
pub const tag_radius = 11.5

// How far a hydrogen slides from the middle of its bond to a seat.
const slide_length = 21.0

// How far a badge is drawn toward its own patch from the middle of its square.
const badge_nudge = 0.14

// How far a tag is from the middle of its badge, so that it overlaps the edge but not the digits.
const tag_distance = 33.5

// How far a letter is from its oxygen, both across and up or down.
const letter_offset = 23.0

pub data Point { x: F64 = 0.0, y: F64 = 0.0 }
pub Point is vector

pub fn Point.length(self) -> F64 { (@x * @x + @y * @y).sqrt() }

pub fn Point.with_length(self, length: F64) -> Point { self * (length / @length()) }

// The same length, a quarter turn clockwise.
pub fn Point.turned(self) -> Point { Point { x: -@y, y: @x } }

pub fn Point.toward(self, other: Point, share: F64) -> Point { self + (other - self) * share }

// The two barbs of an arrow, with its tip between them.
pub fn arrow_head(from: Point, to: Point, size: F64) -> List<Point> {
  back = (from - to).with_length(size)
  [to + back + back.turned(), to, to + back - back.turned()]
}

pub fn direction(lean: Lean) -> Point { Point { x: F64(lean.right), y: F64(lean.down) } }

pub fn picture_width(lattice: Lattice) -> F64 { F64(lattice.width + 1) * spacing }

pub fn center(oxygen: Oxygen) -> Point {
  Point { x: F64(oxygen.column + 1), y: F64(oxygen.row + 1) } * spacing
}

pub fn bond_ends(lattice: Lattice, bond: Int) -> (Point, Point) {
  (
    center(lattice.owner(Seat { bond, end: :first })),
    center(lattice.owner(Seat { bond, end: :second })),
  )
}

// A slide runs from -1 at a bond's first seat to 1 at its second.
pub fn slide_of(seat: Seat) -> F64 {
  if seat.end == :first { -1.0 } else { 1.0 }
}

pub fn hydrogen_point(lattice: Lattice, bond: Int, slide: F64) -> Point {
  (first, second) = bond_ends(lattice, bond)
  first.toward(second, 0.5 + slide * slide_length / spacing)
}

pub fn seat_point(lattice: Lattice, seat: Seat) -> Point {
  hydrogen_point(lattice, seat.bond, slide_of(seat))
}

// A square between bonds is named by the oxygen at its lower right. These are its four oxygens.
fn corners(square: Oxygen) -> List<Oxygen> {
  [square, square.neighbor(:left), square.neighbor(:up), square.neighbor(:up).neighbor(:left)]
}

// Each patch's badge gets a square of its own, as deep in that patch and as far from the others as
// it can be.
fn badge_squares(clues: Clues) -> List<Oxygen> {
  var used = List<Oxygen>()
  for patch in clues.patches {
    squares = patch.oxygens.flat_map(oxygen => corners(oxygen.neighbor(:right).neighbor(:down)))
    square = squares.max_by(option => (not used.has(option), fitness(option, patch, clues)))
      else panic("a patch has oxygens")
    used.push(square)
  }

  used
}

pub fn badge_points(clues: Clues) -> List<Point> {
  var points = List<Point>()
  for patch, square in badge_squares(clues) {
    own = corners(square).filter(oxygen => clues.patch_at(oxygen) == patch)
    points.push(middle(corners(square)).toward(middle(own), badge_nudge))
  }

  points
}

// A badge that overlaps another patch has a tag with its own patch's letter. That lies over one of
// its own patch's corners, as far from the badge's point as it can.
pub fn tag_points(clues: Clues) -> List<Point?> {
  badges = badge_points(clues)
  var points = List<Point?>()
  for patch, square in badge_squares(clues) {
    (around, lean) = (corners(square), direction(clues.patches[patch].lean))
    own = around.filter(oxygen => clues.patch_at(oxygen) == patch).map(center)
    corner = own.max_by(at => (at - middle(around) - lean).length())
      else panic("a badge is on its own patch")
    is_shared = around.count(oxygen => clues.patch_at(oxygen) is not none) > own.size
    way = corner.toward(middle(around), letter_offset / (spacing / 2.0)) - badges[patch]
    points.push(if is_shared { badges[patch] + way.with_length(tag_distance) } else { none })
  }

  points
}

fn fitness(square: Oxygen, patch: Patch, clues: Clues) -> Int {
  corners(square).sum(oxygen => {
    if patch.oxygens.has(oxygen) { 3 } else if clues.patch_at(oxygen) is none { 0 } else { -2 }
  })
}

// Each patch's letter stands inside its outline, at a corner of one of its oxygens. It takes the
// first corner that leads to a square with no badge in it.
pub fn letter_points(clues: Clues) -> List<Point> {
  badges = badge_points(clues)
  ways = [(-1.0, -1.0), (1.0, -1.0), (-1.0, 1.0), (1.0, 1.0)].map(((x, y)) => Point { x, y })
  clues.patches.map(patch => {
    for oxygen in patch.oxygens {
      for way in ways {
        square = center(oxygen) + way * (spacing / 2.0)
        if badges.all(badge => (badge - square).length() > spacing / 2.0) {
          return center(oxygen) + way * letter_offset
        }
      }
    }

    panic("every patch on a numbered sheet has room for its letter")
  })
}

pub fn middle(oxygens: [Oxygen]) -> Point {
  var total = Point {}
  for oxygen in oxygens { total = total + center(oxygen) }
  total / F64(oxygens.size)
}
