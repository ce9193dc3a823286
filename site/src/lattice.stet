// The square grid: where its oxygens are, and how its bonds are numbered.
//
// Every oxygen has four bonds. Those on the rim lead out of the grid, to the ice around it.

pub type Width = Int where 1 <= it <= 12

pub data Lattice { width: Width }
pub data Oxygen { column: Int, row: Int }

pub type Axis = across | upright

// A bond's first end is its left or its upper one.
pub type End = first | second

// One of the two places on a bond where its hydrogen can sit.
pub data Seat { bond: Int, end: End }

pub table Side | dx: Int | dy: Int {
  up           | 0       | -1
  right        | 1       | 0
  down         | 0       | 1
  left         | -1      | 0
}

pub fn End.other(self) -> End {
  if self == :first { :second } else { :first }
}

pub fn Side.opposite(self) -> Side { Side.all[(Int(self) + 2) % 4] }

// The sides that a positive lean along an axis points to and from.
pub fn Axis.ahead(self) -> Side {
  if self == :across { :right } else { :down }
}

pub fn Axis.behind(self) -> Side {
  if self == :across { :left } else { :up }
}

// The seat at the other end of the same bond.
pub fn Seat.opposite(self) -> Seat { Seat { bond: @bond, end: @end.other() } }

pub fn Oxygen.neighbor(self, side: Side) -> Oxygen {
  Oxygen { column: @column + side.dx, row: @row + side.dy }
}

pub fn Lattice.bond_count(self) -> Size { 2 * @width * (@width + 1) }

pub fn Lattice.has(self, oxygen: Oxygen) -> Bool {
  0 <= oxygen.column < @width and 0 <= oxygen.row < @width
}

pub fn Lattice.has_bond(self, bond: Int) -> Bool { 0 <= bond < @bond_count() }

// All of the oxygens, in reading order.
pub fn Lattice.oxygens(self) -> List<Oxygen> {
  claim every oxygen: Oxygen { result.has(oxygen) == @has(oxygen) }

  all = List.filled_by(@width * @width, i => Oxygen { column: i % @width, row: i / @width })
  prove every oxygen: Oxygen {
    if @has(oxygen) { all[oxygen.row * @width + oxygen.column] == oxygen }
  }

  all
}

// The seat next to an oxygen on one of its sides. Bonds are numbered along each row, and then down
// each column.
pub fn Lattice.seat(self, oxygen: Oxygen, side: Side) -> Seat {
  require @has(oxygen)
  claim @has_bond(result.bond)

  left = oxygen.row * (@width + 1) + oxygen.column
  up = (@width + oxygen.column) * (@width + 1) + oxygen.row
  match side {
    :left => Seat { bond: left, end: :second }
    :right => Seat { bond: left + 1, end: :first }
    :up => Seat { bond: up, end: :second }
    :down => Seat { bond: up + 1, end: :first }
  }
}

pub fn Lattice.seats(self, oxygen: Oxygen) -> List<Seat> {
  require @has(oxygen)

  [@seat(oxygen, :up), @seat(oxygen, :right), @seat(oxygen, :down), @seat(oxygen, :left)]
}

pub fn Lattice.axis(self, bond: Int) -> Axis {
  if bond < @width * (@width + 1) { :across } else { :upright }
}

// The oxygen that a seat is next to. For the far end of a rim bond, that's outside the lattice.
pub fn Lattice.owner(self, seat: Seat) -> Oxygen {
  line = seat.bond / (@width + 1)
  place = seat.bond % (@width + 1) - (if seat.end == :first { 1 } else { 0 })
  match @axis(seat.bond) {
    :across => Oxygen { column: place, row: line }
    :upright => Oxygen { column: line - @width, row: place }
  }
}

// Which side of its owner a seat is on.
pub fn Lattice.side(self, seat: Seat) -> Side {
  if seat.end == :first { @axis(seat.bond).ahead() } else { @axis(seat.bond).behind() }
}

pub fn Lattice.is_on_rim(self, bond: Int) -> Bool {
  place = bond % (@width + 1)
  place == 0 or place == @width
}

// Two neighbors have the two ends of one bond, so its hydrogen is close to just one of them.
pub proof fn neighbors_share_a_bond(
  lattice: Lattice,
  oxygen: Oxygen,
  side: Side,
  neighbor: Oxygen,
) {
  require lattice.has(oxygen) and lattice.has(neighbor) and neighbor == oxygen.neighbor(side)
  claim lattice.seat(neighbor, side.opposite()) == lattice.seat(oxygen, side).opposite()
}

// No hydrogen is counted for two oxygens, or twice for one.
pub proof fn seats_are_not_shared(
  lattice: Lattice,
  a: Oxygen,
  a_side: Side,
  b: Oxygen,
  b_side: Side,
) {
  require lattice.has(a) and lattice.has(b)
  claim if lattice.seat(a, a_side) == lattice.seat(b, b_side) { a == b and a_side == b_side }
}
