// Where the hydrogens are.
import ./lattice { Axis, End, Lattice, Oxygen, Seat, Side }

// A sum of steps to the right and down. A lean to the left or up is negative.
pub data Lean { right: Int = 0, down: Int = 0 }

pub fn Lean.along(self, axis: Axis) -> Int {
  if axis == :across { @right } else { @down }
}

// Each bond has one entry, for its one hydrogen. That's none while it waits in the middle.
pub type Sheet { pub readonly lattice: Lattice, pub readonly ends: List<End?> }
  claim @ends.size == @lattice.bond_count()

pub fn Sheet.new(lattice: Lattice) -> Sheet {
  Sheet { lattice, ends: List.filled(lattice.bond_count(), none) }
}

// Whether a hydrogen sits in this seat.
pub fn Sheet.has(self, seat: Seat) -> Bool {
  @lattice.has_bond(seat.bond) and @ends[seat.bond] == some(seat.end)
}

// Whether this bond's hydrogen has yet to be placed.
pub fn Sheet.is_open(self, bond: Int) -> Bool { @lattice.has_bond(bond) and @ends[bond] is none }

pub fn Sheet.is_full(self) -> Bool { @ends.all(end => end is not none) }

pub fn Sheet.open_count(self) -> Int { @ends.count(end => end is none) }

pub fn Sheet.open_bonds(self) -> List<Int> {
  List.filled_by(@ends.size, bond => bond).filter(bond => @is_open(bond))
}

pub fn Sheet.seat_on(self, bond: Int) -> Seat? { @ends[bond].map(end => Seat { bond, end }) }

pub fn Sheet.put(edit self, seat: Seat) { @ends[seat.bond] = seat.end }

pub fn Sheet.open(edit self, bond: Int) { @ends[bond] = none }

// Whether every hydrogen that's placed on `part` is in the same seat here.
pub fn Sheet.includes(self, part: Sheet) -> Bool {
  claim result
    == (@lattice == part.lattice
      and every bond in 0..@ends.size { part.ends[bond] is none or part.ends[bond] == @ends[bond] })

  if @lattice != part.lattice { return false }
  for bond, end in part.ends {
    if end is not none and end != @ends[bond] { return false }
  }

  true
}

// `includes` goes by bonds, and the claims about moves go by seats.
pub proof fn includes_by_seats(whole: Sheet, part: Sheet) {
  require whole.lattice == part.lattice
  claim whole.includes(part) == whole.has_seats_of(part)

  if whole.has_seats_of(part) {
    prove every bond in 0..part.ends.size {
      part.ends[bond] is none or part.ends[bond] == whole.ends[bond]
    } by {
      if part.ends[bond] is some(end) { has_seat(whole, part, Seat { bond, end }) }
    }
  }
}

pub spec fn Sheet.has_seats_of(self, part: Sheet) -> Bool {
  every seat: Seat {
    if part.has(seat) { @has(seat) }
  }
}

proof fn has_seat(whole: Sheet, part: Sheet, seat: Seat) {
  require whole.has_seats_of(part) and part.has(seat)
  claim whole.has(seat)
}

// This is 1 if the oxygen holds the hydrogen on that side, and otherwise 0.
pub fn Sheet.held_on(self, oxygen: Oxygen, side: Side) -> Int {
  require @lattice.has(oxygen)

  if @has(@lattice.seat(oxygen, side)) { 1 } else { 0 }
}

// How many hydrogens are close to an oxygen.
pub fn Sheet.held(self, oxygen: Oxygen) -> Int {
  require @lattice.has(oxygen)

  @held_on(oxygen, :up)
    + @held_on(oxygen, :right)
    + @held_on(oxygen, :down)
    + @held_on(oxygen, :left)
}

// This is 1 if the hydrogen on that side has gone to the neighbor, and otherwise 0.
pub spec fn Sheet.lost_on(self, oxygen: Oxygen, side: Side) -> Int {
  require @lattice.has(oxygen)

  if @has(@lattice.seat(oxygen, side).opposite()) { 1 } else { 0 }
}

// How many of an oxygen's four hydrogens have gone to its neighbors.
pub spec fn Sheet.lost(self, oxygen: Oxygen) -> Int {
  require @lattice.has(oxygen)

  @lost_on(oxygen, :up)
    + @lost_on(oxygen, :right)
    + @lost_on(oxygen, :down)
    + @lost_on(oxygen, :left)
}

// A molecule leans one step toward each of its hydrogens, so a straight one doesn't lean at all.
pub fn Sheet.lean(self, oxygen: Oxygen) -> Lean {
  require @lattice.has(oxygen)

  Lean {
    right: @held_on(oxygen, :right) - @held_on(oxygen, :left),
    down: @held_on(oxygen, :down) - @held_on(oxygen, :up),
  }
}

pub fn Sheet.total_lean(self, oxygens: [Oxygen]) -> Lean {
  require oxygens.all(oxygen => @lattice.has(oxygen))

  Lean {
    right: oxygens.sum(oxygen => @lean(oxygen).right),
    down: oxygens.sum(oxygen => @lean(oxygen).down),
  }
}

// The lean along an axis if every waiting hydrogen went left or up.
pub spec fn Sheet.least_lean(self, oxygens: [Oxygen], axis: Axis) -> Int {
  require oxygens.all(oxygen => @lattice.has(oxygen))
  claim result <= @total_lean(oxygens).along(axis)
  claim if @is_full() { result == @total_lean(oxygens).along(axis) }

  oxygens.sum(oxygen => @held_on(oxygen, axis.ahead()) - (1 - @lost_on(oxygen, axis.behind())))
}

// The lean along an axis if every waiting hydrogen went right or down.
pub spec fn Sheet.most_lean(self, oxygens: [Oxygen], axis: Axis) -> Int {
  require oxygens.all(oxygen => @lattice.has(oxygen))
  claim result >= @total_lean(oxygens).along(axis)
  claim if @is_full() { result == @total_lean(oxygens).along(axis) }

  oxygens.sum(oxygen => (1 - @lost_on(oxygen, axis.ahead())) - @held_on(oxygen, axis.behind()))
}

// The ice rule: every hydrogen is placed, and every oxygen holds exactly two.
pub fn Sheet.is_ice(self) -> Bool {
  claim result
    == (@is_full() and every oxygen: Oxygen {
      if @lattice.has(oxygen) { @held(oxygen) == 2 }
    })

  for row in 0..@lattice.width {
    for column in 0..@lattice.width {
      if @held(Oxygen { column, row }) != 2 { return false }
    }
  }

  @is_full()
}
