// A tally says that exactly so many of some seats hold a hydrogen. The ice rule, a patch's lean and
// the count across a boundary can all be put that way, so one piece of reasoning serves all three.
import ./lattice { Seat }
import ./sheet { Sheet }

// A seat that's listed twice counts twice.
pub data Tally { seats: List<Seat> = [], wanted: Int = 0 }

pub fn Tally.taken(self, sheet: Sheet) -> Int { @seats.count(seat => sheet.has(seat)) }

// How many of the seats are taken or still could be.
pub fn Tally.possible(self, sheet: Sheet) -> Int {
  @seats.count(seat => not sheet.has(seat.opposite()))
}

pub spec fn Tally.holds_in(self, sheet: Sheet) -> Bool { @taken(sheet) == @wanted }

// Whether the hydrogens placed so far have already put the total out of reach.
pub fn Tally.is_broken_by(self, marks: Sheet) -> Bool {
  claim if result {
    every sheet: Sheet {
      if sheet.includes(marks) { not @holds_in(sheet) }
    }
  }

  @taken(marks) > @wanted or @possible(marks) < @wanted
}

// Whether the total would be out of reach if this seat's hydrogen sat at the other end.
pub fn Tally.forces(self, marks: Sheet, seat: Seat) -> Bool {
  claim if result {
    every sheet: Sheet {
      if sheet.includes(marks) and @holds_in(sheet) { not sheet.has(seat.opposite()) }
    }
  }

  least = @seats.count(other => other == seat.opposite() or marks.has(other))
  most = @seats.count(other => other != seat and not marks.has(other.opposite()))
  least > @wanted or most < @wanted
}

// Adds a seat. If the other end of its bond is listed, the two cancel, since they hold one hydrogen
// between them wherever it sits.
fn Tally.add_seat(edit self, seat: Seat) {
  claim every sheet: Sheet {
    if sheet.is_full() and sheet.lattice.has_bond(seat.bond) {
      @taken(sheet) - @wanted
        == old @taken(sheet) - old @wanted + (if sheet.has(seat) { 1 } else { 0 })
    }
  }

  if @seats.find(seat.opposite()) is some(at) {
    _ = @seats.remove(at)
    @wanted -= 1
  } else {
    @seats.push(seat)
  }
}

// Adds another tally's seats and total to this one's.
pub fn Tally.add(edit self, other: Tally) {
  claim every sheet: Sheet {
    if sheet.is_full() and other.seats.all(seat => sheet.lattice.has_bond(seat.bond)) {
      @taken(sheet) - @wanted == old @taken(sheet) - old @wanted + other.taken(sheet) - other.wanted
    }
  }

  for at, seat in other.seats {
    invariant every sheet: Sheet {
      if sheet.is_full() and other.seats.all(each => sheet.lattice.has_bond(each.bond)) {
        @taken(sheet) - @wanted
          == old @taken(sheet) - old @wanted + other.seats[..at].count(each => sheet.has(each))
      }
    }

    @add_seat(seat)
  }

  @wanted += other.wanted
}
