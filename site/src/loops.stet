// Finds loops of bonds that could be reversed without changing any clue.
//
// Going round such a loop, each oxygen holds the next bond's hydrogen and not the last one's. If
// they all slide to the other end, each oxygen loses one and gains one, so it's still ice.
import ./clues { Patch }
import ./lattice { Oxygen, Seat, Side }
import ./sheet { Sheet }

// The search doubles in cost with each bond, and longer loops are rare.
const longest_loop = 14

// The seats that are taken now, in order round the loop.
pub data Loop { seats: List<Seat> }

pub fn Loop.reversed_in(self, ice: Sheet) -> Sheet {
  var changed = ice
  for seat in @seats { changed.put(seat.opposite()) }
  changed
}

// A loop may only use bonds that are open in `marks`, and has to leave each patch's lean as it is.
pub data LoopSearch { ice: read Sheet, marks: read Sheet, patches: [Patch] }

// Returns the shortest loop that passes through any of these bonds.
pub fn LoopSearch.shortest(self, bonds: [Int]) -> Loop? {
  for length in 4..=longest_loop by 2 {
    for bond in bonds {
      var path = Loop { seats: [try @ice.seat_on(bond)] }
      if @closes(edit path, length) { return path }
    }
  }

  none
}

// Tries to extend a path into a loop of this length, and leaves it as it was if there's none.
fn LoopSearch.closes(self, edit path: Loop, length: Int) -> Bool {
  lattice = @ice.lattice
  home = lattice.owner(path.seats[0])
  here = lattice.owner(path.seats[path.seats.size - 1].opposite())
  if not lattice.has(here) or distance(here, home) > length - path.seats.size { return false }
  if path.seats.size == length {
    changed = path.reversed_in(@ice)
    return @patches.all(patch => patch.is_met_by(changed))
  }

  for side in Side.all {
    seat = lattice.seat(here, side)
    if not @ice.has(seat) or not @marks.is_open(seat.bond) or path.seats.has(seat) { continue }
    path.seats.push(seat)
    if @closes(edit path, length) { return true }
    _ = path.seats.pop()
  }

  false
}

fn distance(a: Oxygen, b: Oxygen) -> Int { (a.column - b.column).abs() + (a.row - b.row).abs() }
