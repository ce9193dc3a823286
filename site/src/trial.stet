// Hydrogens that are tried out in pencil, over a game that stays as it is.
import ./game { Game }
import ./lattice { Oxygen, Seat }
import ./rule { Rule }

// The pencil is in the order that it was placed, so the first has the question mark.
pub type Trial { pub readonly ink: Game, pub readonly pencil: List<Seat> = [] }

pub fn Trial.start(take ink: Game) -> Trial? {
  if ink.is_frozen() or ink.has_red() { return none }
  Trial { ink }
}

// The game with the ink and the first `count` pencil hydrogens.
pub fn Trial.after(self, count: Int) -> Game {
  require 0 <= count <= @pencil.size

  var game = @ink
  game.place_all(@pencil[..count])
  game
}

// The game with the ink and all of the pencil, as the player sees it.
pub fn Trial.shown(self) -> Game { @after(@pencil.size) }

// The position in the pencil of a bond's hydrogen.
pub fn Trial.index_of(self, bond: Int) -> Int? { @pencil.find_where(seat => seat.bond == bond) }

// Lifts a pencil hydrogen, and all later ones, since they may rest on it.
pub fn Trial.lift(edit self, bond: Int) {
  if @index_of(bond) is some(index) { @pencil.truncate(index) }
}

// Pencils a hydrogen into this seat, unless it's there already, or is pinned or in ink.
pub fn Trial.place(edit self, seat: Seat) {
  if not @ink.marks.is_open(seat.bond) or @pencil.has(seat) { return }
  @lift(seat.bond)
  @pencil.push(seat)
}

pub fn Trial.place_all(edit self, seats: [Seat]) {
  for seat in seats { @place(seat) }
}

pub fn Trial.toggle(edit self, seat: Seat) {
  if @pencil.has(seat) { @lift(seat.bond) } else { @place(seat) }
}

// Takes a bond's hydrogen through its three places: this seat, the other end, and the middle.
pub fn Trial.cycle(edit self, seat: Seat) {
  if @index_of(seat.bond) is none { @place(seat) } else { @toggle(seat.opposite()) }
}

pub fn Trial.finish_oxygen(edit self, oxygen: Oxygen) {
  @place_all(@shown().finishing_seats(oxygen))
}

// The game that Keep leads to, or none while it's off.
pub fn Trial.kept(self) -> Game? {
  shown = @shown()
  if shown.has_red() { none } else { shown }
}

// Why a pencil hydrogen is where it is.
pub type Ground = supposed | forced(by: Rule) | guess

pub fn Trial.grounds(self) -> List<Ground> { List.filled_by(@pencil.size, index => @ground(index)) }

fn Trial.ground(self, index: Int) -> Ground {
  require 0 <= index < @pencil.size

  if index == 0 { return :supposed }
  rule = turned_red(@after(index), @pencil[index].opposite()) else return :guess
  :forced(rule)
}

// An oxygen that a hydrogen in this seat would turn red, or else a patch's lean. This runs for all
// of the pencil as a drag goes, so it looks only at the two ends of the bond.
fn turned_red(game: Game, seat: Seat) -> Rule? {
  var tried = game
  tried.place(seat)
  lattice = game.marks.lattice
  (near, far) = (lattice.owner(seat), lattice.owner(seat.opposite()))
  for oxygen in [near, far] {
    rule = Rule.oxygen(oxygen)
    if lattice.has(oxygen) and tried.breaks(rule) and not game.breaks(rule) { return rule }
  }

  for index, patch in game.puzzle.clues.patches {
    if not patch.oxygens.has(near) and not patch.oxygens.has(far) { continue }
    (across, upright) = (Rule.lean(index, :across), Rule.lean(index, :upright))
    if game.breaks(across) or game.breaks(upright) { continue }  // It's red already.
    if tried.breaks(across) { return across }
    if tried.breaks(upright) { return upright }
  }

  none
}

// The number of the first guess.
pub fn Trial.first_guess(self) -> Int? {
  for index in 0..@pencil.size {
    if @ground(index) is :guess { return index }
  }

  none
}

// The game with the ink, and the pencil as far as the first guess.
pub fn Trial.before_guessing(self) -> Game { @after(@first_guess() else @pencil.size) }

// The game that "So it's the other end" leads to, or none if that isn't offered.
pub fn Trial.concluded(self) -> Game? {
  if not @before_guessing().has_red() { return none }
  var game = @ink
  game.place(@pencil[0].opposite())
  game
}
