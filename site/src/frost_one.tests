// Frost 1, which most tests play, and some ways to play it.
import ./drawn { Place, at, sheet_from }
import ./game { Game }
import ./generator { generate }
import ./lattice { Lattice, Seat }
import ./level { SheetName }
import ./trial { Trial }

const grid = Lattice { width: 4 }

test "this is Frost 1's answer, with each arrow pointing to where a hydrogen sits" {
  answer = sheet_from("""
    + ^   v   ^   ^
    > O < O > O < O <
      v   ^   v   ^
    < O > O > O > O <
      ^   ^   v   v
    > O > O < O > O >
      ^   v   ^   v
    > O > O > O < O <
      ^   v   v   v
    """)
  expect inked([]).puzzle.answer == answer
}

// The first of these forces the other two, which turn patch A red.
pub const dead_end: List<Place> = [(1, 1, :down), (1, 2, :left), (2, 2, :up)]

// The second of these is a guess, and forces the third, which turns an oxygen red.
pub const bad_guess: List<Place> = [(1, 1, :right), (3, 1, :right), (3, 1, :down)]

// The right place of each hydrogen that isn't pinned.
pub fn whole_answer() -> List<Place> {
  game = inked([])
  game.marks.open_bonds()
    .filter_map(bond => game.puzzle.answer.seat_on(bond))
    .map(seat => (grid.owner(seat).row + 1, grid.owner(seat).column + 1, grid.side(seat)))
}

pub fn seat_at(place: Place) -> Seat {
  (row, column, side) = place
  grid.seat(at(row, column), side)
}

pub fn seats_at(places: [Place]) -> List<Seat> { places.map(seat_at) }

pub fn inked(places: [Place]) -> Game {
  var game = Game(generate(SheetName { level: :frost, number: 1 }))
  game.place_all(seats_at(places))
  game
}

pub fn penciled(places: [Place], ink: [Place] = []) -> Trial {
  var trial = Trial.start(inked(ink)) else panic("the ink is red or frozen")
  trial.place_all(seats_at(places))
  trial
}
