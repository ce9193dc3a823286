// These play Frost 1, which is drawn in board.tests.
import ./drawn { at }
import ./generator { generate }
import ./lattice { Lattice, Side }
import ./level { SheetName }

// A seat on Frost 1, by its place as a hint gives it.
pub fn seat_at(row: Int, column: Int, side: Side) -> Seat {
  Lattice { width: 4 }.seat(at(row, column), side)
}

pub fn inked(seats: [Seat]) -> Game {
  var game = Game(generate(SheetName { level: :frost, number: 1 }))
  game.place_all(seats)
  game
}

pub fn penciled(seats: [Seat], ink: [Seat] = []) -> Trial {
  var trial = Trial.start(inked(ink)) else panic("the ink is red or frozen")
  trial.place_all(seats)
  trial
}

// The first of these forces the other two, which turn patch A red.
pub fn dead_end() -> List<Seat> {
  [seat_at(1, 1, :down), seat_at(1, 2, :left), seat_at(2, 2, :up)]
}

test "a trial can start over wrong ink, but not on a red or a frozen sheet" {
  answer = inked([]).puzzle.answer
  whole = inked([]).marks.open_bonds().filter_map(bond => answer.seat_on(bond))
  expect Trial.start(inked(dead_end()[..2])) is not none
  expect Trial.start(inked(dead_end())) is none and Trial.start(inked(whole)) is none
}

test "pencil moves neither a pin nor ink" {
  var trial = penciled([], ink: [seat_at(3, 1, :down)])
  seat = each(seat_at(3, 1, :down), seat_at(4, 1, :up), seat_at(1, 1, :up), seat_at(1, 1, :left))
  each(trial.place(seat), trial.toggle(seat), trial.cycle(seat))
  expect trial.pencil.is_empty() and trial.shown() == inked([seat_at(3, 1, :down)])
}

test "lifting or moving a pencil hydrogen lifts all later ones, but sweeping it again doesn't" {
  (seats, index) = (dead_end(), each(0..3))
  var lifted = penciled(seats), moved = penciled(seats), swept = penciled(seats)
  lifted.toggle(seats[index])
  each(moved.toggle(seats[index].opposite()), moved.cycle(seats[index]))
  swept.place_all([seats[index]])
  expect lifted.pencil == seats[..index] and swept.pencil == seats
  expect moved.pencil == seats[..index] + [seats[index].opposite()]
}

test "cycling visits both ends and the middle" {
  var trial = penciled([])
  seat = seat_at(2, 2, :right)
  for end in [some(seat), some(seat.opposite()), none] {
    trial.cycle(seat)
    expect trial.shown().marks.seat_on(seat.bond) == end
  }
}

test "finishing an oxygen counts the pencil, and adds to it" {
  var trial = penciled([seat_at(1, 1, :right)])
  trial.finish_oxygen(at(1, 1))
  expect trial.pencil == [seat_at(1, 1, :right), seat_at(2, 1, :up)] and trial.ink.is_untouched()
}

test "Keep inks all of the pencil, unless something is red" {
  expect penciled(dead_end()[..2]).kept() == inked(dead_end()[..2])
  expect penciled(dead_end()).kept() is none
}

fn by_oxygen(row: Int, column: Int) -> Ground { :forced(:oxygen(at(row, column))) }

test "forced hydrogens that end in red settle the question mark, and nothing else" {
  trial = penciled(dead_end())
  expect trial.grounds() == [:supposed, by_oxygen(1, 1), by_oxygen(1, 2)]
  expect trial.concluded() == inked([seat_at(2, 1, :up)])
  expect penciled(dead_end()[..each(0..3)]).concluded() is none
}

test "a guess spoils the red that comes with it or after it, but not the red before it" {
  var seats = dead_end()
  number = each(1..=3)
  seats.insert(number, seat_at(3, 3, :right))
  expect penciled(seats).first_guess() == number
  expect (penciled(seats).concluded() is none) == (number < 3)

  hasty = penciled([seat_at(1, 1, :right), seat_at(2, 2, :up)])
  expect hasty.shown().has_red() and hasty.first_guess() == 1 and hasty.concluded() is none
}

test "the conclusion goes by the visible rules, even where wrong ink makes it wrong" {
  (wrong, right) = (seat_at(1, 1, :down), seat_at(1, 1, :right))
  expect inked([]).puzzle.answer.has(right)
  expect penciled([right], ink: [wrong]).concluded() == inked([wrong, seat_at(1, 2, :left)])
}

// The second of these is a guess, and forces the third, which turns an oxygen red.
pub fn bad_guess() -> List<Seat> {
  [seat_at(1, 1, :right), seat_at(3, 1, :right), seat_at(3, 1, :down)]
}

fn turned(seats: [Seat]) -> Trial {
  var trial = penciled(seats)
  trial.turn_guess()
  trial
}

test "a guess that led to red is settled at its other end, whatever was guessed after the red" {
  trial = turned(bad_guess() + each([], [seat_at(3, 3, :right)]))
  expect trial.pencil == [seat_at(1, 1, :right), seat_at(3, 2, :left)] and trial.ink.is_untouched()
  rule = Rule.oxygen(at(3, 1))
  expect trial.grounds()
    == [:supposed, :settled(Refutation { rule, marks: inked(bad_guess()).marks })]
  expect trial.first_guess() is none and not trial.shown().has_red()
}

test "no guess is turned while nothing is red, or if the red came before it" {
  seats = each([], bad_guess()[..2].list(), dead_end(), dead_end() + [seat_at(3, 3, :right)])
  expect penciled(seats).refuted_guess() is none and turned(seats) == penciled(seats)
}

test "of two guesses before the red, the later is turned, since the earlier may be right" {
  (right, seats) = (seat_at(3, 4, :left), bad_guess())
  trial = turned([seats[0], right, seats[1], seats[2]])
  expect trial.ink.puzzle.answer.has(right)
  expect trial.pencil == [seats[0], right, seats[1].opposite()] and trial.first_guess() == 1
}

test "a settled hydrogen stays so when it's swept again, but not once it's lifted or moved" {
  (seat, settled) = (seat_at(3, 2, :left), turned(bad_guess()))
  var swept = copy settled, redone = copy settled
  swept.place_all([seat, seat_at(3, 3, :right)])
  swept.toggle(seat_at(3, 3, :right))
  each(redone.toggle(seat), redone.toggle(seat.opposite()))
  redone.place(seat)
  expect swept == settled
  expect redone.pencil == settled.pencil and redone.grounds() == [:supposed, :guess]
}
