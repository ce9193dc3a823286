// These play Frost 1, which is drawn in frost_one.tests.
import ./drawn { Place, at }
import ./frost_one { bad_guess, dead_end, inked, penciled, seat_at, seats_at, whole_answer }

test "a trial can start over wrong ink, but not on a red or a frozen sheet" {
  expect Trial.start(inked(dead_end[..2])) is not none
  expect Trial.start(inked(dead_end)) is none and Trial.start(inked(whole_answer())) is none
}

test "pencil moves neither a pin nor ink" {
  var trial = penciled([], ink: [(3, 1, :down)])
  seat = seat_at(each((3, 1, :down), (4, 1, :up), (1, 1, :up), (1, 1, :left)))
  each(trial.place(seat), trial.toggle(seat), trial.cycle(seat))
  expect trial.pencil.is_empty() and trial.shown() == inked([(3, 1, :down)])
}

test "lifting or moving a pencil hydrogen lifts all later ones, but sweeping it again doesn't" {
  (seats, index) = (seats_at(dead_end), each(0..3))
  var lifted = penciled(dead_end), moved = penciled(dead_end), swept = penciled(dead_end)
  lifted.toggle(seats[index])
  each(moved.toggle(seats[index].opposite()), moved.cycle(seats[index]))
  swept.place_all([seats[index]])
  expect lifted.seats() == seats[..index] and swept.seats() == seats
  expect moved.seats() == seats[..index] + [seats[index].opposite()]
}

test "cycling visits both ends and the middle" {
  var trial = penciled([])
  seat = seat_at((2, 2, :right))
  for end in [some(seat), some(seat.opposite()), none] {
    trial.cycle(seat)
    expect trial.shown().marks.seat_on(seat.bond) == end
  }
}

test "finishing an oxygen counts the pencil, and adds to it" {
  var trial = penciled([(1, 1, :right)])
  trial.finish_oxygen(at(1, 1))
  expect trial.seats() == seats_at([(1, 1, :right), (2, 1, :up)]) and trial.ink.is_untouched()
}

test "Keep inks all of the pencil, unless something is red" {
  expect penciled(dead_end[..2]).kept() == inked(dead_end[..2])
  expect penciled(dead_end).kept() is none
}

fn by_oxygen(row: Int, column: Int) -> Ground { :forced(:oxygen(at(row, column))) }

test "forced hydrogens that end in red settle the question mark, and nothing else" {
  trial = penciled(dead_end)
  expect trial.grounds() == [:supposed, by_oxygen(1, 1), by_oxygen(1, 2)]
  expect trial.concluded() == inked([(2, 1, :up)])
  expect penciled(dead_end[..each(0..3)]).concluded() is none
}

test "a guess spoils the red that comes with it or after it, but not the red before it" {
  var places = dead_end
  number = each(1..=3)
  places.insert(number, (3, 3, :right))
  expect penciled(places).first_guess() == number
  expect (penciled(places).concluded() is none) == (number < 3)

  hasty = penciled([(1, 1, :right), (2, 2, :up)])
  expect hasty.shown().has_red() and hasty.first_guess() == 1 and hasty.concluded() is none
}

test "the conclusion goes by the visible rules, even where wrong ink makes it wrong" {
  wrong: Place = (1, 1, :down)
  right: Place = (1, 1, :right)
  expect inked([]).puzzle.answer.has(seat_at(right))
  expect penciled([right], ink: [wrong]).concluded() == inked([wrong, (1, 2, :left)])
}

fn turned(places: [Place]) -> Trial {
  var trial = penciled(places)
  trial.turn_guess()
  trial
}

test "a guess that led to red is settled at its other end, whatever was guessed after the red" {
  trial = turned(bad_guess + each([], [(3, 3, :right)]))
  expect trial.seats() == seats_at([(1, 1, :right), (3, 2, :left)]) and trial.ink.is_untouched()
  rule = Rule.oxygen(at(3, 1))
  expect trial.grounds()
    == [:supposed, :settled(Refutation { rule, marks: inked(bad_guess).marks })]
  expect trial.first_guess() is none and not trial.shown().has_red()
}

test "no guess is turned while nothing is red, or if the red came before it" {
  places = each([], bad_guess[..2].list(), dead_end, dead_end + [(3, 3, :right)])
  expect penciled(places).refuted_guess() is none and turned(places) == penciled(places)
}

test "of two guesses before the red, the later is turned, since the earlier may be right" {
  right: Place = (3, 4, :left)
  seats = seats_at(bad_guess)
  trial = turned([bad_guess[0], right, bad_guess[1], bad_guess[2]])
  expect trial.ink.puzzle.answer.has(seat_at(right))
  expect trial.seats() == [seats[0], seat_at(right), seats[1].opposite()]
    and trial.first_guess() == 1
}

test "a settled hydrogen stays so when it's swept again, but not once it's lifted or moved" {
  (seat, later, settled) = (seat_at((3, 2, :left)), seat_at((3, 3, :right)), turned(bad_guess))
  var swept = copy settled, redone = copy settled
  swept.place_all([seat, later])
  swept.toggle(later)
  each(redone.toggle(seat), redone.toggle(seat.opposite()))
  redone.place(seat)
  expect swept == settled
  expect redone.seats() == settled.seats() and redone.grounds() == [:supposed, :guess]
}
