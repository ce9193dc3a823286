import random
import ./generator { generate }
import ./level { Level, SheetName }

fn any_game() -> Game {
  level = each(Level.frost, Level.pond, Level.floe, Level.glacier)
  Game(generate(SheetName { level, number: each(1, 2) }))
}

fn follow_hints(edit game: Game) {
  while hint_for(game) is some(hint) {
    before = copy game.marks
    hint.apply(edit game)
    expect game.marks != before
  }
}

test "hints alone finish a sheet" {
  var game = any_game()
  follow_hints(edit game)
  expect game.is_frozen()
}

test "hints finish a sheet whatever has been scattered on it, right or wrong" {
  var game = any_game(), rng = random.new(each(1, 2, 3))
  for bond in rng.sample(game.marks.open_bonds(), 12) {
    game.place(Seat { bond, end: if rng.chance(0.5) { :first } else { :second } })
  }

  follow_hints(edit game)
  expect game.is_frozen()
}

test "a hint takes back the wrong hydrogens and leaves the right ones" {
  var game = any_game()
  seats = game.marks.open_bonds().filter_map(bond => game.puzzle.answer.seat_on(bond))
  game.place_all([seats[0].opposite(), seats[1], seats[2].opposite()])
  expect hint_for(game) == some(:mistakes([seats[0].opposite(), seats[2].opposite()]))
}
