// A puzzle's one answer follows from all of its clues, so each has to be in the picture. These read
// whole sheets back from the canvas.
import test_tabs
import ./drawn { at }
import ./game { Game }
import ./generator { generate }
import ./lattice { Oxygen, Seat, Side }
import ./layout { Point }
import ./lean_wording { lean_in_words }
import ./letters { letter_as_read }
import ./level { SheetName }
import ./reader { Hydrogen, Reader, named, open_to_read }
import ./standing { Standing }

with test_tabs

// Opens a sheet where this game has got to, and expects the picture to show just that.
fn expect_picture(name: SheetName, game: Game) {
  reader = open_to_read(name, game)
  expect_atoms(reader, game)
  expect_patches(reader, game)
}

fn hydrogen_on(game: Game, oxygen: Oxygen, side: Side) -> Hydrogen {
  (seat, pinned) = (game.marks.lattice.seat(oxygen, side), game.puzzle.clues.pinned)
  if pinned.has(seat) { return :pinned_near }
  if pinned.has(seat.opposite()) { return :pinned_far }
  if game.marks.has(seat) {
    :near
  } else if game.marks.has(seat.opposite()) {
    :far
  } else {
    :waiting
  }
}

fn expect_atoms(reader: Reader, game: Game) {
  broken = game.broken_rules()
  for oxygen in game.marks.lattice.oxygens() {
    for side in Side.all {
      if side is :up | :left and game.marks.lattice.has(oxygen.neighbor(side)) { continue }
      expect reader.hydrogens(oxygen, side) == [hydrogen_on(game, oxygen, side)]
    }

    if broken.has(:oxygen(oxygen)) {
      expect reader.oxygen_color(oxygen) == colors.alarm
    } else if game.marks.held(oxygen) == 2 {
      expect reader.oxygen_color(oxygen) == colors.whole_oxygen
      expect reader.molecule_lean(oxygen) == game.marks.lean(oxygen)
    } else {
      expect reader.oxygen_color(oxygen) == colors.waiting_oxygen
    }
  }
}

fn standings(game: Game) -> List<Standing> {
  broken = game.broken_rules()
  List.filled_by(game.puzzle.clues.patches.size, index => standing(index, game, broken))
}

fn expect_patches(reader: Reader, game: Game) {
  clues = game.puzzle.clues
  (colored, badges, spots) = (tints(clues), badge_points(clues), letter_points(clues))
  for oxygen in clues.lattice().oxygens() {
    expect reader.tint(oxygen) == clues.patch_at(oxygen).map(patch => colored[patch])
  }

  for index, state in standings(game) {
    (patch, tint) = (clues.patches[index], colored[index])
    line: Str = if state == :missed { colors.alarm } else { tint.line }
    for oxygen in patch.oxygens {
      for side in Side.all {
        if patch.oxygens.has(oxygen.neighbor(side)) {
          expect reader.is_joined(oxygen, side, tint)
        } else {
          expect reader.is_outlined(oxygen, side, line) and reader.is_edged(oxygen, side, tint)
        }
      }
    }

    expect reader.letter(spots[index], tint) == letter_as_read(clues, index)

    badge = reader.badge(badges[index])
    expect badge.says == lean_in_words(patch.lean).replace("no lean", "0")
    expect badge.fill == if state == :met { tint.wash } else { line }

    // However a patch is doing, its tint is what ties its badge to it.
    expect reader.badge_tint(badges[index]) == tint
    if tag_points(clues)[index] is some(tag) {
      expect reader.tag(tag) == letter_as_read(clues, index)
    }
  }
}

test "Glacier 12's badges say what was read from a picture of it by eye" {
  set_time_limit(180s)
  game = Game(generate(named("glacier-12")))
  reader = open_to_read(named("glacier-12"), game)
  badges = badge_points(game.puzzle.clues).sorted_by(point => (point.y, point.x))
  expect badges.map(point => reader.badge(point).says) == [
    "0", "1 right, 1 up", "2 left, 2 down", "0", "1 right, 3 down", "4 down", "1 left, 1 up",
    "1 left, 3 up",
  ]
}

test "every clue is drawn, at each of the smaller levels" {
  set_time_limit(180s)
  name = named(each("frost-1", "pond-3", "floe-7"))
  expect_picture(name, Game(generate(name)))
}

test "every clue is drawn on a sheet with three pins inside the rim" {
  set_time_limit(180s)
  game = Game(generate(named("glacier-69")))
  expect game.marks.open_count() == 2 * 8 * 7 - 3
  expect_picture(named("glacier-69"), game)
}

test "every clue is drawn on a sheet that has a lean of five" {
  set_time_limit(180s)
  game = Game(generate(named("glacier-96")))
  expect game.puzzle.clues.patches.any(it => max(it.lean.right.abs(), it.lean.down.abs()) == 5)
  expect_picture(named("glacier-96"), game)
}

test "every clue is drawn on a sheet with twelve patches, which is as many as any has" {
  set_time_limit(180s)
  game = Game(generate(named("glacier-192")))
  expect game.puzzle.clues.patches.size == 12
  expect_picture(named("glacier-192"), game)
}

test "the clues can still be read in play, along with the hydrogens and what's red or met" {
  set_time_limit(180s)
  var game = Game(generate(named("glacier-12")))

  // The first three rows get their right hydrogens, and the bottom left quarter gets careless ones.
  for oxygen in game.marks.lattice.oxygens() {
    seats = game.marks.lattice.seats(oxygen)
    if oxygen.row < 3 {
      game.place_all(seats.filter(seat => game.puzzle.answer.has(seat)))
    } else if oxygen.row > 3 and oxygen.column < 4 {
      game.place_all(seats[..3])
    }
  }

  expect Standing.all.all(state => standings(game).has(state))
  expect game.broken_rules().any(rule => rule is :oxygen(_))
  expect game.broken_rules().any(rule => rule is :lean(_, :upright))
  expect_picture(named("glacier-12"), game)
}

test "Glacier 499's letters are at its patches' first oxygens, in reading order" {
  set_time_limit(180s)
  reader = open_to_read(named("glacier-499"), Game(generate(named("glacier-499"))))
  var seen = "", mint = ""
  for (row, column) in [
    (1, 2), (1, 4), (2, 8), (3, 1), (3, 3), (4, 2), (4, 6), (6, 4), (7, 2), (7, 4),
  ] {
    tint = reader.tint(at(row, column)) else panic("no patch")
    letter = reader.letter(Point { x: F64(100 * column - 23), y: F64(100 * row - 23) }, tint)
    seen.add(letter)
    if tint == :mint { mint.add(letter) }
  }

  expect seen == "ABCDEFGHIJ" and mint == "EGI"
}

// Each of these two badges overlaps both patches.
test "a red badge still shows whose it is" {
  set_time_limit(180s)
  var game = Game(generate(named("glacier-499")))
  game.place_all(game.marks.open_bonds().map(bond => Seat { bond, end: :first }))
  expect standings(game).all(state => state == :missed)
  reader = open_to_read(named("glacier-499"), game)
  expect reader.badge_tint(Point { x: 147.7, y: 452.3 }) == some(:pink)
  expect reader.badge_tint(Point { x: 252.3, y: 447.7 }) == some(:peach)
  expect reader.tag(Point { x: 173.3, y: 473.9 }) == "D"
  expect reader.tag(Point { x: 273.9, y: 473.3 }) == "F"
}

test "the badge that overlaps Floe 1's patches E and G is tagged E" {
  set_time_limit(180s)
  reader = open_to_read(named("floe-1"), Game(generate(named("floe-1"))))
  expect reader.badge(Point { x: 352.3, y: 552.3 }).says == "2 down"
  expect reader.tag(Point { x: 373.9, y: 526.7 }) == "E"
}
