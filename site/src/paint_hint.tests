// A hint's words speak of rings, numbers and dashed lines, so these read them back from the canvas.
import test_tabs { wait }
import ./advice { advise }
import ./game { Game }
import ./generator { generate }
import ./reader { Reader, named, open_to_read }

with test_tabs

// Shows the first of Glacier 12's hints that's of the wanted kind, and checks its rings.
fn show_hint(is_wanted: fn([Step]) -> Bool) -> (Reader, List<Step>, Clues) {
  var game = Game(generate(named("glacier-12")))
  while advise(game) is some(advice) {
    if advice.hint_in(game) is :steps(steps) and is_wanted(steps) {
      reader = open_to_read(named("glacier-12"), game)
      reader.tab.press("h")
      wait(100ms)
      expect_rings(reader, steps, game)
      return (reader, steps, game.puzzle.clues)
    }

    advice.carry_out(edit game)
  }

  panic("the sheet has no such hint")
}

fn expect_rings(reader: Reader, steps: [Step], game: Game) {
  for bond in game.marks.open_bonds() {
    for seat in [Seat { bond, end: :first }, Seat { bond, end: :second }] {
      edge = seat_point(game.marks.lattice, seat) + Point { x: 6.7, y: 6.7 }
      expect (reader.color(edge) == colors.hint) == steps.any(step => step.seat == seat)
    }
  }
}

fn expect_dashed_line(reader: Reader, inside: [Oxygen], color: Str) {
  for oxygen in inside {
    for side in Side.all {
      expect reader.is_dashed(oxygen, side, color) == not inside.has(oxygen.neighbor(side))
    }
  }
}

test "a run's oxygens are numbered in order" {
  set_time_limit(180s)
  (reader, steps, _) = show_hint(it => run_oxygens(it).size == 4)
  expect run_oxygens(steps).map(oxygen => reader.number(center(oxygen), 16.5))
    == ["1", "2", "3", "4"]
}

test "a lean hint has a dashed line round its patch" {
  set_time_limit(180s)
  (reader, steps, clues) = show_hint(it => it[0].reason is :rule(:lean(4.., _)))
  :rule(:lean(patch, _)) = steps[0].reason else panic("not a lean")
  expect_dashed_line(reader, clues.patches[patch].oxygens, colors.hint)
}

test "a chain's hydrogens are numbered in order, and the patch that it breaks is dashed in red" {
  set_time_limit(180s)
  (reader, steps, clues) =
    show_hint(it => it[0].reason is :chain(found, :lean(_, _)) and found.size == 5)
  :chain(links, :lean(patch, _)) = steps[0].reason else panic("not a chain")
  expect links.map(link => reader.number(seat_point(clues.lattice(), link.seat), 12.5))
    == ["1", "2", "3", "4", "5"]
  expect_dashed_line(reader, clues.patches[patch].oxygens, colors.alarm)
}

test "the oxygen that a chain breaks is the only red one" {
  set_time_limit(180s)
  (reader, steps, clues) = show_hint(it => it[0].reason is :chain(_, :oxygen(_)))
  :chain(_, :oxygen(broken)) = steps[0].reason else panic("not a chain")
  expect clues.lattice().oxygens().filter(it => reader.oxygen_color(it) == colors.alarm) == [broken]
}
