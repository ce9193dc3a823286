import test_tabs { wait }
import ./drawn { at }
import ./frost_one { bad_guess, inked }
import ./hint_places { Spot }
import ./lattice { Side }
import ./player { start_playing }
import ./reader { named, open_to_read }

with test_tabs

test "pencil is numbered from its question mark, a guess is square, and red counts them" {
  set_time_limit(180s)
  reader = open_to_read(named("frost-1"), inked([]))
  player = reader.player
  player.place([(3, 1, :down)])
  player.pencil([(1, 1, :down), (3, 3, :right), (1, 2, :left), (2, 2, :up)])
  wait(300ms)
  var seen = List<Text>()
  for oxygen in (Lattice { width: 4 }).oxygens() {
    for side in Side.all {
      mark = reader.pencil(Spot { oxygen, side })
      if mark != "" {
        seen.push("{oxygen.row + 1} {oxygen.column + 1} {side.name}: {mark}")
      }
    }
  }

  expect seen == ["1 1 down: question mark", "1 2 left: 2", "2 2 up: 3", "3 3 right: square 1"]
  expect reader.hydrogens(at(3, 1), :down) == [:near]
  expect reader.is_outlined(at(1, 1), :left, colors.alarm)
  player.tab.press("escape")
  wait(300ms)
  expect reader.hydrogens(at(1, 1), :down) == [:waiting]
  expect reader.pencil(Spot { oxygen: at(1, 1), side: :down }) == ""
  expect not reader.is_outlined(at(1, 1), :left, colors.alarm)
}

test "a settled hydrogen keeps its number, and is no longer square" {
  set_time_limit(180s)
  reader = open_to_read(named("frost-1"), inked([]))
  (guessed, settled) =
    (Spot { oxygen: at(3, 1), side: :right }, Spot { oxygen: at(3, 2), side: :left })
  reader.player.pencil(bad_guess)
  wait(300ms)
  expect reader.pencil(guessed) == "square 1"
  reader.player.tab.click("So the guess is wrong")
  wait(300ms)
  expect reader.pencil(guessed) == "" and reader.pencil(settled) == "1"
  expect reader.pencil(Spot { oxygen: at(3, 1), side: :down }) == ""
}

test "in a trial, pointing at an inked bond doesn't offer to move its hydrogen" {
  player = start_playing()
  player.place([(2, 1, :right)])
  player.point(2.0, 1.7)
  expect player.color(2.07, 1.71) != player.color(2.15, 1.71)
  player.tab.press("s")
  player.point(2.0, 1.69)
  expect player.color(2.07, 1.71) == player.color(2.15, 1.71)
}
