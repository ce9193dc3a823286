// These play Frost 1, which is drawn in board.tests.
import test_tabs { css }
import ./player { start_playing }

test "the card adds up the whole molecules of the patch under the pointer" with test_tabs {
  player = start_playing()
  player.point(2.0, 3.0)
  expect player.text("#lean h2") == "The mint patch"
  expect player.text("#lean dd") == "no lean | no lean | 0 of 2"

  // The corner molecule lies straight at first, and then gives its hydrogen to the next.
  player.click(0.3, 0.0)
  player.click(1.0, 1.3)
  expect player.text("#lean dd") == "1 left, 1 down | no lean | 1 of 3"
  player.click(0.7, 0.0)
  expect player.text("#lean dd") == "1 left, 1 down | 1 left, 1 up | 1 of 3"
  expect player.tab.count(css("#lean .step")) == 1
}

test "a badge goes hollow when its patch is met" with test_tabs {
  player = start_playing()
  expect player.color(2.6, 2.5) == Tint.mint.line
  for column in [1.7, 2.3] { player.click(column, 2.0) }
  expect player.color(2.6, 2.5) == Tint.mint.line
  for column in [1.7, 2.3] { player.click(column, 3.0) }
  expect player.color(2.6, 2.5) == Tint.mint.wash
}
