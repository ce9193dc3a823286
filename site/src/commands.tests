// These play Frost 1, which is drawn in board.tests.
import test_tabs { css, role }
import ./player { Player, canvas, start_playing }

with test_tabs

test "a held H shows one hint and no more, but a held Undo or Redo repeats" {
  player = start_playing()
  tab = player.tab
  player.hold("h", 21)
  expect player.text("#coach h2, #progress") == "24 to place | Follow a forced chain"
  tab.press("h")
  expect player.text("#progress") == "20 to place"
  player.place([(1, 1, :right), (2, 2, :left)])
  expect player.text("#progress") == "18 to place"
  for (modifier, left) in [("control", 24), ("shift", 18)] {
    tab.key_down(modifier)
    player.hold("z", 2)
    expect player.text("#progress") == "{left} to place"
  }
}

test "a held Escape closes the help, and leaves the trial under it" {
  player = start_playing()
  tab = player.tab
  player.pencil([(1, 1, :right), (3, 1, :right)])
  tab.click("How to play")
  player.hold("escape", 5)
  expect tab.count(role(:dialog)) == 0 and tab.count(css("#pencil li")) == 2
  tab.press("escape")
  expect not player.is_supposing()
}
