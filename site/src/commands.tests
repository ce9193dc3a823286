// These play Frost 1, which is drawn in frost_one.tests.
import test_tabs { css, role }
import ./lattice { Side }
import ./player { Player, canvas, start_playing }

with test_tabs

test "a held H shows one hint and no more, but a held Undo or Redo repeats" {
  player = start_playing()
  tab = player.tab
  player.hold("h", 21)
  expect player.text("#coach h2, #progress") == "24 to place | Follow a forced chain"
  tab.press("h")
  expect player.text("#progress") == "20 to place"
  player.place([(1, 1, :right), (2, 2, :left)])
  expect player.text("#progress") == "18 to place"
  for (modifier, left) in [("control", 24), ("shift", 18)] {
    tab.key_down(modifier)
    player.hold("z", 2)
    expect player.text("#progress") == "{left} to place"
  }
}

test "a held arrow key repeats" {
  player = start_playing()
  player.tab.focus(canvas())
  player.hold("right", 2)
  expect player.text("#cursor").starts_with("Row 1, column 3:")
}

test "a held Escape closes the help, and leaves the trial under it" {
  player = start_playing()
  tab = player.tab
  player.pencil([(1, 1, :right), (3, 1, :right)])
  tab.click("How to play")
  player.hold("escape", 5)
  expect tab.count(role(:dialog)) == 0 and tab.count(css("#pencil li")) == 2
  tab.press("escape")
  expect not player.is_supposing()
}

test "Enter that's held on Keep doesn't go on to finish an oxygen on the sheet" {
  player = start_playing()
  player.pencil([(1, 1, :right)])
  player.tab.focus("Keep")
  player.hold("enter", 5)
  expect player.text("#progress") == "23 to place" and player.tab.is_focused(canvas())
}

fn expect_no_change_from_repeats(player: Player, keys: [Text]) {
  screen = player.tab.screen()
  for key in keys {
    player.tab.key_repeat(key)
    expect (key, player.tab.screen()) == (key, screen)
  }
}

// The keys stay down throughout, while the mouse leads the page to where each would do something.
test "no key but an arrow, Undo or Redo does anything as it repeats, whatever is on show" {
  set_time_limit(120s)
  player = start_playing()
  tab = player.tab
  once = commands.filter(it => it.id is not (:undo | :redo)).map(it => Text(it.keys))
  keys: List<Text> = ["enter", "space"] + once
  for key in keys { tab.key_down(key) }
  for button in ["Close", "Hint", "How to play", "Close", "Suppose"] {
    tab.click(button)
    expect_no_change_from_repeats(player, keys)
  }

  // These offer Keep, "So the guess is wrong" and "So it's the other end" in turn.
  for pencil in [
    [(1, 1, Side.right)].list(),
    [(2, 2, :up)],
    [(1, 1, :right), (1, 1, :down), (1, 2, :left), (2, 2, :up)],
  ] {
    player.place(pencil)
    expect_no_change_from_repeats(player, keys)
  }

  tab.click("So it's the other end")
  player.follow_hints()
  tab.click("Melt")
  expect_no_change_from_repeats(player, keys)
  expect tab.count(role(:dialog)) == 1
}
