// A trial's keys. These play Frost 1, which is drawn in frost_one.tests.
import test_tabs
import ./frost_one { bad_guess, dead_end }
import ./player { canvas, conclusion, start_playing, turning }

with test_tabs

test "a trial works by the keyboard alone, which is told what's in pencil" {
  player = start_playing()
  tab = player.tab
  for key in "s down shift+down enter right enter".words() { tab.press(key) }
  expect player.text("#cursor")
    == "Row 1, column 2: up near and fixed, right far in pencil, down far in pencil, left near in "
      + "pencil. It's in patch A: 1 left, 1 down."
  for _ in 0..20 {
    if not tab.is_focused(conclusion) { tab.press("tab") }
  }

  (key, left) = each(("enter", "23"), ("escape", "24"))
  tab.press(key)
  expect player.to_place() == left and tab.is_focused(canvas())
  expect player.text("#cursor").contains("column 2: up near and fixed, right open, down open,")
}

test "K, O and G do nothing with no trial on, nor G with no guess, nor O under the help" {
  player = start_playing()
  tab = player.tab
  tab.focus("Hint")
  screen = tab.screen()
  for key in ["k", "o", "g"] { tab.press(key) }
  expect tab.screen() == screen and tab.is_focused("Hint")
  player.pencil(dead_end)
  card = player.text("#coach")
  tab.focus("Rub out")
  for key in ["k", "g"] { tab.press(key) }
  expect tab.is_focused("Rub out")
  for key in ["?", "o", "escape"] { tab.press(key) }
  expect player.text("#coach") == card and player.to_place() == "24"
  tab.press("o")
  expect player.to_place() == "23"
}

test "a key does just what its button does, but not in the sheet's number" {
  (key, button, pencil) = each(
    ("k", "Keep", dead_end[..2].list()),
    ("o", conclusion, dead_end),
    ("g", turning, bad_guess),
  )
  player = start_playing()
  tab = player.tab
  player.pencil(pencil)
  card = player.text("#coach")
  tab.press_in("Sheet", key)
  expect player.text("#coach") == card
  tab.press("backspace")
  tab.click(button)
  clicked = (player.text("#coach, #progress"), tab.stored(:local, "notebook"))
  tab.click("Undo")
  if not player.is_supposing() { player.pencil(pencil) }
  expect player.text("#coach") == card
  tab.press_in("Rub out", key)
  expect (player.text("#coach, #progress"), tab.stored(:local, "notebook")) == clicked
  expect tab.is_focused(canvas())
}

test "rubbing out gives the sheet the focus, unless Escape was pressed in the sheet's number" {
  player = start_playing()
  tab = player.tab
  player.pencil([(1, 1, :right)])
  tab.press_in("Sheet", "escape")
  expect not player.is_supposing() and tab.is_focused("Sheet")
  player.pencil([(1, 1, :right)])
  tab.click("Rub out")
  expect not player.is_supposing() and tab.is_focused(canvas())
}
