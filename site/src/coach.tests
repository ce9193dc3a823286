// These play Frost 1, which is drawn in frost_one.tests.
import test_tabs { css, wait }
import ./colors
import ./player { canvas, start_playing }

with test_tabs

test "a hint numbers a chain of oxygens and rings their hydrogens, and a second press places them" {
  player = start_playing()
  player.tab.click("Hint")
  expect player.text("#coach p")
    == "Oxygen 1 already holds two hydrogens, so it turns the rest away. That leaves oxygen 2 no "
      + "choice."
  expect player.text("#coach h2") == "Follow a forced chain"
  expect player.text("#places")
    == "Oxygen 1 is at row 4, column 1. Oxygen 2 is at row 3, column 1. The 4 rings are at row 3, "
      + "column 1, down; row 4, column 2, left; row 2, column 1, down; and row 3, column 2, left."
  expect player.color(4.0, 1.13) == colors.hint and player.color(4.095, 1.71) == colors.hint
  expect player.text("#progress") == "24 to place"
  player.tab.click("Do it")
  expect player.sees_hydrogen(4, 2, :left) and player.sees_hydrogen(3, 1, :down)
  expect player.tab.is_visible("Hint") and player.color(4.0, 1.13) == colors.whole_oxygen
}

test "a hint stays while it's followed by hand, and goes at any other move" {
  player = start_playing()
  player.tab.click("Hint")
  player.place([(4, 2, :left)])
  expect player.text("#coach h2") == "Follow a forced chain"
  player.place([(1, 4, :down)])
  expect player.text("#coach h2") != "Follow a forced chain"
  player.tab.click("Hint")
  player.tab.click("Hide the hint")
  expect player.tab.is_visible("Hint")
}

test "after part of a hint has been followed by hand, Do it places just the rest" {
  player = start_playing()
  player.tab.click("Hint")
  player.place([(4, 2, :left)])
  player.tab.click("Do it")
  expect player.sees_hydrogen(4, 2, :left) and player.sees_hydrogen(3, 1, :down)
  expect player.text("#progress") == "20 to place" and player.tab.is_visible("Hint")
  player.tab.click("Undo")
  expect player.text("#progress") == "23 to place" and player.sees_hydrogen(4, 2, :left)
}

test "after one mistake has been lifted by hand, Do it lifts just the other" {
  player = start_playing()
  player.place([(4, 2, :left), (2, 2, :right), (2, 3, :right)])
  player.tab.click("Hint")
  expect player.text("#coach p") == "The 2 ringed hydrogens are at the wrong ends of their bonds."
  player.place([(2, 2, :right)])
  player.tab.click("Do it")
  expect player.text("#progress") == "23 to place" and player.sees_hydrogen(4, 2, :left)
}

test "a hint goes when Undo, Redo, Melt or another tab changes the sheet under it" {
  set_time_limit(120s)
  player = start_playing()
  player.place([(2, 2, :left), (2, 3, :left)])
  for button in ["Undo", "Redo", "Melt"] {
    player.tab.click("Hint")
    expect player.tab.is_visible("Do it")
    player.tab.click(button)
    expect player.tab.is_visible("Hint")
  }

  player.tab.click("Hint")
  start_playing().place([(2, 2, :left)])
  wait(100ms)
  expect player.text("#progress") == "23 to place" and player.tab.is_visible("Hint")
}

test "a hint about a lean turns the lean card to its patch" {
  player = start_playing()
  player.point(2.0, 2.0)
  for button in ["Hint", "Do it", "Hint"] { player.tab.click(button) }
  expect player.text("#coach h2") == "Add up the lean" and player.text("#lean h2") == "Patch C"
}

test "a lean hint with a step to spare says what the other end would do, and concludes" {
  player = start_playing()
  for button in ["Hint", "Do it", "Hint"] { player.tab.click(button) }
  expect player.text("#coach p")
    == "Counting only up and down, patch C has to total 0. What's placed allows between 2 up and 1 "
      + "down. | There's one step to spare, but a bond inside a patch swings two molecules at once. "
      + "With the ringed hydrogen at its other end, the patch could total only between 2 up and 1 "
      + "up. That misses 0, so it sits in the ring."
  expect player.text("#places")
    == "The oxygens in the dashed line are at row 3, column 3; and row 4, column 3. The ring is at "
      + "row 3, column 3, down."
}

test "Glacier 499's second hint is about patch J, and so is the lean card" {
  set_time_limit(120s)
  player = start_playing(address: "/?sheet=glacier-499", width: 8)
  for button in ["Hint", "Do it", "Hint"] { player.tab.click(button) }
  expect player.text("#coach p").contains("patch J has to total")
  expect player.text("#lean h2") == "Patch J"
}

test "two red patches are each named" {
  player = start_playing()
  player.place([(1, 4, :left), (3, 3, :left), (3, 4, :left), (4, 4, :left)])
  expect player.tab.texts(css("#coach p")).filter(line => line.starts_with("Patch")).sorted() == [
    "Patch B can no longer reach its total for left and right.",
    "Patch C can no longer reach its total for left and right.",
  ]
}

test "the card says which rules are broken, once each" {
  player = start_playing()
  player.place([(4, 1, :right), (1, 4, :left)])
  expect player.text("#coach p")
    == "A red oxygen has more than two hydrogens. | "
      + "Patch B can no longer reach its total for left and right."
  player.tab.click("Melt")
  player.place([(1, 1, :down), (2, 2, :left)])
  expect player.text("#coach p") == "A red oxygen has lost too many hydrogens to end with two."
}

test "a finished sheet freezes, takes no more moves, and thaws when one is undone" {
  set_time_limit(120s)
  player = start_playing()
  player.tab.set_frame_rate(20)
  player.follow_hints()
  expect player.text("#coach h2") == "Frozen solid" and player.sees_hydrogen(2, 4, :left)
  wait(4s)

  // The pattern covers the sheet, and is the same from left to right and from top to bottom.
  color = player.color(0.58, 0.45)
  expect color != colors.water and color != player.color(1.83, 1.7)
  expect color == player.color(0.58, 4.55) and color == player.color(4.42, 0.45)

  player.tab.click("Show the molecules")
  wait(1s)
  player.place([(2, 3, :right)])
  expect player.sees_hydrogen(2, 4, :left) and player.color(0.58, 0.45) == colors.water
  player.tab.click("Undo")
  expect player.text("#coach h2") != "Frozen solid" and player.tab.is_enabled("Hint")
}

test "a frozen sheet takes no keys, and hides the lean card each time that it freezes" {
  set_time_limit(120s)
  player = start_playing()
  tab = player.tab
  player.follow_hints()
  expect tab.count(css("#lean")) == 0
  tab.click("Show the molecules")
  expect tab.count(css("#lean")) == 1
  tab.focus(canvas())
  for key in "down shift+right enter h s".words() { tab.press(key) }
  expect player.to_place() == "Frozen" and player.text("#coach h2") == "Frozen solid"
  expect not tab.is_visible("Do it") and not player.is_supposing()
  tab.click("Undo")
  expect player.to_place() == "3"
  tab.click("Redo")
  expect player.to_place() == "Frozen" and tab.is_visible("Show the molecules")
  expect tab.count(css("#lean")) == 0
}

test "with reduced motion, the pattern appears at once, with its ferns along the leans" {
  player = start_playing()
  player.tab.set_reduced_motion(true)
  player.follow_hints()
  expect player.color(0.58, 0.45) != colors.water

  // The top right molecule leans right and down. Its fern is in the top left quarter, and reaches
  // further that way than the other. The ice round it has hardly any red.
  expect player.color(0.519, 2.394) > "#80" and player.color(0.106, 1.981) < "#80"
}

test "a hint points out a mistake that breaks no rule yet, and lifts only that" {
  player = start_playing()
  player.place([(4, 2, :left), (2, 2, :right)])
  player.tab.click("Hint")
  expect player.text("#coach p") == "The ringed hydrogen is at the wrong end of its bond."
  expect player.color(2.14, 2.29) == colors.alarm
  player.tab.click("Do it")
  expect player.sees_hydrogen(4, 2, :left) and not player.sees_hydrogen(2, 2, :right)
}

test "a boundary hint outlines its oxygens, gives the count and rings the bonds that it settles" {
  set_time_limit(120s)
  player = start_playing(address: "/?sheet=pond-1", width: 6)
  player.reach_hint("cross the line")
  expect player.text("#coach p")
    == "The 4 oxygens in the dashed line need 8 hydrogens, and the bonds between them hold 4. So of "
      + "the 8 bonds that cross the line, 4 have their hydrogen inside and 4 outside. | There are "
      + "already 4 outside, so the rest go inside."
  for (row, column) in [
    (0.5, 0.5), (0.5, 2.5), (2.5, 0.5), (1.095, 2.29), (2.29, 1.095), (2.29, 2.095),
  ] {
    expect player.color(row, column) == colors.hint
  }
}

test "a chain hint marks what it supposes and what follows, and then places the other end" {
  set_time_limit(120s)
  player = start_playing(address: "/?sheet=floe-2", width: 7)
  player.reach_hint("Suppose")
  expect player.text("#coach li") == "The oxygen at the other end is full."
  expect player.color(1.0, 3.8) == colors.supposed and player.color(1.0, 4.8) == colors.supposed
  player.tab.click("Do it")
  expect player.sees_hydrogen(1, 3, :right) and not player.sees_hydrogen(1, 5, :left)
}

test "a mistake that's lifted by hand is no longer ringed or counted" {
  player = start_playing()
  player.place([(2, 2, :right), (2, 3, :right)])
  player.tab.click("Hint")
  expect player.color(2.14, 2.29) == colors.alarm
  player.place([(2, 2, :right)])
  expect player.text("#coach p") == "The ringed hydrogen is at the wrong end of its bond."
  expect player.color(2.14, 2.29) != colors.alarm and player.color(2.14, 3.29) == colors.alarm
}
