import test_tabs { css, wait }
import ./player { Player, start_playing }

with test_tabs

test "a frozen sheet goes on the shelf, can be opened from there, and leaves when it's melted" {
  set_time_limit(120s)
  player = start_playing()
  tab = player.tab
  tab.set_reduced_motion(true)
  expect tab.count(css("#shelf")) == 0
  player.follow_hints()
  player.open("Next sheet")
  player.place([(2, 2, :left)])
  expect player.text("#shelf h2") == "1 sheet frozen"
  expect tab.color_at(css("#shelf canvas"), 10.0, 10.0).a == 255
  player.open("Frost 1")
  expect player.text("#progress") == "Frozen"
  for button in ["Melt", "Melt it"] { tab.click(button) }
  expect tab.count(css("#shelf")) == 0
}

test "the shelf counts every frozen sheet and shows the latest ten, past the last number" {
  set_time_limit(240s)
  player = start_playing(address: "/?sheet=frost-995")
  tab = player.tab
  tab.set_reduced_motion(true)
  for _ in 0..11 {
    player.follow_hints()
    player.open("Next sheet")
  }

  expect tab.address() == "/?sheet=frost-7" and player.text("#shelf h2") == "11 sheets frozen"
  expect tab.count(css("#shelf canvas")) == 10
  expect tab.name_of(css("#shelf button:first-child")) == "Frost 6"
  expect tab.name_of(css("#shelf button:last-child")) == "Frost 996"
}

fn asked_to_melt() -> Player {
  player = start_playing()
  player.tab.set_reduced_motion(true)
  player.follow_hints()
  player.tab.click("Melt")
  player
}

fn is_asking(player: Player) -> Bool { player.tab.count(css("dialog.confirm")) == 1 }

test "Melt asks about a frozen sheet, and Cancel, Enter and Escape change nothing" {
  set_time_limit(120s)
  player = asked_to_melt()
  tab = player.tab
  saved = tab.stored(:local, "notebook")
  expect player.text("dialog.confirm")
    .starts_with("Melt Frost 1? Its pattern will leave the shelf.")
  expect tab.is_focused("Cancel")
  each(tab.click("Cancel"), tab.press("enter"), tab.press("escape"))
  wait(1s)
  expect not is_asking(player) and tab.stored(:local, "notebook") == saved
  for _ in 0..2 {
    expect player.text("#progress") == "Frozen" and player.text("#shelf h2") == "1 sheet frozen"
    tab.reload()
  }
}

test "confirming melts a frozen sheet, and Undo freezes it again" {
  set_time_limit(120s)
  player = asked_to_melt()
  player.tab.click("Melt it")
  expect player.text("#progress") == "24 to place" and player.tab.count(css("#shelf")) == 0
  player.tab.click("Undo")
  expect player.text("#progress") == "Frozen" and player.text("#shelf h2") == "1 sheet frozen"
}

test "an unfinished sheet melts at once" {
  player = start_playing(address: "/?sheet=frost-2")
  player.place([(2, 2, :left)])
  expect player.text("#progress") == "23 to place"
  player.tab.click("Melt")
  expect not is_asking(player) and player.text("#progress") == "24 to place"
}

test "the question goes if another sheet opens under it, so a yes can't melt that one" {
  set_time_limit(120s)
  player = asked_to_melt()
  for button in ["Cancel", "Next sheet", "Melt"] { player.tab.click(button) }
  expect is_asking(player)
  wait(1s)
  expect not is_asking(player) and player.tab.address() == "/?sheet=frost-2"
  expect player.text("#shelf h2") == "1 sheet frozen"
}

test "the question goes if another tab melts the sheet and plays on" {
  set_time_limit(120s)
  (player, other) = (asked_to_melt(), start_playing())
  expect is_asking(player)
  for button in ["Melt", "Melt it"] { other.tab.click(button) }
  other.place([(2, 2, :left)])
  wait(1s)
  expect not is_asking(player) and player.text("#progress") == "23 to place"
}

test "the pattern can be saved as a picture" {
  set_time_limit(120s)
  player = start_playing()
  player.tab.set_reduced_motion(true)
  player.follow_hints()
  player.tab.click("Save the picture")

  // The browser encodes a picture in real time, which the page's clock doesn't count. So it's the
  // test's time limit that ends this wait if no picture comes.
  while player.tab.downloads().is_empty() { wait(100ms) }
  [file] = player.tab.downloads() else panic("there's more than one download")
  expect file.name == "square-ice-frost-1.png" and file.body[1..4] == "PNG".bytes
  expect file.body.be32(16) == 2000
}
