import test_tabs { css, open_blank_tab, role }
import ./colors
import ./frost_one { dead_end }
import ./player { Player, canvas, point_near, start_playing }

with test_tabs

test "the page opens on the first sheet, with the rules beside it" {
  player = start_playing()
  expect player.tab.address() == "/?sheet=frost-1"
  expect player.text("#coach h2") == "Give every oxygen two hydrogens"
}

test "the first moves on Frost 1 go as README.md says" {
  player = start_playing(address: "/?sheet=frost-1")
  tab = player.tab
  expect player.to_place() == "24"
  player.click(4.0, 1.0)
  expect player.to_place() == "22"
  player.click(3.0, 1.0)
  expect player.to_place() == "20"
  player.place([(1, 1, :right)])
  expect player.to_place() == "19" and player.text("#lean h2") == "Patch A"
  expect player.text("#lean dd") == "1 left, 1 down | no lean | 1 of 3"
  player.place([(1, 1, :down)])
  expect player.color(1.0, 1.13) == colors.alarm
  expect player.text("#coach h2, #coach p")
    == "That won't freeze | A red oxygen has more than two hydrogens."
  tab.click("Undo")
  expect player.to_place() == "19" and player.text("#coach h2") == "Give every oxygen two hydrogens"
  tab.click("Hint")
  expect player.text("#coach h2, #coach p")
    == "Follow a forced chain | Oxygen 1 already holds two hydrogens, so it turns the rest away. "
      + "That leaves oxygen 2 no choice."
  tab.click("Do it")
  expect player.to_place() == "17"
  player.follow_hints()
  expect player.text("#coach h2") == "Frozen solid"
}

test "the help shows the six molecules and their leans, and keeps the keys from the game" {
  tab = start_playing().tab
  tab.press("?")
  expect tab.texts(css(".help figcaption"))
    == ["1 right, 1 up", "1 right, 1 down", "1 left, 1 down", "1 left, 1 up", "no lean", "no lean"]
  expect tab.has_text(
    css(".help"),
    "Nearly every Floe needs short chains, and nearly every Glacier",
  )
  expect tab.has_text(
    css(".help"),
    "If something turns red before any guess, So it's the other end",
  )
  expect tab.has_text(css(".help"), "If a guess leads to red, So the guess is wrong lifts it")
  expect tab.has_text(css(".help"), "a settled hydrogen can be wrong if something before it is.")
  expect tab.texts(css(".help dl > *"))[2..5]
    == ["Keep the pencil K", "So it's the other end O", "So the guess is wrong G"]
  for key in ["h", "s"] { tab.press(key) }
  tab.click("Close")
  expect tab.count(role(:dialog)) == 0 and tab.is_visible("Hint") and tab.is_enabled("Suppose")
}

test "H shows a hint and carries it out, and Escape hides one" {
  player = start_playing()
  for key in ["h", "escape", "h"] { player.tab.press(key) }
  expect player.text("#progress") == "24 to place"
  player.tab.press("h")
  expect player.text("#progress") == "20 to place"
}

test "the page fits a phone either way up, and a finger places a hydrogen" {
  tab = open_blank_tab()
  tab.add_touch_screen()
  (width, height) = each((360, 700), (740, 360))
  tab.resize(width, height)
  tab.visit("/")
  player = Player { tab }
  tab.finger_down(canvas(), player.pixels(1.7), player.pixels(2.0))
  tab.finger_move(canvas(), player.pixels(1.7) - 3.0, player.pixels(2.0))
  tab.finger_up()
  expect player.sees_hydrogen(2, 2, :left)
  expect not tab.overflows_horizontally(css("html"))
}

test "a trial works by touch on a phone 375 pixels wide, and the sheet stays where it is" {
  tab = open_blank_tab()
  tab.add_touch_screen()
  tab.resize(375, 667)
  tab.visit("/")
  (player, box) = (Player { tab }, tab.bounding_box(canvas()))
  tab.tap("Suppose")
  for place in dead_end {
    (row, column) = point_near(place)
    tab.finger_down(canvas(), player.pixels(column), player.pixels(row))
    tab.finger_up()
    expect tab.bounding_box(canvas()) == box and not tab.overflows_horizontally(css("html"))
  }

  tab.tap("So it's the other end")
  expect player.text("#progress") == "23 to place" and player.sees_hydrogen(2, 1, :up)
}

test "no run of clicks, keys and reloads breaks the page" {
  set_time_limit(120s)
  start_playing().tab.run_random_steps(60)
}
