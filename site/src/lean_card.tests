// These play Frost 1, which is drawn in frost_one.tests.
import test_tabs { css }
import ./player { Player, canvas, start_playing }

// An arrow's path begins "M X Y L X Y".
fn arrow_tip(player: Player, selector: Str) -> Point? {
  path = try player.tab.attribute(css("#lean {selector}"), "d")
  words = path.words().list()
  Point { x: try words[4].to_float(), y: try words[5].to_float() }
}

test "the card adds up the whole molecules of the patch under the pointer" with test_tabs {
  player = start_playing()
  player.point(4.0, 3.0)
  expect player.text("#lean h2") == "Patch C"
  expect player.text("#lean dd") == "no lean | no lean | 0 of 2"

  // The corner molecule lies straight at first, and then gives its hydrogen to the next.
  player.place([(1, 1, :right), (2, 2, :down)])
  expect player.text("#lean dd") == "1 left, 1 down | no lean | 1 of 3"
  player.place([(1, 2, :left)])
  expect player.text("#lean dd") == "1 left, 1 down | 1 left, 1 up | 1 of 3"
  expect player.tab.count(css("#lean .step")) == 1
  expect arrow_tip(player, ".goal") == Point { x: -22.0, y: 22.0 }
  expect arrow_tip(player, ".step") == Point { x: -22.0, y: -22.0 }
}

test "a right click, or a click on a badge, turns the card and makes no move" with test_tabs {
  player = start_playing()
  expect player.text("#lean h2") == "Patch B"
  player.point(1.0, 1.3)
  player.tab.right_click(canvas())
  expect player.text("#lean h2") == "Patch A"

  // This part of patch C's badge is nearer to the oxygens beside that patch than to its own.
  player.click(3.5, 3.6)
  expect player.text("#lean h2") == "Patch C"
  expect player.to_place() == "24" and player.tab.is_disabled("Undo")
}

// These were read from a picture of the sheet by eye.
test "the card gives each patch of a large sheet its own total" with test_tabs {
  set_time_limit(120s)
  player = start_playing(address: "/?sheet=glacier-12", width: 8)
  for (row, column, letter, tint, total, size) in [
    (3.0, 1.0, "A", Tint.peach, "1 right, 1 up", 4),
    (1.0, 7.0, "B", Tint.mint, "no lean", 5),
    (4.0, 2.0, "D", Tint.mint, "2 left, 2 down", 2),
    (4.0, 5.0, "E", Tint.peach, "no lean", 3),
    (2.0, 8.0, "C", Tint.violet, "1 right, 3 down", 5),
    (7.0, 3.0, "F", Tint.lime, "4 down", 4),
    (7.0, 5.0, "G", Tint.violet, "1 left, 1 up", 4),
    (8.0, 7.0, "H", Tint.pink, "1 left, 3 up", 4),
  ] {
    player.point(row, column)
    expect player.text("#lean h2") == "Patch {letter}"
    expect (player.tab.attribute(css("#lean"), "style") else "").contains(tint.line)
    expect player.text("#lean dd") == "{total} | no lean | 0 of {size}"
  }
}

test "a badge goes hollow when its patch is met" with test_tabs {
  player = start_playing()
  expect player.color(3.5, 3.6) == Tint.mint.line
  player.place([(3, 3, :left), (3, 3, :right)])
  expect player.color(3.5, 3.6) == Tint.mint.line
  player.place([(4, 3, :left), (4, 3, :right)])
  expect player.color(3.5, 3.6) == Tint.mint.wash
}
