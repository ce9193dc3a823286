import test_tabs { css, wait }
import ./player { start_playing }

with test_tabs

test "a frozen sheet goes on the shelf, can be opened from there, and leaves when it's melted" {
  set_time_limit(120s)
  player = start_playing()
  tab = player.tab
  tab.set_reduced_motion(true)
  expect tab.count(css("#shelf")) == 0
  player.follow_hints()
  player.open("Next sheet")
  player.click(0.7, 1.0)
  expect player.text("#shelf h2") == "1 sheet frozen"
  expect tab.color_at(css("#shelf canvas"), 10.0, 10.0).a == 255
  player.open("Frost 1")
  expect player.text("#progress") == "Frozen"
  tab.click("Melt")
  expect tab.count(css("#shelf")) == 0
}

test "the pattern can be saved as a picture" {
  set_time_limit(120s)
  player = start_playing()
  player.tab.set_reduced_motion(true)
  player.follow_hints()
  player.tab.click("Save the picture")

  // The browser encodes a picture in real time, which the page's clock doesn't count. So it's the
  // test's time limit that ends this wait if no picture comes.
  while player.tab.downloads().is_empty() { wait(100ms) }
  [file] = player.tab.downloads() else panic("there's more than one download")
  expect file.name == "square-ice-frost-1.png" and file.body[1..4] == "PNG".bytes
  expect file.body.be32(16) == 2000
}
