// What a trial's card says and offers. These play Frost 1, which is drawn in frost_one.tests,
// unless they name another sheet.
import test_tabs { css, role, wait }
import ./frost_one { bad_guess, dead_end, whole_answer }
import ./player { canvas, conclusion, start_playing, turning }

with test_tabs

const settled = "Settled, if the ink and the pencil before it are right. With it at its other end,"

const settled_one =
  "Hydrogen 1 is at row 3, column 2, left. {settled} the oxygen at row 3, column 1 turned red."

test "pencil isn't counted until it's kept, and is then one step for Undo" {
  player = start_playing()
  tab = player.tab
  for key in ["h", "s", "h"] { tab.press(key) }
  player.place([(1, 1, :right)])
  player.click(1.0, 1.0)
  expect player.listed() == [
    "The question mark is at row 1, column 1, right. Suppose that it sits at the question mark.",
    "Hydrogen 1 is at row 2, column 1, up. Forced by the oxygen at row 1, column 1, which is full.",
  ]
  expect player.to_place() == "24" and tab.is_disabled("Hint") and tab.is_disabled("Melt")
  expect not tab.is_visible(conclusion) and tab.count(css(".stage.supposing")) == 1
  expect player.text("#lean dd") == "1 left, 1 down | no lean | 1 of 3"
  for key in ["?", "escape", "s"] { tab.press(key) }
  expect tab.count(role(:dialog)) == 0 and player.listed().size == 2
  tab.click("Keep")
  expect player.to_place() == "22" and tab.count(css(".supposing")) == 0 and tab.is_enabled("Hint")
  tab.click("Undo")
  expect player.to_place() == "24"
}

test "a forced chain that turns a patch red offers the other end, and inks that alone" {
  player = start_playing()
  player.pencil(dead_end)
  expect player.listed()[1..] == [
    "Hydrogen 1 is at row 1, column 2, left. Forced by the oxygen at row 1, column 1, which is full.",
    "Hydrogen 2 is at row 2, column 2, up. Forced by the oxygen at row 1, column 2, which is full.",
  ]
  expect player.text("#coach p")
    == "Patch A is red: up and down it has to total 1 down, and could total only between 1 up and "
      + "0. | Nothing was guessed. So if your ink is right, the question mark is wrong."
  expect player.tab.is_disabled("Keep")
  player.tab.click(conclusion)
  expect player.to_place() == "23" and player.sees_hydrogen(2, 1, :up)
  player.tab.click("Undo")
  expect player.to_place() == "24" and not player.is_supposing()
}

test "the card names a guess that comes before the red, and offers no conclusion" {
  player = start_playing()
  blame = "Hydrogen 1 is the first guess, and the red may be its fault."
  player.pencil([(1, 1, :right), (2, 2, :up)])
  expect player.text("#red").starts_with("Patch A is red")
  expect player.text("#verdict") == blame and not player.tab.is_visible(conclusion)
  player.tab.click("Rub out")
  player.pencil([dead_end[0], dead_end[1], dead_end[2], (3, 3, :right)])
  expect player.listed()[3].contains("A guess") and player.tab.is_visible(conclusion)
  player.tab.click("Rub out")
  player.pencil([dead_end[0], (3, 3, :right), dead_end[1], dead_end[2]])
  expect player.text("#verdict") == blame and not player.tab.is_visible(conclusion)
}

test "lifting or moving pencil lifts what came after it, and Undo and Redo step through that" {
  player = start_playing()
  player.pencil(dead_end + [dead_end[1]])
  expect player.listed().size == 1 and player.text("#coach p") == "Nothing is red so far."
  for (button, size) in [("Undo", 3), ("Redo", 1), ("Undo", 3)] {
    player.tab.click(button)
    expect player.listed().size == size
  }

  player.place([(1, 1, :right)])
  expect player.listed()[1..]
    == ["Hydrogen 1 is at row 1, column 1, right. A guess: its other end would turn nothing red."]
  expect player.text("#red")
    .starts_with("The oxygen at row 1, column 1 is red: it holds more than two hydrogens.")
  expect not player.tab.is_visible(conclusion)
}

test "a trial that inks nothing leaves the ink, Undo and Redo as they were" {
  player = start_playing()
  tab = player.tab
  player.place([(3, 1, :down), (4, 2, :left)])
  tab.click("Undo")
  for _ in 0..2 {
    player.pencil([(4, 1, :up)])
    tab.press("ctrl+z")
    expect ["Undo", "Redo", "Melt"].all(button => tab.is_disabled(button))
    expect player.listed().is_empty() and player.sees_hydrogen(3, 1, :down)
    player.place([(1, 1, :right)])
    tab.press("escape")
  }

  for button in ["Suppose", "Keep", "Redo"] { tab.click(button) }
  expect player.to_place() == "22"
}

test "each trial starts with no steps to undo or redo, and Keep takes the place of the ink's Redo" {
  player = start_playing()
  tab = player.tab
  player.place([(1, 1, :right)])
  tab.click("Undo")
  player.pencil([(3, 1, :down), (2, 2, :left)])
  for button in ["Undo", "Rub out", "Suppose"] { tab.click(button) }
  expect tab.is_disabled("Undo") and tab.is_disabled("Redo")
  player.place([(3, 1, :down), (2, 2, :left)])
  tab.click("Keep")
  expect player.to_place() == "22" and tab.is_disabled("Redo")
  for (button, left) in [("Undo", "24"), ("Redo", "22")] {
    tab.click(button)
    expect player.to_place() == left
  }

  tab.reload()
  expect player.to_place() == "22"
}

test "wrong ink can lead to a wrong conclusion, and red ink turns Suppose off" {
  player = start_playing()
  player.place([(1, 1, :down)])
  player.pencil([(1, 1, :right)])
  player.tab.click(conclusion)
  expect player.sees_hydrogen(1, 2, :left) and player.tab.is_enabled("Suppose")
  player.place([(4, 1, :up)])
  player.tab.press("s")
  expect player.tab.is_disabled("Suppose") and not player.is_supposing()
}

test "the whole answer in pencil isn't saved, and freezes the sheet only when it's kept" {
  set_time_limit(120s)
  (player, answer) = (start_playing(), whole_answer())
  tab = player.tab
  saved = tab.stored(:local, "notebook")
  player.pencil(answer)
  expect player.listed().size == 24 and player.to_place() == "24" and tab.count(css("#shelf")) == 0
  expect tab.stored(:local, "notebook") == saved
  tab.reload()
  expect not player.is_supposing() and player.to_place() == "24"
  player.pencil(answer)
  tab.click("Keep")
  expect player.to_place() == "Frozen" and player.text("#shelf h2") == "1 sheet frozen"
  expect tab.is_disabled("Suppose")
  tab.click("Undo")
  expect player.to_place() == "24"
}

test "another sheet, or another tab's move on this one, ends a trial, but other moves don't" {
  set_time_limit(120s)
  player = start_playing()
  player.pencil(dead_end)
  start_playing(address: "/?sheet=frost-2").place([(2, 2, :left)])
  other = start_playing(address: "/?sheet=frost-1")
  other.pencil([(3, 1, :down)])
  wait(100ms)
  expect player.listed().size == 3 and other.listed().size == 1
  other.tab.click("Keep")
  wait(100ms)
  expect not player.is_supposing() and player.to_place() == "23"
  player.pencil(dead_end)
  for button in ["Following sheet", "Previous sheet"] {
    player.open(button)
    expect not player.is_supposing() and player.to_place() == "23"
  }
}

test "Floe 1's first suppose hint gives patch B's figures, and so does the same in pencil" {
  set_time_limit(120s)
  player = start_playing(address: "/?sheet=floe-1", width: 7)
  figures = "left and right it has to total 0, and could total only between 4 left and 1 left."
  player.reach_hint("question mark")
  expect player.to_place() == "66"
  expect player.text("#coach p").contains("patch B, in the dashed line, would break: {figures}")
  player.tab.press("s")
  player.place([(1, 5, :left), (1, 6, :left)])
  expect player.text("#red") == "Patch B is red: {figures}"
  player.tab.click(conclusion)
  expect player.to_place() == "65" and player.sees_hydrogen(1, 4, :right)
}

test "on Glacier 12, a hint and a trial give the same figures for what patch E forces" {
  set_time_limit(120s)
  player = start_playing(address: "/?sheet=glacier-12", width: 8)
  need = "left and right it has to total 0"
  reasons = ["between 1 right and 3 right", "1 right"].map(range => {
    "Forced by patch E: {need}. With this hydrogen at its other end, it could total only {range}."
  })

  while player.to_place() != "61" { player.tab.press("h") }
  player.tab.press("h")
  expect player.text("#places").starts_with("The question mark is at row 4, column 4, right.")
  expect player.tab.texts(css("#coach li")) == reasons
  expect player.text("#coach p").contains("would break: {need}, and could total only 1 left.")
  player.pencil([(4, 4, :right), (4, 6, :left), (4, 7, :left)])
  expect player.listed()[1..] == [
    "Hydrogen 1 is at row 4, column 6, left. {reasons[0]}",
    "Hydrogen 2 is at row 4, column 7, left. {reasons[1]}",
  ]
  expect player.text("#red") == "Patch E is red: {need}, and could total only 1 left."
  player.tab.click(conclusion)
  expect player.to_place() == "60" and player.sees_hydrogen(4, 5, :left)
}

test "a guess that led to red is settled at its other end, and can then be kept" {
  player = start_playing()
  tab = player.tab
  player.pencil(bad_guess)
  expect player.text("#red").starts_with("The oxygen at row 3, column 1 is red")
  expect not tab.is_visible(conclusion)
  saved = tab.stored(:local, "notebook")
  tab.click(turning)
  expect player.listed()[1..] == [settled_one]
    and player.text("#coach p") == "Nothing is red so far."
  expect not tab.is_visible(conclusion) and not tab.is_visible(turning) and tab.is_focused(canvas())
  expect player.to_place() == "24" and tab.stored(:local, "notebook") == saved
  each(tab.click("Keep"), tab.press("k"))
  expect player.to_place() == "22" and player.sees_hydrogen(3, 2, :left)
}

test "a right guess that's turned isn't blamed for the red, and isn't forgotten by the verdict" {
  player = start_playing()
  player.pencil([dead_end[0], (3, 4, :left), dead_end[1], dead_end[2]])
  player.tab.press("g")
  expect player.listed()[1..] == [
    "Hydrogen 1 is at row 3, column 3, right. Settled, if the ink and the pencil before it are "
      + "right. With it at its other end, patch A turned red: up and down it has to total 1 down, "
      + "and could total only between 1 up and 0.",
  ]
  player.place(dead_end[1..])
  expect player.text("#verdict")
    == "Every guess is settled. So if your ink is right, the question mark is wrong."
  player.tab.press("o")
  expect player.to_place() == "23" and player.sees_hydrogen(2, 1, :up)
}

test "the verdict counts a turned guess that's simply forced, but not one that was rubbed out" {
  player = start_playing()
  player.pencil([dead_end[0], (4, 1, :up)])
  player.tab.press("g")
  player.place(dead_end[1..])
  expect player.listed()[1].starts_with("Hydrogen 1 is at row 3, column 1, down. Forced by")
  expect player.text("#verdict").starts_with("Every guess is settled.")
  player.tab.click("Rub out")
  player.pencil(dead_end)
  expect player.text("#verdict").starts_with("Nothing was guessed.")
}

test "Undo and Redo step over a turned guess, which is a guess again if it's placed by hand" {
  player = start_playing()
  tab = player.tab
  player.pencil(bad_guess)
  card = player.text("#coach")
  for button in [turning, "Undo"] { tab.click(button) }
  expect player.text("#coach") == card and player.listed().size == 3 and tab.is_visible(turning)
  tab.click("Redo")
  expect player.listed()[1..] == [settled_one]
  player.place([(3, 2, :left), (3, 2, :left)])
  expect player.listed()[1..]
    == ["Hydrogen 1 is at row 3, column 2, left. A guess: its other end would turn nothing red."]
}

test "with two guesses before the red, the card names the one that the button turns" {
  player = start_playing()
  player.pencil([bad_guess[0], (3, 4, :left), bad_guess[1], bad_guess[2]])
  expect player.text("#verdict")
    == "Hydrogen 1 is the first guess, and the red may be its fault. The one to turn round is "
      + "hydrogen 2, the last guess made while nothing was red."
  player.tab.click(turning)
  expect player.listed()[1..] == [
    "Hydrogen 1 is at row 3, column 4, left. A guess: its other end would turn nothing red.",
    settled_one.replace("Hydrogen 1", "Hydrogen 2"),
  ]
}

test "G settles a second guess, and leaves the first settled" {
  player = start_playing()
  player.pencil(bad_guess)
  player.tab.click(turning)
  player.place([(4, 2, :right), (3, 3, :down)])
  expect player.listed()[2].contains("A guess") and player.listed()[3].contains("Forced by patch C")
  expect player.text("#red").starts_with("The oxygen at row 4, column 3 is red")
  expect player.text("#verdict") == "Hydrogen 2 is the first guess, and the red may be its fault."
  player.tab.press("g")
  expect player.listed()[1..] == [
    settled_one,
    "Hydrogen 2 is at row 4, column 3, left. {settled} the oxygen at row 4, column 3 turned red.",
  ]
  expect player.text("#coach p") == "Nothing is red so far."
  player.tab.press("escape")
  expect player.to_place() == "24" and not player.is_supposing()
}

test "a guess that's red at once is simply forced when it's turned, and K and O don't touch it" {
  player = start_playing()
  player.pencil([(1, 1, :right), (2, 2, :up)])
  card = player.text("#coach")
  for key in ["k", "o"] { player.tab.press(key) }
  expect player.text("#coach") == card and player.to_place() == "24"
  player.tab.press("g")
  expect player.listed()[1..] == [
    "Hydrogen 1 is at row 1, column 2, down. Forced by patch A: up and down it has to total 1 down. "
      + "With this hydrogen at its other end, it could total only between 2 up and 0.",
  ]
}

test "on Floe 1, a guess that's tried both ways rules out the question mark" {
  set_time_limit(120s)
  player = start_playing(address: "/?sheet=floe-1", width: 7)
  tab = player.tab
  player.reach_hint("question mark")
  expect player.to_place() == "66"
  player.pencil([(3, 3, :left), (3, 2, :left), (4, 1, :right), (4, 2, :right)])
  figures = "left and right it has to total 0, and could total only 1 right."
  expect player.text("#red") == "Patch D is red: {figures}"
  tab.press("g")
  expect player.listed()[1..]
    == ["Hydrogen 1 is at row 3, column 1, right. {settled} patch D turned red: {figures}"]
  player.place([(4, 1, :up), (2, 2, :down)])
  expect player.listed().size == 4 and player.listed()[2..].all(line => line.contains("Forced by"))
  expect player.text("#red").starts_with("The oxygen at row 3, column 2 is red")
  expect tab.is_visible(conclusion) and not tab.is_visible(turning)
  tab.press("o")
  expect player.to_place() == "65" and player.sees_hydrogen(3, 2, :right)
  tab.click("Undo")
  expect player.to_place() == "66"
}
