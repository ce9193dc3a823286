import random
import test_tabs { css, wait }
import url
import ./colors
import ./player { Player, start_playing }

with test_tabs

test "each sheet keeps its own hydrogens, even after a reload" {
  player = start_playing()
  player.click(4.0, 1.0)
  player.open("Pond")
  expect player.text("#progress") == "60 to place" and player.tab.is_disabled("Undo")
  player.open("Following sheet")
  player.tab.visit("/")
  expect player.tab.address() == "/?sheet=pond-2" and player.tab.value("Sheet") == "2"
  player.open("Frost")
  expect player.text("#progress") == "22 to place" and player.sees_hydrogen(4, 2, :left)
}

// Players have saves like this one, so it has to go on meaning the same.
test "a save from the first release still opens, and is written back in the same form" {
  set_time_limit(120s)
  name = `{"level":"frost","number":1}`
  marks = ">...<" + "<...<" + ">...>" + ">>..<" + "<...<" + "><..>" + "<...>" + "<...>"
  saved = `{"pages":[{"name":NAME,"marks":"MARKS","is_frozen":false}],"bookmarks":[NAME]}`
    .replace("NAME", name)
    .replace("MARKS", marks)
  player = start_playing(address: "/?sheet=frost-2")
  player.tab.store(:local, "notebook", saved)
  player.tab.visit("/")
  expect player.sees_hydrogen(4, 2, :left) and player.sees_hydrogen(1, 2, :down)
  expect player.text("#progress") == "22 to place"
  for button in ["Melt", "Undo"] { player.tab.click(button) }
  expect player.tab.stored(:local, "notebook") == saved
}

test "an address opens its sheet, and one that names no sheet opens the last" {
  player = start_playing(address: "/?sheet=floe-31")
  expect player.text("#progress") == "84 to place" and player.tab.value("Sheet") == "31"
  player.tab.visit("/?sheet=floe-1000")
  expect player.tab.address() == "/?sheet=floe-31"
}

test "a sheet's number can be typed, and one that's out of range opens nothing" {
  player = start_playing()
  for typed in ["12", "0", "twelve", ""] {
    player.tab.type("Sheet", typed)
    player.tab.press("enter")
    wait(100ms)
    expect player.tab.address() == "/?sheet=frost-12"
  }

  expect player.tab.is_visible("Sheets are numbered from 1 to 999.")
  player.open("Previous sheet")
  expect player.tab.value("Sheet") == "11"
}

test "a hint doesn't outlast its sheet" {
  player = start_playing()
  player.tab.click("Hint")
  player.open("Pond")
  expect player.tab.is_visible("Hint")
}

test "two tabs on one sheet share their moves, and Undo can't erase the other's" {
  (one, other) = (start_playing(), start_playing())
  one.place([(4, 2, :left)])
  wait(100ms)
  other.place([(2, 2, :left)])
  wait(100ms)
  expect one.text("#progress") == "22 to place" and other.text("#progress") == "22 to place"
  expect one.tab.is_disabled("Undo")
}

test "a tab on another sheet doesn't disturb this one" {
  (one, other) = (start_playing(), start_playing(address: "/?sheet=frost-2"))
  one.place([(4, 2, :left)])
  wait(100ms)
  other.place([(2, 2, :left)])
  wait(100ms)
  expect one.tab.is_enabled("Undo")
  one.tab.reload()
  expect one.text("#progress") == "23 to place" and one.sees_hydrogen(4, 2, :left)
}

test "a frozen sheet is still frozen on the next visit, and leads on to the next" {
  player = start_playing()
  player.follow_hints()
  player.tab.reload()
  expect player.text("#progress") == "Frozen"
  player.open("Next sheet")
  expect player.text("#progress") == "24 to place" and player.tab.value("Sheet") == "2"
}

test "another level can be opened in the middle of the freezing" {
  set_time_limit(120s)
  player = start_playing()
  player.follow_hints()
  wait(300ms)
  player.open("Pond")
  expect Player { ..player, width: 6 }.color(0.58, 0.45) == colors.water
}

test "opening the sheet that's already open keeps its steps to undo" {
  player = start_playing()
  player.place([(2, 2, :left)])
  player.tab.type("Sheet", "01")
  player.tab.press("enter")
  wait(100ms)
  expect player.tab.is_enabled("Undo")
}

test "the game goes on when nothing can be saved, or what's saved is damaged" {
  player = start_playing()
  player.tab.store(:local, "notebook", "\{ damaged")
  player.tab.reload()
  player.tab.set_storage_full(true)
  player.click(4.0, 1.0)
  expect player.text("#progress") == "22 to place"
}

// On a phone, the field is left and the button is pressed at the same moment.
test "an arrow that's pressed straight after typing a number goes on from that number" {
  player = start_playing()
  player.tab.type("Sheet", "40")
  player.open("Following sheet")
  expect player.tab.address() == "/?sheet=frost-41"
}

type Choice = level | number | previous | following

// The model is the level that's open, and the number that each level was left at.
test "choices lead to the same sheet however quickly they're made" {
  set_time_limit(180s)
  tab = start_playing().tab
  var rng = random.new(1), level = Level.frost, numbers = [1, 1, 1, 1]
  for _ in 0..20 {
    for _ in 0..rng.between(1, 5) {
      at = Int(level)
      match Choice.all[rng.below(4)] {
        :level => {
          level = Level.all[rng.below(4)]
          tab.click(level.title)
        }
        :number => {
          numbers[at] = rng.between(1, 999)
          tab.type("Sheet", "{numbers[at]}")
          tab.press("enter")
        }
        :previous => {
          numbers[at] = if numbers[at] == 1 { 999 } else { numbers[at] - 1 }
          tab.click("Previous sheet")
        }
        :following => {
          numbers[at] = if numbers[at] == 999 { 1 } else { numbers[at] + 1 }
          tab.click("Following sheet")
        }
      }
    }

    wait(100ms)
    expect tab.address() == "/?sheet={level.name}-{numbers[Int(level)]}"
    expect tab.value("Sheet") == "{numbers[Int(level)]}"
  }
}

fn notice(player: Player) -> Text { player.text(".toast") }

test "capitals in a link make no difference" {
  player = start_playing(address: each("/?sheet=Pond-12", "/?sheet=POND-12", "/?Sheet=pond-12"))
  expect player.tab.address() == "/?sheet=pond-12" and player.text("#progress") == "60 to place"
  expect notice(player) == ""
}

test "an address with no sheet, or an empty one, gets no notice" {
  player = start_playing(address: each("/", "/?sheet=", "/?class=7b"))
  expect player.tab.address() == "/?sheet=frost-1" and notice(player) == ""
}

test "a link that names no sheet gets a notice, which stays until another sheet is chosen" {
  set_time_limit(120s)
  text = each("pond-12.", "pond-1000", "lake-1")
  player = start_playing(address: "/?sheet={text}")
  wait(1m)
  player.place([(2, 2, :left)])
  player.open("Frost")
  expect player.tab.address() == "/?sheet=frost-1"
  expect notice(player).starts_with("There's no sheet called “{text}”, so this is Frost 1.")
  for level in ["Pond", "Frost"] {
    player.open(level)
    expect notice(player) == ""
  }
}

test "the notice can be dismissed, and fits a phone however long the link is" {
  player = start_playing(address: "/?sheet={"W".repeat(5000)}")
  player.tab.resize(360, 700)
  expect notice(player).starts_with("There's no sheet called “{"W".repeat(40)}…”, so this is")
  box = player.tab.bounding_box(css(".toast"))
  expect box.x >= 0.0 and box.x + box.width <= 360.0
  expect not player.tab.overflows_horizontally(css(".toast"))
  player.tab.click(each("OK", "Dismiss"))
  wait(1s)
  expect notice(player) == ""
}

// Writes a sheet's code with capitals here and there, and half of the time with a slip in it.
fn mistyped(code: Str, edit rng: random.Rng) -> Text {
  var pieces = code.char_list().map(char => "{char}")
  for edit piece in pieces {
    if rng.chance(0.3) { piece = piece.upper_ascii() }
  }

  slips: List<Text> = ["", " ", ".", "-", "7", "%", "&", "#", "é", "<b>", "é".repeat(50)]
  if rng.chance(0.5) {
    pieces[rng.below(pieces.size)] = slips[rng.below(slips.size)]
  }

  pieces.join("")
}

test "a link opens the sheet that it spells, or else the page says which one it opened" {
  set_time_limit(180s)
  player = start_playing()
  var rng = random.new(1), last = SheetName { level: :frost, number: 1 }
  names =
    Level.all.flat_map(level => List.filled_by(999, at => SheetName { level, number: at + 1 }))
  for _ in 0..40 {
    text = mistyped(names[rng.below(names.size)].code(), edit rng)
    player.tab.visit("/?{url.build_query([url.Param { name: "sheet", value: text }])}")
    wait(100ms)
    if names.first_where(name => name.code().equals_no_case_ascii(text)) is some(spelled) {
      last = spelled
      expect notice(player) == ""
    } else {
      expect notice(player).contains("“{text.first_chars(40)}")
      expect notice(player).contains(last.title())
      expect text.char_count() <= 40 or not notice(player).contains(text.first_chars(41))
    }

    expect player.tab.address() == "/?sheet={last.code()}"
  }
}
