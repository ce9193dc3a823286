// These play Frost 1, which is drawn in frost_one.tests.
import random
import test_tabs { wait }
import ./colors
import ./lattice { Side }
import ./player { Hand, Player, canvas, start_on_phone, start_playing }
import ./tints { Tint }

with test_tabs

test "a click puts a hydrogen at the nearer end, and a second click lifts it" {
  player = start_playing()
  player.click(2.0, 1.4)
  expect player.sees_hydrogen(2, 1, :right) and player.text("#progress") == "23 to place"
  player.click(2.0, 1.6)
  expect player.sees_hydrogen(2, 2, :left) and not player.sees_hydrogen(2, 1, :right)
  player.place([(2, 2, :left)])
  expect not player.sees_hydrogen(2, 2, :left) and player.text("#progress") == "24 to place"
}

test "a pinned hydrogen stays where it is, and trying to move it isn't a step to undo" {
  player = start_playing()
  player.place([(2, 1, :left)])
  expect player.color(2.0, 0.29) == colors.pinned_hydrogen and player.tab.is_disabled("Undo")
}

test "a click on an oxygen that has two sends the others away" {
  player = start_playing()
  player.click(4.0, 1.0)
  expect player.sees_hydrogen(4, 2, :left) and player.sees_hydrogen(3, 1, :down)
}

test "an oxygen lights up with two hydrogens, and turns red with three" {
  player = start_playing()
  expect player.color(3.0, 1.13) == colors.waiting_oxygen
  player.place([(3, 1, :down)])
  expect player.color(3.0, 1.13) == colors.whole_oxygen
  player.place([(3, 1, :right)])
  expect player.color(3.0, 1.13) == colors.alarm
}

test "a patch's outline turns red once its lean is out of reach" {
  player = start_playing()
  expect player.color(0.58, 3.5) == Tint.violet.line
  player.place([(1, 4, :left)])
  expect player.color(0.58, 3.5) == colors.alarm
}

test "a patch and its badge turn red when it's the lean up and down that's out of reach" {
  player = start_playing()
  expect player.color(1.66, 3.73) == Tint.violet.line
  player.place([(2, 3, :up), (2, 4, :up)])
  expect player.text("#coach p").contains("Patch B can no longer reach its total for up and down.")
  expect not player.text("#coach p").contains("left and right")
  expect player.color(0.58, 3.5) == colors.alarm and player.color(1.66, 3.73) == colors.alarm
  expect player.color(0.578, 1.5) == Tint.peach.line
  player.tab.click("Melt")
  expect player.color(1.66, 3.73) == Tint.violet.line
}

test "a drag is one step to undo and redo" {
  player = start_playing()
  player.drag([(2.0, 1.0), (2.0, 4.0)])
  expect player.sees_hydrogen(2, 3, :left)
  player.tab.pointer_up()
  expect player.text("#progress") == "21 to place"
  player.tab.click("Undo")
  expect player.text("#progress") == "24 to place" and player.tab.is_disabled("Undo")
  player.tab.click("Redo")
  expect [2, 3, 4].all(column => player.sees_hydrogen(2, column, :left))
}

test "a drag that's interrupted, or joined by a second finger, leaves nothing behind" {
  player = start_playing()
  (tab, hand) = (player.tab, player.hand())
  hand.land(2.0, 1.0)
  hand.move(2.0, 2.0)
  expect player.sees_hydrogen(2, 2, :left)
  if each(false, true) {
    hand.land(3.0, 1.3, finger: 2)
    hand.lift(finger: 2)
    expect not player.sees_hydrogen(2, 2, :left) and not player.sees_hydrogen(3, 1, :right)
  }

  tab.cancel_touch()
  expect not player.sees_hydrogen(2, 2, :left) and tab.is_disabled("Undo")
  player.place([(3, 1, :right)])
  expect player.text("#progress") == "23 to place"
}

test "a pinch makes no move, even if the first finger has swept or goes on, but one finger does" {
  set_time_limit(120s)
  player = start_on_phone()
  (tab, hand) = (player.tab, player.hand())
  for (sweeps_first, goes_on) in [(false, false), (true, false), (false, true)] {
    hand.land(4.0, 4.0)
    if sweeps_first { hand.move(4.0, 3.0) }
    hand.land(4.0, 5.0, finger: 2)
    hand.move(4.0, 2.0)
    hand.move(4.0, 7.0, finger: 2)
    if not sweeps_first { expect hand.zoom() > 2.0 }

    hand.lift(finger: 2)
    if goes_on { hand.move(6.0, 2.0) }
    hand.lift()
    expect player.text("#progress") == "111 to place" and tab.is_disabled("Undo")
    expect player.text("#coach h2") == "Give every oxygen two hydrogens"
  }

  hand.land(4.0, 4.0)
  hand.move(4.0, 2.0)
  hand.lift()
  expect player.text("#progress") == "109 to place"
}

// Lands, moves and lifts up to three fingers at random, on the sheet or beside it, until all have
// lifted. The first stays down until there's a second.
fn touch_with_several(hand: Hand, edit rng: random.Rng) {
  var down = List<Int>(), landings = 0
  while landings < 2 or not down.is_empty() {
    finger = 1 + rng.below(3)
    (column, row) = (1.0 + F64(rng.below(10)) / 3.0, 1.0 + F64(rng.below(4)))
    if down.has(finger) and (landings < 2 or rng.chance(0.5)) {
      hand.move(row, column, finger: finger)
    } else if down.has(finger) {
      hand.lift(finger: finger)
      down.retain(other => other != finger)
    } else if landings < 4 {
      hand.land(row, if rng.chance(0.25) { -0.2 } else { column }, finger: finger)
      down.push(finger)
      landings += 1
    }
  }
}

test "no touch in which two fingers were down makes a move, and one finger then does" {
  set_time_limit(180s)
  player = start_playing()
  var rng = random.new(1)
  for round in 0..12 {
    if round == 6 { player.tab.click("Suppose") }
    touch_with_several(player.hand(), edit rng)

    // Chromium can lose track of a finger that lifts in mid-zoom, and then sends no page a press
    // until that finger has tapped again. These taps are between the bonds.
    hand = player.hand()
    for finger in 1..=3 { hand.tap(3.5, 1.5, finger: finger) }
    expect player.tab.is_disabled("Undo")
    hand.tap(2.0, 1.7)
    expect player.tab.is_enabled("Undo")
    player.tab.click("Undo")
  }
}

test "melting clears the sheet, and can be undone" {
  player = start_playing()
  expect player.tab.is_disabled("Melt")
  player.click(4.0, 1.0)
  player.tab.click("Melt")
  expect player.text("#progress") == "24 to place"
  player.tab.click("Undo")
  expect player.text("#progress") == "22 to place"
}

test "the keys choose an oxygen, take a hydrogen through its places, and finish the oxygen" {
  player = start_playing()
  tab = player.tab
  tab.focus(canvas())
  for key in ["up", "up", "left"] { tab.press(key) }
  expect player.text("#cursor")
    == "Row 1, column 1: up far and fixed, right open, down open, left near and fixed. It's in "
      + "patch A: 1 left, 1 down."
  tab.press("down")
  tab.press("shift+right")
  expect player.sees_hydrogen(2, 1, :right)
  tab.press("shift+right")
  tab.press("enter")
  expect player.text("#cursor")
    == "Row 2, column 1: up near, right far, down near, left far and fixed."
  tab.press("ctrl+z")
  expect player.text("#progress") == "23 to place"
  tab.press("ctrl+shift+z")
  expect player.text("#progress") == "21 to place"
}

test "an arrow with Ctrl or Alt leaves the keys' place alone, and Space finishes the oxygen" {
  player = start_playing()
  player.tab.focus(canvas())
  for key in ["down", "ctrl+right", "alt+down"] {
    player.tab.press(key)
    expect player.text("#cursor").starts_with("Row 1, column 1:")
  }

  for key in ["shift+right", "space"] { player.tab.press(key) }
  expect player.to_place() == "22"
  expect player.text("#cursor")
    .starts_with("Row 1, column 1: up far and fixed, right near, down far, left near and fixed.")
}

test "a pin inside the rim is announced, and neither a click, a drag nor a key moves it" {
  set_time_limit(120s)
  player = start_playing(address: "/?sheet=glacier-12", width: 8)
  player.place([(1, 6, :down), (2, 6, :up)])
  player.drag([(2.0, 6.0), (1.0, 6.0)])
  player.tab.pointer_up()
  player.tab.focus(canvas())
  for key in "down down right right right right right shift+up".words() { player.tab.press(key) }
  expect player.text("#cursor")
    == "Row 2, column 6: up near and fixed, right open, down open, left open. It's in patch B: no lean."
  expect player.color(1.71, 6.0) == colors.pinned_hydrogen and player.tab.is_disabled("Undo")

  // The bond below it, and the one in the far corner, can be moved.
  player.place([(3, 6, :up), (8, 8, :left)])
  expect player.sees_hydrogen(3, 6, :up) and player.sees_hydrogen(8, 8, :left)
}

test "a drag that's still held when another sheet opens doesn't touch the new one" {
  player = start_playing()
  player.drag([(2.0, 1.0), (2.0, 3.0)])
  player.tab.press_in("Following sheet", "enter")
  wait(100ms)
  player.tab.pointer_up()
  expect player.tab.value("Sheet") == "2" and player.text("#progress") == "24 to place"
}

test "a drag that turns back leaves the hydrogen where it was last pushed" {
  player = start_playing()
  player.drag([(2.0, 1.0), (2.0, 2.0), (2.0, 1.0)])
  player.tab.pointer_up()
  expect player.sees_hydrogen(2, 1, :right) and player.text("#progress") == "23 to place"
}

// Drags along row 2 from one column to another, and lets go.
fn slide(player: Player, from: F64, to: F64, by_finger: Bool) {
  if by_finger {
    hand = player.hand()
    hand.land(2.0, from)
    hand.move(2.0, to)
    hand.lift()
  } else {
    player.drag([(2.0, from), (2.0, (from + to) / 2.0), (2.0, to)])
    player.tab.pointer_up()
  }
}

test "on a phone, a hydrogen that's dragged just as far as its place sits there" {
  set_time_limit(120s)
  (player, by_finger) = (start_on_phone(), each(false, true))
  for (from, to, column, side) in [(2.52, 2.29, 2, Side.right), (2.48, 2.71, 3, :left)] {
    slide(player, from, to, by_finger)
    expect player.sees_hydrogen(2, column, side) and player.text("#progress") == "110 to place"
    for key in ["ctrl+z", "s"] { player.tab.press(key) }
    slide(player, from, to, by_finger)
    expect player.text("#coach li .sr-only")
      == "The question mark is at row 2, column {column}, {side.name}."
    player.tab.press("escape")
  }
}

test "on a phone, a click that slips two pixels still lifts a hydrogen" {
  set_time_limit(120s)
  player = start_on_phone()
  for by_finger in [false, true] {
    player.place([(2, 2, :right)])
    expect player.text("#progress") == "110 to place"
    slide(player, 2.29, 2.29 - 2.0 / player.pixels(1.0), by_finger)
    expect player.text("#progress") == "111 to place"
  }
}

test "a drag in pencil shows as it goes, keeps its order past a full loop, and is one step" {
  player = start_playing()
  player.tab.press("s")
  player.drag([(2.0, 1.0), (2.0, 2.0), (3.0, 2.0), (3.0, 1.0), (2.0, 1.0), (2.0, 2.0)])
  expect player.color(2.0, 1.81) == colors.supposed
  player.tab.pointer_up()
  expect player.text("#coach li .sr-only")
    == "The question mark is at row 2, column 2, left. | Hydrogen 1 is at row 3, column 2, up. | "
      + "Hydrogen 2 is at row 3, column 1, right. | Hydrogen 3 is at row 2, column 1, down."
  player.tab.click("Undo")
  expect player.text("#coach li") == "" and player.is_supposing()
}

test "a drag in pencil that turns back lifts what it placed after the hydrogen that it moves" {
  player = start_playing()
  player.tab.press("s")
  player.drag([(2.0, 1.0), (2.0, 3.0), (2.0, 1.0)])
  player.tab.pointer_up()
  expect player.text("#coach li .sr-only") == "The question mark is at row 2, column 1, right."
}

test "a press that's still held when its trial ends inks nothing" {
  player = start_playing()
  player.tab.press("s")
  player.drag([(2.0, 1.3), (2.0, each(1.3, 3.0))])
  player.tab.press("escape")
  player.tab.pointer_up()
  expect player.text("#progress") == "24 to place" and not player.is_supposing()
}

test "a drag that's still held when a trial starts places neither ink nor pencil" {
  player = start_playing()
  player.drag([(2.0, 1.0), (2.0, 3.0)])
  player.tab.press("s")
  player.point(2.0, 4.0)
  player.tab.pointer_up()
  expect player.is_supposing() and player.listed().is_empty()
  expect player.to_place() == "24" and player.tab.is_disabled("Undo")
}

test "a drag that's let go off the sheet is one move" {
  player = start_playing()
  player.drag([(2.0, 2.0), (2.0, 5.5)])
  player.tab.pointer_up()
  expect player.to_place() == "22"
  player.tab.click("Undo")
  expect player.to_place() == "24"
}

test "a drag that a menu interrupts is dropped" {
  player = start_playing()
  player.drag([(2.0, 1.0), (2.0, 2.0)])
  player.tab.fire_event(canvas(), "contextmenu")
  player.point(2.0, 4.0)
  player.tab.pointer_up()
  expect player.text("#progress") == "24 to place"
}

test "a badge and a molecule's arrow both point the way of the lean" {
  player = start_playing()

  // The peach patch leans left and down, and the violet one right and down.
  expect player.color(1.71, 1.29) == Tint.peach.line and player.color(1.25, 1.75) == Tint.peach.wash
  expect player.color(1.66, 3.73) == Tint.violet.line and player.color(1.66, 3.27) == colors.water

  // The arrow in the violet badge's top row has its barbs on the right.
  expect player.color(1.312, 3.612) == colors.dark and player.color(1.312, 3.538) != colors.dark

  // The bottom left molecule leans left and down, so its arrow has a barb on its left.
  expect player.color(4.0, 0.94) == colors.dark and player.color(4.0, 1.06) == colors.whole_oxygen
}

test "the bottom of the sheet is drawn in a window that gives it just 300 pixels" {
  player = start_playing()
  player.tab.resize(748, 700)
  player.tab.reload()
  player.place([(4, 2, :left)])
  expect player.tab.bounding_box(canvas()).width == 300.0 and player.sees_hydrogen(4, 2, :left)
}

test "the keys keep their place through the help and Tab, but not on another sheet" {
  player = start_playing()
  tab = player.tab
  tab.focus(canvas())
  for key in "down down down right ?".words() { tab.press(key) }
  tab.click("Close")
  tab.press_in(canvas(), "right")
  expect player.text("#cursor").starts_with("Row 3, column 3:")
  expect player.text("#cursor").contains("in patch C")
  for key in ["tab", "shift+tab", "down"] { tab.press(key) }
  expect player.text("#cursor").starts_with("Row 4, column 3:")
  player.open("Following sheet")
  tab.press_in(canvas(), "down")
  expect player.text("#cursor").starts_with("Row 1, column 1:")
}

test "the keys' place is ringed and announced only while the sheet has the focus" {
  player = start_playing()
  player.tab.press_in(canvas(), "down")
  player.tab.press("tab")
  expect player.text("#cursor") == "" and player.color(0.71, 1.29) != colors.hydrogen
  player.tab.press("shift+tab")
  expect player.text("#cursor").starts_with("Row 1, column 1:")
  expect player.color(0.71, 1.29) == colors.hydrogen
}

type Interruption = help | tab_away | button | field | menu | other_window | click | other_sheet

fn interrupt(player: Player, interruption: Interruption) {
  tab = player.tab
  match interruption {
    :help => for key in ["?", "escape"] { tab.press(key) }
    :tab_away => tab.press("tab")
    :button => player.open("Frost")
    :field => tab.focus("Sheet")
    :menu => tab.fire_event(canvas(), "contextmenu")
    :other_window => for event in ["blur", "focus"] { tab.fire_event(canvas(), event) }
    :click => player.click(0.5, 0.5)
    :other_sheet => player.open("Following sheet")
  }
}

// The model is the place, which only a click on the sheet or another sheet takes away.
test "an arrow key goes on from the last place, whatever has come between" {
  set_time_limit(180s)
  player = start_playing()
  var rng = random.new(1), place: (Int, Int)? = none
  for _ in 0..3 {
    for interruption in rng.sample(Interruption.all, Interruption.all.size) {
      interrupt(player, interruption)
      if interruption is :click | :other_sheet { place = none }
      for _ in 0..3 {
        side = Side.all[rng.weighted([1.0, 3.0, 3.0, 1.0]) else panic("there are weights")]
        player.tab.press_in(canvas(), side.name)
        (row, column) = match place {
          none => (1, 1)
          some(last) => ((last.0 + side.dy).clamp(1, 4), (last.1 + side.dx).clamp(1, 4))
        }

        expect player.text("#cursor").starts_with("Row {row}, column {column}:")
        place = (row, column)
      }
    }
  }
}
