// How a trial's long lists scroll. These play Frost 1, which is drawn in frost_one.tests.
import random
import test_tabs { BoundingBox, becomes_true, css, wait }
import ./drawn { Place }
import ./frost_one { whole_answer }
import ./lattice { Side }
import ./player { Player, start_playing, turning }

with test_tabs

// A box that scrolls does so by whole pixels, so it can be up to one short.
fn is_within(inner: BoundingBox, outer: BoundingBox) -> Bool {
  inner.y > outer.y - 1.0 and inner.y + inner.height < outer.y + outer.height + 1.0
}

fn is_in_window(player: Player, target: Str) -> Bool {
  window = BoundingBox { x: 0.0, y: 0.0, width: 1360.0, height: 860.0 }
  is_within(player.tab.bounding_box(target), window)
}

// Tabs to a box that scrolls, and checks that Home and End show its first and last lines.
fn scroll_by_keys(player: Player, box: Str, line: Str) {
  tab = player.tab
  for _ in 0..20 {
    if not tab.is_focused(css(box)) { tab.press("tab") }
  }

  for (key, end) in [("home", "first"), ("end", "last")] {
    tab.press(key)
    target = css("{box} {line}:{end}-child")
    expect becomes_true(2s, () => is_within(tab.bounding_box(target), tab.bounding_box(css(box))))
  }
}

test "the whole answer in pencil leaves the buttons and the lean card in view, and scrolls" {
  set_time_limit(120s)
  player = start_playing()
  tab = player.tab
  player.pencil(whole_answer())
  expect ["Rub out", "Keep", css("#lean")].all(target => is_in_window(player, target))
  (lines, box) = (tab.bounding_boxes(css("#pencil li")), tab.bounding_box(css("#pencil")))
  expect lines.size == 24 and is_within(lines[23], box) and not is_within(lines[0], box)
  scroll_by_keys(player, "#pencil", "li")
  expect ["Rub out", "Keep", css("#lean")].all(target => is_in_window(player, target))
}

test "many lines of red leave the buttons, the verdict and the lean card in view too" {
  set_time_limit(120s)
  player = start_playing()
  for (row, column) in [(3, 3), (2, 2), (1, 3), (2, 4)] {
    player.pencil(Side.all.map(side => (row, column, side)))
  }

  expect player.tab.count(css("#red p")) >= 8
  for target in ["Rub out", "Keep", turning, css("#verdict"), css("#lean")] {
    expect is_in_window(player, target)
  }

  scroll_by_keys(player, "#red", "p")
  scroll_by_keys(player, "#pencil", "li")
}

const fourteen: List<Place> = [
  (1, 1, :right), (1, 3, :left), (1, 3, :right), (2, 2, :left), (2, 3, :left), (2, 4, :left),
  (3, 2, :left), (3, 2, :right), (3, 4, :left), (4, 2, :left), (4, 3, :left), (4, 3, :right),
  (2, 1, :up), (2, 1, :down),
]

// The question mark's line is number 0.
fn shows_line(player: Player, number: Int) -> Bool {
  tab = player.tab
  wait(100ms)
  is_within(tab.bounding_boxes(css("#pencil li"))[number], tab.bounding_box(css("#pencil")))
}

fn turn_wheel(player: Player, pixels: F64) {
  player.tab.scroll_by(css("#pencil"), 0.0, pixels)
  wait(500ms)
}

test "a list that's scrolled to its end shows each new line, and one that's scrolled back stays" {
  set_time_limit(120s)
  player = start_playing()
  player.pencil(fourteen)
  each(turn_wheel(player, 120.0), scroll_by_keys(player, "#pencil", "li"))
  player.place([(3, 1, :down), (1, 2, :down), (2, 2, :down)])
  expect shows_line(player, 16)
  turn_wheel(player, -2000.0)
  player.place([(2, 3, :up)])
  expect shows_line(player, 0) and not shows_line(player, 17)
  turn_wheel(player, 2000.0)
  player.place([(3, 3, :up)])
  expect shows_line(player, 18)
}

// How far the question mark's line has been scrolled out of the list's box.
fn scrolled(player: Player) -> F64 {
  tab = player.tab
  tab.bounding_box(css("#pencil")).y - tab.bounding_box(css("#pencil li:first-child")).y
}

type ListStep = wheel | key | lift | resize

// The list comes to its end by being scrolled there, by losing lines, or by being given room.
test "a new line is shown if the list was at its end, however it got there, and else moves nothing" {
  set_time_limit(240s)
  (player, ratio) = (start_playing(), each(1.0, 1.25))
  (tab, places) =
    (player.tab, fourteen + [(3, 1, :down), (1, 2, :down), (2, 2, :down), (2, 3, :up)])
  tab.resize(1360, 860, pixel_ratio: ratio)
  tab.set_reduced_motion(true)
  player.pencil(places[..12])
  var rng = random.new(1), count = 12, seen = Set<Bool>()
  for _ in 0..5 {
    for step in rng.sample(ListStep.all, ListStep.all.size) {
      match step {
        :wheel => turn_wheel(player, [-2000.0, -120.0, -8.0, 120.0, 2000.0][rng.below(5)])
        :key => {
          tab.press_in(css("#pencil"), ["home", "end"][rng.below(2)])
          wait(500ms)
        }
        :lift => {
          count -= 1 + rng.below(min(count - 1, 6))
          player.place([places[count]])
        }
        :resize => tab.resize(1360, [800, 860, 1100][rng.below(3)], pixel_ratio: ratio)
      }

      if count == places.size { continue }
      (was_at_end, before) = (shows_line(player, count - 1), scrolled(player))
      player.place([places[count]])
      expect if was_at_end {
        shows_line(player, count)
      } else {
        (scrolled(player) - before).abs() < 1.0
      }

      seen.add(was_at_end)
      count += 1
    }
  }

  expect seen.size == 2
}
