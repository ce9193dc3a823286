import random
import ./drawn { at }
import ./lattice { Side }
import ./layout { center }
import ./target { target_at }

const grid = Lattice { width: 3 }

fn tapped(x: F64, y: F64) -> Target? {
  target_at(grid, [Point { x: 150.0, y: 243.0 }], Point { x, y })
}

test "a tap finds an oxygen, the nearer end of a bond or a badge, and nothing in between" {
  expect tapped(205.0, 95.0) == some(:oxygen(at(1, 2)))
  expect tapped(148.0, 110.0) == some(:seat(grid.seat(at(1, 1), :right)))
  expect tapped(152.0, 110.0) == some(:seat(grid.seat(at(1, 2), :left)))
  expect tapped(290.0, 165.0) == some(:seat(grid.seat(at(2, 3), :up)))
  expect tapped(150.0, 222.0) == some(:badge(0))
  expect tapped(145.0, 145.0) is none and tapped(10.0, 100.0) is none
}

fn stroke_along(path: [Point], pixel: F64) -> Stroke {
  var stroke = Stroke(0, tapped(path[0].x, path[0].y), path[0], pixel)
  for point in path { stroke.move_to(grid, point) }
  stroke
}

fn swept_by(path: [(F64, F64)], pixel: F64) -> List<Seat> {
  stroke_along(path.map(((x, y)) => Point { x, y }), pixel).pushes()
}

test "a drag sweeps each hydrogen ahead of it, however fast, and round corners" {
  path = [(100.0, 104.0), (310.0, 96.0), (300.0, 200.0)]
  expect swept_by(path, each(0.1, 1.2, 50.0))
    == [grid.seat(at(1, 2), :left), grid.seat(at(1, 3), :left), grid.seat(at(2, 3), :up)]
}

test "a drag that turns back pushes the hydrogen one way and then the other" {
  expect swept_by([(150.0, 100.0), (175.0, 100.0), (125.0, 100.0)], 0.8)
    == [grid.seat(at(1, 2), :left), grid.seat(at(1, 1), :right)]
}

test "a drag across bonds or along a diagonal moves nothing" {
  expect swept_by([(150.0, 50.0), (150.0, 350.0)], 0.8).is_empty()
  expect swept_by([(105.0, 100.0), (305.0, 300.0)], 0.8).is_empty()
}

test "a sweep still pushes a hydrogen onward if it stops short, or ends where its loop began" {
  onward = grid.seat(at(1, 2), :left)
  expect swept_by([(each(100.0, 129.0), 100.0), (138.0, 100.0)], 0.6) == [onward]
  corners = [(200.0, 100.0), (200.0, 200.0), (100.0, 200.0), (100.0, 100.0)]
  expect swept_by([(129.0, 100.0)] + corners + [(129.0, 100.0)], 0.6)
    .filter(it => it.bond == onward.bond)
    .all(it => it == onward)
}

test "a hydrogen that's dragged past either oxygen can come back to its place at a slant" {
  (path, pixel) = each(
    ([(124.0, 101.0), (150.0, 100.0), (127.0, 91.0), (38.0, 108.0), (129.0, 100.0)], 1.35),
    ([(128.2, 98.8), (150.0, 100.0), (245.2, 100.1), (162.4, 81.0), (135.3, 106.3)], 1.884),
  )
  expect swept_by(path, pixel).last() == grid.seat(at(1, 1), :right)
}

test "a press on a badge that slips past the middle of a bond moves nothing" {
  expect swept_by([(151.0, 221.0), (148.0, 221.0)], 2.4).is_empty()
}

// A bond of the middle oxygen, on a sheet that's drawn at some size. `pixel` is how many of the
// picture's units one of the screen's covers, from Frost on a desk to Glacier on a small phone.
data Setting { side: Side, pixel: F64 }

fn between(edit rng: random.Rng, low: F64, high: F64) -> F64 { low + (high - low) * rng.float() }

fn random_setting(edit rng: random.Rng) -> Setting {
  Setting { side: Side.all[rng.below(4)], pixel: between(edit rng, 0.5, 4.3) }
}

// How far along the bond its hydrogen is drawn, at the near end, in the middle and at the far end.
const near = 29.0
const waiting = 50.0
const far = 71.0

fn Setting.point(self, along: F64) -> Point {
  center(at(2, 2)) + Point { x: F64(@side.dx), y: F64(@side.dy) } * along
}

// A step in any direction, of up to this length.
fn wobble(edit rng: random.Rng, length: F64) -> Point {
  angle = between(edit rng, 0.0, 6.283)
  Point { x: angle.cos(), y: angle.sin() } * between(edit rng, 0.0, length)
}

// Where a press that follows this path leaves the bond's hydrogen, as the board would have it.
fn Setting.outcome(self, path: [Point], before: F64) -> F64 {
  seat = grid.seat(at(2, 2), @side)
  stroke = stroke_along(path, @pixel)
  if stroke.is_tap() {
    some(:seat(pressed)) = stroke.pressed else panic("it began on the bond")
    clicked = if pressed == seat { near } else { far }
    return if clicked == before { waiting } else { clicked }
  }

  pushed = stroke.pushes().last_where(it => it.bond == seat.bond) else return before
  if pushed == seat { near } else { far }
}

test "a hydrogen that's dragged to a place sits there, at any size and by any detour" (seed: u32) {
  var rng = random.new(seed)
  for _ in 0..200 {
    setting = random_setting(edit rng)
    (before, place) = ([near, waiting, far][rng.below(3)], [near, far][rng.below(2)])
    var path = [setting.point(before) + wobble(edit rng, 6.0)].list()

    // One that's there already is first dragged away.
    if before == place { path.push(setting.point(waiting)) }
    for _ in 0..rng.below(3) {
      path.push(setting.point(between(edit rng, -60.0, 160.0)) + wobble(edit rng, 20.0))
    }

    path.push(setting.point(place) + wobble(edit rng, 9.0))
    expect setting.outcome(path, before) == place
  }
}

test "a click that slips by two pixels or less within one end is a click, at any size" (seed: u32) {
  var rng = random.new(seed)
  for _ in 0..200 {
    setting = random_setting(edit rng)
    (before, place) = ([near, waiting, far][rng.below(3)], [near, far][rng.below(2)])
    start = setting.point(place + (waiting - place) * between(edit rng, 0.0, 0.55))
    var path = [start].list()
    for _ in 0..rng.below(4) { path.push(start + wobble(edit rng, 2.0 * setting.pixel)) }
    expect setting.outcome(path, before) == if before == place { waiting } else { place }
  }
}
