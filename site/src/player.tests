// Lets a page test play. A point is a row and a column from 1, like a place, so (1, 1.5) is the
// middle of the bond between the first two oxygens. These helpers don't use the page's own layout.
import test_tabs { BoundingBox, BrowserTab, TestColor, css, open_tab, wait }
import ./drawn { Place }
import ./lattice { Side }

pub const conclusion = "So it's the other end"
pub const turning = "So the guess is wrong"

pub data Player { tab: BrowserTab, width: Int = 4 }

pub fn canvas() -> Text { css("#sheet") }

pub fn start_playing(address: Str = "/", width: Int = 4) -> Player {
  tab = open_tab(address)
  tab.resize(1360, 860)
  wait(100ms)
  Player { tab, width }
}

// Glacier 12 on a phone, where a hydrogen's place is 9 pixels from the middle of its bond.
pub fn start_on_phone() -> Player {
  player = start_playing(address: "/?sheet=glacier-12", width: 8)
  player.tab.resize(390, 664)
  wait(100ms)
  player
}

// How many pixels this many bonds cover. The sheet's edge is at row 0 and column 0.
pub fn Player.pixels(self, bonds: F64) -> F64 {
  bonds / F64(@width + 1) * @tab.bounding_box(canvas()).width
}

pub fn Player.point(self, row: F64, column: F64) {
  @tab.point_at(canvas(), @pixels(column), @pixels(row))
}

pub fn Player.click(self, row: F64, column: F64) {
  @point(row, column)
  @tab.pointer_down()
  @tab.pointer_up()
}

// Leaves the pointer down at the end of the path.
pub fn Player.drag(self, path: [(F64, F64)]) {
  @point(path[0].0, path[0].1)
  @tab.pointer_down()
  for (row, column) in path[1..] { @point(row, column) }
}

// Where to aim for a hydrogen's place.
pub fn point_near(place: Place) -> (F64, F64) {
  (row, column, side) = place
  (F64(row) + 0.3 * F64(side.dy), F64(column) + 0.3 * F64(side.dx))
}

// Clicks hydrogens' places.
pub fn Player.place(self, places: [Place]) {
  for place in places {
    (row, column) = point_near(place)
    @click(row, column)
  }
}

// The same, after starting a trial if none is on.
pub fn Player.pencil(self, places: [Place]) {
  if not @is_supposing() { @tab.click("Suppose") }
  @place(places)
}

pub fn Player.is_supposing(self) -> Bool { @tab.is_visible("Rub out") }

// A color as CSS and colors.stet write it.
pub fn written(color: TestColor) -> Text { "#{color.r.hex(2)}{color.g.hex(2)}{color.b.hex(2)}" }

// The canvas's color at a point, once the hydrogens have stopped sliding.
pub fn Player.color(self, row: F64, column: F64) -> Text {
  wait(300ms)
  written(@tab.color_at(canvas(), @pixels(column), @pixels(row)))
}

pub fn Player.sees_hydrogen(self, row: Int, column: Int, side: Side) -> Bool {
  @color(F64(row) + 0.29 * F64(side.dy), F64(column) + 0.29 * F64(side.dx)) == "#ffffff"
}

// Holds a key down until it has repeated this many times.
pub fn Player.hold(self, key: Str, repeats: Int) {
  @tab.key_down(key)
  for _ in 0..repeats { @tab.key_repeat(key) }
  @tab.key_up(key)
}

// Presses a button that opens another sheet, and waits for that.
pub fn Player.open(self, button: Str) {
  @tab.click(button)
  wait(100ms)
}

// Carries out hints until one that has these words is on show.
pub fn Player.reach_hint(self, words: Str) {
  while not @text("#coach p").contains(words) { @tab.press("h") }
}

pub fn Player.follow_hints(self) {
  while @tab.is_visible("Hint") and @tab.is_enabled("Hint") {
    @tab.click("Hint")
    @tab.click("Do it")
  }
}

pub fn Player.text(self, selector: Str) -> Text { @tab.texts(css(selector)).join(" | ") }

// The lines that the card lists, for a trial's pencil or a hint's chain.
pub fn Player.listed(self) -> List<Text> { @tab.texts(css("#coach li")) }

// The number of hydrogens to place, or "Frozen".
pub fn Player.to_place(self) -> Text { @text("#progress").replace(" to place", "") }

// Fingers, which aim at where the sheet was on the screen before they zoomed the page.
pub data Hand { player: Player, sheet: BoundingBox }

pub fn Player.hand(self) -> Hand { Hand { player: self, sheet: @tab.bounding_box(canvas()) } }

pub fn Hand.zoom(self) -> F64 { @player.tab.bounding_box(canvas()).width / @sheet.width }

fn Hand.aim(self, row: F64, column: F64) -> (F64, F64) {
  (page, step) = (@player.tab.bounding_box(css("body")), @sheet.width / F64(@player.width + 1))
  (x, y) = (@sheet.x + column * step, @sheet.y + row * step)
  ((x - page.x) / @zoom(), (y - page.y) / @zoom())
}

pub fn Hand.land(self, row: F64, column: F64, finger: Int = 1) {
  (x, y) = @aim(row, column)
  @player.tab.finger_down(css("body"), x, y, finger: finger)
}

pub fn Hand.move(self, row: F64, column: F64, finger: Int = 1) {
  (x, y) = @aim(row, column)
  @player.tab.finger_move(css("body"), x, y, finger: finger)
}

pub fn Hand.lift(self, finger: Int = 1) { @player.tab.finger_up(finger: finger) }

pub fn Hand.tap(self, row: F64, column: F64, finger: Int = 1) {
  @land(row, column, finger: finger)
  @lift(finger: finger)
}
