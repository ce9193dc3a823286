// Lets a page test play. Places are given as a column and a row, so (0.5, 0) is the middle of the
// bond between the first two oxygens. These helpers don't use the page's own layout code.
import test_tabs { BoundingBox, BrowserTab, TestColor, css, open_tab, wait }
import ./drawn { Place }

pub data Player { tab: BrowserTab, width: Int = 4 }

pub fn canvas() -> Text { css("#sheet") }

pub fn start_playing(address: Str = "/", width: Int = 4) -> Player {
  tab = open_tab(address)
  tab.resize(1360, 860)
  wait(100ms)
  Player { tab, width }
}

// Glacier 12 on a phone, where a hydrogen's place is 9 pixels from the middle of its bond.
pub fn start_on_phone() -> Player {
  player = start_playing(address: "/?sheet=glacier-12", width: 8)
  player.tab.resize(390, 664)
  wait(100ms)
  player
}

pub fn Player.pixels(self, place: F64) -> F64 {
  (place + 1.0) / F64(@width + 1) * @tab.bounding_box(canvas()).width
}

pub fn Player.point(self, column: F64, row: F64) {
  @tab.point_at(canvas(), @pixels(column), @pixels(row))
}

pub fn Player.click(self, column: F64, row: F64) {
  @point(column, row)
  @tab.pointer_down()
  @tab.pointer_up()
}

// Leaves the pointer down at the end of the path.
pub fn Player.drag(self, path: [(F64, F64)]) {
  @point(path[0].0, path[0].1)
  @tab.pointer_down()
  for (column, row) in path[1..] { @point(column, row) }
}

// Clicks hydrogens' places.
pub fn Player.place(self, places: [Place]) {
  for (row, column, side) in places {
    @click(F64(column - 1) + 0.3 * F64(side.dx), F64(row - 1) + 0.3 * F64(side.dy))
  }
}

// The same, after starting a trial if none is on.
pub fn Player.pencil(self, places: [Place]) {
  if not @is_supposing() { @tab.click("Suppose") }
  @place(places)
}

pub fn Player.is_supposing(self) -> Bool { @tab.is_visible("Rub out") }

// A color as CSS and colors.stet write it.
pub fn written(color: TestColor) -> Text { "#{color.r.hex(2)}{color.g.hex(2)}{color.b.hex(2)}" }

// The canvas's color at a point, once the hydrogens have stopped sliding.
pub fn Player.color(self, column: F64, row: F64) -> Text {
  wait(300ms)
  written(@tab.color_at(canvas(), @pixels(column), @pixels(row)))
}

pub fn Player.sees_hydrogen(self, column: F64, row: F64) -> Bool {
  @color(column, row) == "#ffffff"
}

// Holds a key down until it has repeated this many times.
pub fn Player.hold(self, key: Str, repeats: Int) {
  @tab.key_down(key)
  for _ in 0..repeats { @tab.key_repeat(key) }
  @tab.key_up(key)
}

// Presses a button that opens another sheet, and waits for that.
pub fn Player.open(self, button: Str) {
  @tab.click(button)
  wait(100ms)
}

// Carries out hints until one that has these words is on show.
pub fn Player.reach_hint(self, words: Str) {
  while not @text("#coach p").contains(words) { @tab.press("h") }
}

pub fn Player.follow_hints(self) {
  while @tab.is_visible("Hint") and @tab.is_enabled("Hint") {
    @tab.click("Hint")
    @tab.click("Do it")
  }
}

pub fn Player.text(self, selector: Str) -> Text { @tab.texts(css(selector)).join(" | ") }

// Fingers, which aim at where the sheet was on the screen before they zoomed the page.
pub data Hand { player: Player, sheet: BoundingBox }

pub fn Player.hand(self) -> Hand { Hand { player: self, sheet: @tab.bounding_box(canvas()) } }

pub fn Hand.zoom(self) -> F64 { @player.tab.bounding_box(canvas()).width / @sheet.width }

fn Hand.aim(self, column: F64, row: F64) -> (F64, F64) {
  (page, step) = (@player.tab.bounding_box(css("body")), @sheet.width / F64(@player.width + 1))
  (x, y) = (@sheet.x + (column + 1.0) * step, @sheet.y + (row + 1.0) * step)
  ((x - page.x) / @zoom(), (y - page.y) / @zoom())
}

pub fn Hand.land(self, column: F64, row: F64, finger: Int = 1) {
  (x, y) = @aim(column, row)
  @player.tab.finger_down(css("body"), x, y, finger: finger)
}

pub fn Hand.move(self, column: F64, row: F64, finger: Int = 1) {
  (x, y) = @aim(column, row)
  @player.tab.finger_move(css("body"), x, y, finger: finger)
}

pub fn Hand.lift(self, finger: Int = 1) { @player.tab.finger_up(finger: finger) }

pub fn Hand.tap(self, column: F64, row: F64, finger: Int = 1) {
  @land(column, row, finger: finger)
  @lift(finger: finger)
}
