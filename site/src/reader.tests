// Lets a page test read the sheet off the canvas's pixels, as a player does. A Point is in
// hundredths of a bond, so row 1, column 2 is at x: 200, y: 100. Each pixel is a call to the
// browser, so this looks at as few as it can.
import codec
import json
import test_tabs { TestColor, open_blank_tab, wait }
import ./colors
import ./game { Game }
import ./hint_places { Spot }
import ./lattice { Oxygen, Side }
import ./layout { Point }
import ./level { SheetName }
import ./notebook { Notebook }
import ./player { Player, canvas, written }
import ./sheet { Lean }
import ./tints { Tint }

pub type Reader { pub readonly player: Player, scale: F64 }

pub fn named(code: Str) -> SheetName { SheetName.parse(code) else panic("not a name") }

// Opens a sheet where a game of it has got to, on a screen that's fine enough for a thin line to
// have pixels of its own color.
pub fn open_to_read(name: SheetName, game: Game) -> Reader {
  var notebook = Notebook {}
  notebook.write(name, game)
  tab = open_blank_tab()
  tab.resize(1360, 860, pixel_ratio: 2.0)
  tab.store(:local, "notebook", json.encode(notebook))
  tab.visit("/?sheet={name.code()}")
  wait(100ms)
  player = Player { tab, width: name.level.width }
  Reader { player, scale: player.pixels(1.0) / 100.0 }
}

fn Reader.pixel(self, at: Point) -> TestColor {
  @player.tab.color_at(canvas(), at.x * @scale, at.y * @scale)
}

pub fn Reader.color(self, at: Point) -> Text { written(@pixel(at)) }

fn on_bond(oxygen: Oxygen, side: Side, along: F64, aside: F64 = 0.0) -> Point {
  (dx, dy) = (F64(side.dx), F64(side.dy))
  Point {
    x: F64(100 * (oxygen.column + 1)) + along * dx + aside * dy,
    y: F64(100 * (oxygen.row + 1)) + along * dy + aside * dx,
  }
}

pub type Hydrogen = waiting | near | far | pinned_near | pinned_far

// All the hydrogens that show on one of an oxygen's bonds.
pub fn Reader.hydrogens(self, oxygen: Oxygen, side: Side) -> List<Hydrogen> {
  var seen = List<Hydrogen>()
  (near, far) = (@color(on_bond(oxygen, side, 29.0)), @color(on_bond(oxygen, side, 71.0)))
  if @color(on_bond(oxygen, side, 44.0)) == colors.waiting_hydrogen { seen.push(:waiting) }
  if near == colors.hydrogen { seen.push(:near) }
  if far == colors.hydrogen { seen.push(:far) }
  if near == colors.pinned_hydrogen { seen.push(:pinned_near) }
  if far == colors.pinned_hydrogen { seen.push(:pinned_far) }
  seen
}

pub fn Reader.oxygen_color(self, oxygen: Oxygen) -> Text { @color(on_bond(oxygen, :right, 13.0)) }

// A molecule's arrow has a barb on each side that it leans to.
pub fn Reader.molecule_lean(self, oxygen: Oxygen) -> Lean {
  barbs = Side.all.filter(side => @color(on_bond(oxygen, side, 6.0)) == colors.dark)
  Lean { right: barbs.sum(side => side.dx), down: barbs.sum(side => side.dy) }
}

// The tint of the patch that an oxygen stands in.
pub fn Reader.tint(self, oxygen: Oxygen) -> Tint? {
  color = @color(on_bond(oxygen, :right, 14.0, aside: 14.0))
  Tint.all.first_where(tint => tint.wash == color)
}

// Whether this color crosses a bond so far along it. A badge may hide one side, but never both.
fn Reader.is_crossed(self, oxygen: Oxygen, side: Side, along: F64, color: Str) -> Bool {
  [-14.0, 14.0].any(aside => @color(on_bond(oxygen, side, along, aside: aside)) == color)
}

pub fn Reader.is_outlined(self, oxygen: Oxygen, side: Side, color: Str) -> Bool {
  @is_crossed(oxygen, side, 42.1, color)
}

// Whether a tint runs along a patch's side, either as its outline or just inside a thick one.
pub fn Reader.is_edged(self, oxygen: Oxygen, side: Side, tint: Tint) -> Bool {
  [42.1, 38.5].any(along => @is_crossed(oxygen, side, along, tint.line))
}

pub fn Reader.is_dashed(self, oxygen: Oxygen, side: Side, color: Str) -> Bool {
  @is_crossed(oxygen, side, 50.0, color)
}

pub fn Reader.is_joined(self, oxygen: Oxygen, side: Side, tint: Tint) -> Bool {
  [42.1, 50.0].all(along => @is_crossed(oxygen, side, along, tint.wash))
}

// `says` is like "1 right, 3 down", with a question mark for what can't be read.
pub data Badge { fill: Text, says: Text }

pub fn Reader.badge(self, at: Point) -> Badge {
  blank = at + Point { x: -20.0 }
  face = Face { reader: self, middle: at, fill: @pixel(blank) }
  rows = [-9.25, 0.0, 9.25].filter_map(y => face.row(y))
  says = if rows.is_empty() { face.digit(Point {}, 26.0) } else { rows.join(", ") }
  Badge { fill: @color(blank), says }
}

// The tint round the edge of a badge. Its point may be in the way on one side, but never on both.
pub fn Reader.badge_tint(self, at: Point) -> Tint? {
  edges = [-24.2, 24.2].map(x => @color(at + Point { x }))
  Tint.all.first_where(tint => edges.has(tint.line))
}

// The number on a disc or a square, whose own color is found `inset` from its edge.
pub fn Reader.number(self, at: Point, radius: F64, inset: F64 = 2.0) -> Text {
  face = Face { reader: self, middle: at, fill: @pixel(at + Point { x: inset - radius }) }
  face.digit(Point {}, radius * 1.4)
}

fn point_of(spot: Spot) -> Point {
  on_bond(spot.oxygen, spot.side else :up, if spot.side is none { 0.0 } else { 29.0 })
}

// Whether a seat has the small ring of a step or the large one of a mistake.
pub fn Reader.is_ringed(self, spot: Spot) -> Bool {
  side = spot.side else return false
  @color(on_bond(spot.oxygen, side, 29.0, aside: 9.5)) == colors.hint
    or @color(on_bond(spot.oxygen, side, 29.0, aside: 14.0)) == colors.alarm
}

// What's on a hint's disc at this place, or "" if there's none. A cross is known by its red disc,
// and a question mark by the dot that's all there is at its foot.
pub fn Reader.token(self, spot: Spot) -> Text {
  (at, is_oxygen) = (point_of(spot), spot.side is none)
  radius = if is_oxygen { 16.5 } else { 12.5 }
  blank = at + Point { x: 2.0 - radius }
  color = @color(blank)
  if is_oxygen and color == colors.alarm { return "×" }
  if color != (if is_oxygen { colors.hint } else { colors.supposed }) { return "" }
  face = Face { reader: self, middle: at, fill: @pixel(blank) }
  foot = [-0.8, 3.0].map(x => face.is_written(Point { x, y: 5.2 }))
  if not is_oxygen and foot == [true, false] { return "question mark" }
  @number(at, radius)
}

// What's on the pencil hydrogen at this place, or "" if there's none.
pub fn Reader.pencil(self, spot: Spot) -> Text {
  at = point_of(spot)
  is_square = [-11.5, 11.5].all(x => @color(at + Point { x, y: x }) == colors.supposed)
  if is_square { "square {@number(at, 12.5, inset: 4.0)}" } else { @token(spot) }
}

// The letter of a patch, if it's on that patch's wash and as large as the 0 on a badge.
pub fn Reader.letter(self, at: Point, tint: Tint) -> Text {
  wash = codec.from_hex(tint.wash[1..]) else panic("not a color")
  face = Face { reader: self, middle: at, fill: TestColor { r: wash[0], g: wash[1], b: wash[2] } }
  face.letter(26.0)
}

// The letter on a badge's tag. It's so small that only a pixel that's half covered counts as
// written.
pub fn Reader.tag(self, at: Point) -> Text {
  Face { reader: self, middle: at, fill: @pixel(at + Point { x: -10.0 }), contrast: 260 }.letter(
    18.0
  )
}

// Places on a badge are measured from its middle.
data Face { reader: Reader, middle: Point, fill: TestColor, contrast: Int = 170 }

// A badge is dark on light or light on dark, so writing is whatever differs enough from its fill.
fn Face.is_written(self, at: Point) -> Bool {
  color = @reader.pixel(@middle + at)
  (color.r - @fill.r).abs() + (color.g - @fill.g).abs() + (color.b - @fill.b).abs() > @contrast
}

// A row is a digit, and then an arrow, which is known by the ends of its shaft and its barbs.
fn Face.row(self, y: F64) -> Text? {
  side = try Side.all.first_where(it => {
    ahead = Point { x: F64(it.dx), y: F64(it.dy) }
    [(-5.5, 0.0), (0.0, 0.0), (5.5, 0.0), (2.2, -4.0), (2.2, 4.0)].all(((along, aside)) => {
      @is_written(Point { x: 7.5, y } + ahead * along + ahead.turned() * aside)
    })
  })

  "{@digit(Point { x: -8.0, y }, 19.0)} {side.name}"
}

// The digits from 0 to 5, which is the largest lean. A ~ is a place where bold fonts differ.
const digit_shapes = """
  .~#~. ~~~~. ~###~ ~###~ ..~#. ~###~
  ~~.~~ ~~#~. ~~~## ~~~## .~##. ##~~~
  #~.~~ ~~#~. ...#~ ..~#~ ~#~#. ##~~.
  #~.~~ ..#~. ..~#~ .~##~ #~.#~ ~~~##
  #~.~~ ..#~. .~#~. ...## ##### ...~#
  ~~.~~ ~~#~~ ~#~~~ ~~~## ~~~#~ ~~~##
  .~#~. ~~#~~ ##### ~###. ...#. ~###.
  """

// The letters from A to L, since no sheet has more than twelve patches.
const letter_shapes = """
  .~#~. ####~ .~##~ ###~. ##### ~#### .~##~ #...# ..#.. ..#~. #~.~# .#...
  .#~#. #~.## ##.~~ #.~## #~... ~#... ##.~~ #...# ..#.. ..~~. #~.#. .#...
  .#.#. #~~## #~... #...# #~~~. ~#~~. #.... #...# ..#.. ..~~. #~#.. .#...
  ~#.#~ ####~ #~... #...# ####~ ~#~~~ #..~~ ##### ..#.. ..~~. ###.. .#...
  ~#~#~ #~.~# #~... #...# #~... ~#~~~ #..~# #...# ..#.. ..~~. #~##. .#...
  #~~~# #~.~# ##..~ #..## #~... ~#... #~..# #...# ..#.. ~~~~. #~.#~ .#...
  #...# ####~ .###~ ####. ##### ~#... ~###~ #...# ..#.. .##~. #~..# .####
  """

fn Face.digit(self, at: Point, font_size: F64) -> Text {
  pitch = Point { x: 1.0, y: 1.0 } * (font_size / 9.3)
  @likest(digit_shapes, at, pitch).map(digit => "{digit}") else "?"
}

// Just one place may tell an I from a J, or a C from a G.
fn Face.letter(self, font_size: F64) -> Text {
  pitch = Point { x: 3.2, y: 2.6 } * (font_size / 26.0)
  shape = @likest(letter_shapes, Point {}, pitch, margin: 1) else return "?"
  "ABCDEFGHIJKL"[shape..shape + 1]
}

// Returns the position of the shape that the writing is most like, if it beats the others by
// `margin`. `pitch` is the distance between columns and rows. This is sure only of DejaVu Sans.
fn Face.likest(self, shapes: Str, at: Point, pitch: Point, margin: Int = 2) -> Int? {
  lines = shapes.lines()
  var misses = List.filled((lines[0].size + 1) / 6, 0)
  for row, line in lines {
    for column in 0..5 {
      offset = Point { x: F64(column - 2) * pitch.x, y: F64(row - 3) * pitch.y }
      seen: u8 = if @is_written(at + offset) { '#' } else { '.' }
      for shape in 0..misses.size {
        if line[6 * shape + column] != '~' and line[6 * shape + column] != seen {
          misses[shape] += 1
        }
      }
    }
  }

  ranked = List.filled_by(misses.size, shape => shape).sorted_by(shape => misses[shape])
  (best, next) = (misses[ranked[0]], misses[ranked[1]])
  if best <= 2 and next >= best + margin { ranked[0] } else { none }
}
