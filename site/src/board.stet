// The canvas that shows the sheet, and the pointer and the keys on it.
import browser
import ./cursor_wording { describe }
import ./gesture { Stroke, Target, nearest_oxygen, target_at }
import ./hinting
import ./lattice { Oxygen, Side }
import ./layout { Point, badge_points, center, picture_width }
import ./opening
import ./paint { Painter }
import ./position { Position }
import ./scene { Scene, pencil_marks }
import ./session
import ./viewing

var stroke: Stroke? = none
var hovered: Target? = none
var pixels = 0

// The oxygen that the keys act on. There's none until one of them is pressed.
var cursor: Oxygen? = none
var has_focus = false

// The cursor keeps its place while the focus is elsewhere, but isn't drawn or announced.
live shown_cursor = if @has_focus { @cursor } else { none }

live lattice = session.game.marks.lattice
live badges = badge_points(session.game.puzzle.clues)

live position = position_with_stroke()
live pencil = @position.trial().map(pencil_marks) else []

live scene = Scene {
  game: @position.shown(),
  pencil: @pencil,
  hovered: if is_over_fixed_ink() { none } else { @hovered },
  cursor: @shown_cursor,
  studied_patch: viewing.studied_patch,
  hint: hinting.hint,
  is_frosted: viewing.is_frosted,
}

// A drag shows as it goes, but it isn't a move until it ends.
fn position_with_stroke() -> Position {
  var drafted = session.position
  if @stroke is some(stroke) { drafted.make(:sweep(stroke.pushes())) }
  drafted
}

fn is_over_fixed_ink() -> Bool {
  session.is_supposing
    and @hovered is some(:seat(seat))
    and not session.game.marks.is_open(seat.bond)
}

fn units_per_pixel(event: PointerEvent) -> F64 { picture_width(@lattice) / event.width }

fn point_of(event: PointerEvent) -> Point {
  Point { x: event.x, y: event.y } * units_per_pixel(event)
}

fn study_patch_at(point: Point) {
  if target_at(@lattice, @badges, point) is some(:badge(patch)) {
    viewing.study(patch)
  } else if session.game.puzzle.clues.patch_at(nearest_oxygen(point)) is some(patch) {
    viewing.study(patch)
  }
}

fn press(event: PointerEvent) {
  point = point_of(event)
  @cursor = none
  study_patch_at(point)
  if event.button != 0 or @stroke is not none or session.game.is_frozen() { return }
  @stroke = Stroke(event.id, target_at(@lattice, @badges, point), point, units_per_pixel(event))
}

fn move(event: PointerEvent) {
  (point, lattice_now) = (point_of(event), @lattice)
  if edit @stroke is some(stroke) and stroke.pointer == event.id {
    stroke.move_to(lattice_now, point)
  }

  study_patch_at(point)
  is_hovering = not event.touch and not session.game.is_frozen() and (@stroke?.is_tap() else true)
  @hovered = if is_hovering { target_at(@lattice, @badges, point) } else { none }
}

fn release(event: PointerEvent) {
  ended = copy @stroke else return
  if ended.pointer != event.id { return }
  @stroke = none
  @hovered = none
  if not ended.is_tap() { return session.make(:sweep(ended.pushes())) }
  match ended.pressed {
    some(:seat(seat)) => session.make(:toggle(seat))
    some(:oxygen(oxygen)) => session.make(:finish(oxygen))
    else => {}
  }
}

// A press that's interrupted, as by a menu or another window, may never be reported as ended.
fn let_go() { (@stroke, @hovered) = (none, none) }

// Two fingers zoom the page. A touch is heard just after its press, and counts every finger that's
// down, even one that's off the sheet or that the browser has taken over.
task let_go_for_a_pinch {
  document.on_touchstart(touch => if touch.touches.size > 1 { let_go() }, passive: true)
  await until false
}

// A press that began in pencil mustn't end in ink, or the other way round.
task let_go_between_trials {
  restart on session.is_supposing

  @stroke = none
}

table side_for(key: Str) -> Side? {
  "ArrowUp"    => :up
  "ArrowRight" => :right
  "ArrowDown"  => :down
  "ArrowLeft"  => :left
  else         => none
}

fn press_key(event: KeyEvent) {
  side = side_for(event.key)
  if event.ctrl or event.alt or event.meta { return }
  if side is none and event.key is not ("Enter" | " ") { return }
  event.prevent_default()

  // Only the arrows repeat, since Enter may still be held from a button that gave up the focus.
  if event.repeat and side is none { return }
  oxygen = @cursor else return move_cursor(Oxygen { column: 0, row: 0 })
  match side {
    none => session.make(:finish(oxygen))
    some(way) if event.shift => session.make(:cycle(@lattice.seat(oxygen, way)))
    some(way) => move_cursor(oxygen.neighbor(way))
  }
}

fn move_cursor(oxygen: Oxygen) {
  if not @lattice.has(oxygen) { return }
  @cursor = oxygen
  study_patch_at(center(oxygen))
}

fn measure(canvas: HTMLCanvasElement) {
  @pixels = (F64(canvas.client_width) * window.device_pixel_ratio).to_int_clamped(1, 2400)
}

// Paints each frame while anything moves, and otherwise sleeps until the scene changes.
fn animate(canvas: HTMLCanvasElement) {
  let_go()
  @cursor = none
  measure(canvas)
  ResizeObserver(_ => measure(canvas)).observe(canvas)
  var painter = Painter(canvas, @pixels) else return
  var motion = @scene.at_rest(), last_frame = await Window.next_frame()
  loop {
    if painter.pixels != @pixels { painter = Painter(canvas, @pixels) else return }
    drawn = copy @scene
    painter.paint(drawn, motion)
    if motion == drawn.at_rest() {
      await until @scene != drawn or @pixels != painter.pixels
      last_frame = window.performance.now()
    }

    now = await Window.next_frame()
    motion.advance(@scene.at_rest(), max(now - last_frame, 0.0) / 1000.0)
    if Window.matches_media("(prefers-reduced-motion: reduce)") { motion = @scene.at_rest() }
    last_frame = now
  }
}

pub view Board() {
  <canvas
    id="sheet"
    key={opening.name}
    role="application"
    aria-label="The sheet. The arrow keys choose an oxygen, and with Shift they move its hydrogens."
    tabindex="0"
    on.keydown={press_key(event)}
    on.focus={@has_focus = true}
    on.blur={
      @has_focus = false
      let_go()
    }
    on.contextmenu={let_go()}
    on.mount={await animate(element)}
    on.pointerdown={press(event)}
    on.pointermove={move(event)}
    on.pointerup={release(event)}
    on.pointercancel={@stroke = none}
    on.pointerleave={@hovered = none}
  ></canvas>
  <p id="cursor" class="sr-only" role="status">
    if @shown_cursor is some(oxygen) and @lattice.has(oxygen) {
      {
        describe(
          oxygen,
          session.game.puzzle.clues,
          session.shown_marks,
          session.trial?.seats() else [],
        )
      }
    }
  </p>
}
