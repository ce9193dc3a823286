// The mouse, a pen or a finger on the sheet.
import browser
import ./cursor
import ./gesture { Stroke }
import ./layout { Point, badge_points, picture_width }
import ./position { Position }
import ./session
import ./target { Target, nearest_oxygen, target_at }
import ./viewing

var stroke: Stroke? = none
var hovered: Target? = none

live lattice = session.game.marks.lattice
live badges = badge_points(session.game.puzzle.clues)

// A drag shows as it goes, but it isn't a move until it ends.
pub live drafted = position_with_stroke()

// What a click would act on.
pub live aim = if is_over_fixed_ink() { none } else { @hovered }

fn position_with_stroke() -> Position {
  var position = session.position
  if @stroke is some(stroke) { position.make(:sweep(stroke.pushes())) }
  position
}

fn is_over_fixed_ink() -> Bool {
  session.is_supposing
    and @hovered is some(:seat(seat))
    and not session.game.marks.is_open(seat.bond)
}

fn units_per_pixel(event: PointerEvent) -> F64 { picture_width(@lattice) / event.width }

fn point_of(event: PointerEvent) -> Point {
  Point { x: event.x, y: event.y } * units_per_pixel(event)
}

fn study_patch_at(point: Point) {
  if target_at(@lattice, @badges, point) is some(:badge(patch)) {
    viewing.study(patch)
  } else {
    viewing.study_patch_of(nearest_oxygen(point))
  }
}

pub fn press(event: PointerEvent) {
  point = point_of(event)
  cursor.clear()
  study_patch_at(point)
  if event.button != 0 or @stroke is not none or session.game.is_frozen() { return }
  @stroke = Stroke(event.id, target_at(@lattice, @badges, point), point, units_per_pixel(event))
}

pub fn move(event: PointerEvent) {
  (point, lattice_now) = (point_of(event), @lattice)
  if edit @stroke is some(stroke) and stroke.pointer == event.id {
    stroke.move_to(lattice_now, point)
  }

  study_patch_at(point)
  is_hovering = not event.touch and not session.game.is_frozen() and (@stroke?.is_tap() else true)
  @hovered = if is_hovering { target_at(@lattice, @badges, point) } else { none }
}

pub fn release(event: PointerEvent) {
  ended = copy @stroke else return
  if ended.pointer != event.id { return }
  @stroke = none
  stop_hovering()
  if ended.move() is some(made) { session.make(made) }
}

pub fn stop_hovering() { @hovered = none }

// Drops a press, so that it makes no move. What's hovered stays, since the pointer is still there,
// or else the browser is about to say that it has left.
pub fn abandon_press() { @stroke = none }

// Drops a press and what's hovered, when something has taken the pointer from the sheet. After a
// menu or another window, the browser may never say that the press ended or the pointer left.
pub fn lose_track() {
  abandon_press()
  stop_hovering()
}

// Two fingers zoom the page. A touch is heard just after its press, and counts every finger that's
// down, even one that's off the sheet or that the browser has taken over.
task lose_track_in_a_pinch {
  document.on_touchstart(touch => if touch.touches.size > 1 { lose_track() }, passive: true)
  await until false
}

// A press that began in pencil mustn't end in ink, or the other way round.
task abandon_press_between_trials {
  restart on session.is_supposing

  abandon_press()
}
