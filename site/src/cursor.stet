// The sheet's own keys, and the oxygen that they act on. The page's other keys are in
// commands.stet.
import ./lattice { Oxygen, Side }
import ./session
import ./viewing

// There's none until one of the keys is pressed.
var chosen: Oxygen? = none
var has_focus = false

// The cursor keeps its place while the focus is elsewhere, but isn't drawn or announced.
pub live shown = if @has_focus { @chosen } else { none }

live lattice = session.game.marks.lattice

pub fn set_focus(has_focus: Bool) { @has_focus = has_focus }

pub fn clear() { @chosen = none }

table side_for(key: Str) -> Side? {
  "ArrowUp"    => :up
  "ArrowRight" => :right
  "ArrowDown"  => :down
  "ArrowLeft"  => :left
  else         => none
}

pub fn press_key(event: KeyEvent) {
  side = side_for(event.key)
  if event.ctrl or event.alt or event.meta { return }
  if side is none and event.key is not ("Enter" | " ") { return }
  event.prevent_default()

  // Only the arrows repeat, since Enter may still be held from a button that gave up the focus.
  if event.repeat and side is none { return }
  oxygen = @chosen else return choose(Oxygen { column: 0, row: 0 })
  match side {
    none => session.make(:finish(oxygen))
    some(way) if event.shift => session.make(:cycle(@lattice.seat(oxygen, way)))
    some(way) => choose(oxygen.neighbor(way))
  }
}

fn choose(oxygen: Oxygen) {
  if not @lattice.has(oxygen) { return }
  @chosen = oxygen
  viewing.study_patch_of(oxygen)
}
