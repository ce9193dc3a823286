// The sheet that's being played, and everything that can be done to it.
import router
import storage
import extra/undo
import ./advice { Advice, advise }
import ./game { Game }
import ./generator { generate }
import ./lattice { Oxygen, Seat }
import ./level { Level, SheetName }
import ./notebook { Notebook }
import ./sheet { Lean }

live notebook = storage.slot("notebook", Notebook {}, on.outside_change: catch_up())

pub var name = SheetName.parse(router.query("sheet") else "") else @notebook.value.last_opened()
pub var game = saved_game(@name)
pub var history = undo.History<Game>.new()
pub var advice: Advice? = none

// What's proved of "Do it" rests on this.
tested claim if @advice is some(shown) { shown.still_applies(@game) }

// The sheet that was last asked for, which the next choice goes on from. It's ahead of `name` while
// a sheet is opening.
pub var chosen = @name

// The patch whose lean is added up beside the sheet.
pub var studied_patch = first_leaning_patch()

// The player can look under the frost of a finished sheet.
var shows_molecules = false

pub live hint = @advice.map(shown => shown.hint_in(@game))
pub live finished = @notebook.value.finished()
pub live is_frosted = @game.is_frozen() and not @shows_molecules

fn saved_game(wanted: SheetName) -> Game {
  var restored = Game(generate(wanted))
  @notebook.value.restore(wanted, edit restored)
  restored
}

pub action open(wanted: SheetName) {
  restart if running

  @chosen = wanted
  if wanted == @name { return }

  // A large sheet takes a moment to grow, so this lets the page show that it's busy first.
  await sleep(30ms)
  @game = saved_game(wanted)
  @name = wanted
  start_afresh()
}

pub fn open_level(level: Level) {
  if level != @chosen.level { open(@notebook.value.bookmark_in(level)) }
}

task remember_sheet {
  restart on @chosen

  opened = @chosen
  @notebook.change(it => it.add_bookmark(opened))
}

// The address always names the sheet that's on show, so that it can be passed on.
task update_address {
  restart on @name

  router.replace("?sheet={@name.code()}")
}

// If another tab has played this sheet, its moves are taken in, and Undo can't erase them.
fn catch_up() {
  var latest = @game
  @notebook.value.restore(@name, edit latest)
  if latest.marks == @game.marks { return }
  @game = latest
  start_afresh()
}

fn first_leaning_patch() -> Int {
  @game.puzzle.clues.patches.find_where(patch => patch.lean != Lean {}) else 0
}

fn start_afresh() {
  @history.clear()
  @advice = none
  @studied_patch = first_leaning_patch()
  @shows_molecules = false
}

pub type Move =
  | toggle(Seat)
  | cycle(Seat)
  | sweep(List<Seat>)
  | finish(Oxygen)
  | follow(Advice)
  | start_over

// Makes a move as one step for Undo. A frozen sheet can only be started over.
pub fn make(move: Move) {
  if @game.is_frozen() and move != :start_over { return }
  @history.change(edit @game, it => match move {
    :toggle(seat) => it.toggle(seat)
    :cycle(seat) => it.cycle(seat)
    :sweep(seats) => it.place_all(seats)
    :finish(oxygen) => it.finish_oxygen(oxygen)
    :follow(advice) => advice.carry_out(edit it)
    :start_over => it.start_over()
  })

  after_change()
}

pub fn go_back() {
  if @history.undo(edit @game) { after_change() }
}

pub fn go_forward() {
  if @history.redo(edit @game) { after_change() }
}

// The first call shows a hint, and the second carries it out.
pub fn take_hint() {
  if @advice is some(shown) { return make(:follow(copy shown)) }
  @advice = advise(@game)
  if @hint is some(shown) and shown.patch() is some(patch) { study(patch) }
}

pub fn dismiss_hint() { @advice = none }

pub fn study(patch: Int) { @studied_patch = patch }

pub fn toggle_frost() { @shows_molecules = not @shows_molecules }

fn after_change() {
  (played, position) = (@name, @game)
  @notebook.change(it => it.write(played, position))
  @shows_molecules = false
  if @advice is some(advice) and not advice.still_applies(@game) { dismiss_hint() }
}
