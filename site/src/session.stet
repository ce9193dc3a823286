// The sheet that's being played, and everything that can be done to it.
import router
import storage
import url
import extra/undo
import widgets/dialog
import widgets/toasts
import ./advice { Advice, advise }
import ./game { Game }
import ./generator { generate }
import ./lattice { Oxygen, Seat }
import ./level { Level, SheetName }
import ./notebook { Notebook }
import ./sheet { Lean }
import ./trial { Trial }

// How many characters of a link that names no sheet are quoted.
const longest_quote = 40

live notebook = storage.slot("notebook", Notebook {}, on.outside_change: catch_up())

// What the link that opened the page asked for. It's forgotten once another sheet is chosen.
var linked = sheet_in(router.url)

pub var name = SheetName.parse(@linked) else @notebook.value.last_opened()
pub var game = saved_game(@name)
var history = undo.History<Game>.new()
pub var advice: Advice? = none

// What's proved of "Do it" rests on this.
tested claim if @advice is some(shown) { shown.still_applies(@game) }

// The pencil is kept apart from `game`, which is all that's saved, and has an Undo of its own.
pub var trial: Trial? = none
var pencil_history = undo.History<Trial>.new()

// What's proved of Keep and "So it's the other end" rests on this.
tested claim if @trial is some(open) { open.ink == @game and @advice is none }

// The sheet that was last asked for, which the next choice goes on from. It's ahead of `name` while
// a sheet is opening.
pub var chosen = @name

// The patch whose lean is added up beside the sheet.
pub var studied_patch = first_leaning_patch()

// The player can look under the frost of a finished sheet.
var shows_molecules = false

pub live hint = @advice.map(shown => shown.hint_in(@game))
pub live finished = @notebook.value.finished()
pub live is_frosted = @game.is_frozen() and not @shows_molecules
pub live is_supposing = @trial is not none
pub live can_suppose = not @is_supposing and Trial.start(@game) is not none
pub live can_undo = if @is_supposing { @pencil_history.can_undo() } else { @history.can_undo() }
pub live can_redo = if @is_supposing { @pencil_history.can_redo() } else { @history.can_redo() }

// The hydrogens in ink and in pencil.
pub live shown_marks = @trial.map(it => it.shown().marks) else @game.marks

// What an address gives as its sheet, even if it has capitals in the word "sheet".
fn sheet_in(address: Str) -> Text {
  query = address.cut('#').0.cut('?').1 else ""
  url.parse_query(query).first_where(it => it.name.equals_no_case_ascii("sheet"))?.value else ""
}

fn saved_game(wanted: SheetName) -> Game {
  var restored = Game(generate(wanted))
  @notebook.value.restore(wanted, edit restored)
  restored
}

pub action open(wanted: SheetName) {
  restart if running

  @chosen = wanted
  if wanted == @name { return }
  @linked = ""

  // A large sheet takes a moment to grow, so this lets the page show that it's busy first.
  await sleep(30ms)
  @game = saved_game(wanted)
  @name = wanted
  start_afresh()
}

pub fn open_level(level: Level) {
  if level != @chosen.level { open(@notebook.value.bookmark_in(level)) }
}

task remember_sheet {
  restart on @chosen

  opened = @chosen
  @notebook.change(it => it.add_bookmark(opened))
}

// This kind of toast goes when its task is stopped.
task report_bad_link {
  run while not @linked.is_empty() and SheetName.parse(@linked) is none

  quote = @linked.first_chars(longest_quote)
    + (if @linked.char_count() > longest_quote { "…" } else { "" })
  notice = "There's no sheet called “{quote}”, so this is {@name.title()}."
  _ = await toasts.show_with_button(notice, "OK", kind: :warning, duration: 0s)
}

// The address always names the sheet that's on show, so that it can be passed on.
task update_address {
  restart on @name

  router.replace("?sheet={@name.code()}")
}

// If another tab has played this sheet, its moves are taken in, and Undo can't erase them.
fn catch_up() {
  var latest = @game
  @notebook.value.restore(@name, edit latest)
  if latest.marks == @game.marks { return }
  @game = latest
  start_afresh()
}

fn first_leaning_patch() -> Int {
  @game.puzzle.clues.patches.find_where(patch => patch.lean != Lean {}) else 0
}

fn start_afresh() {
  melt.stop()  // Its question was about the game that has just gone.
  @history.clear()
  @trial = none
  @advice = none
  @studied_patch = first_leaning_patch()
  @shows_molecules = false
}

pub type Move =
  | toggle(Seat)
  | cycle(Seat)
  | sweep(List<Seat>)
  | finish(Oxygen)
  | follow(Advice)
  | start_over

// A frozen sheet takes no moves. It can only be melted.
pub fn make(move: Move) {
  if not @game.is_frozen() { play(move) }
}

fn pencil(move: Move) {
  if edit @trial is some(trial) {
    @pencil_history.change(edit trial, it => match move {
      :toggle(seat) => it.toggle(seat)
      :cycle(seat) => it.cycle(seat)
      :sweep(seats) => it.place_all(seats)
      :finish(oxygen) => it.finish_oxygen(oxygen)
      :follow(_) | :start_over => {}  // Hint and Melt are off.
    })
  }
}

// Suppose is off during a trial, so the focus can't stay on it.
pub fn suppose() {
  if not @can_suppose { return }
  @trial = Trial.start(@game)
  @pencil_history.clear()
  dismiss_hint()
  Window.focus("sheet")
}

pub fn rub_out() { @trial = none }

// These and `turn_guess` serve both a button and its key, so each does nothing unless it's offered.
pub fn keep() {
  if @trial?.kept() is some(outcome) { end_trial(outcome) }
}

pub fn conclude() {
  if @trial?.concluded() is some(outcome) { end_trial(outcome) }
}

// Inks a trial's outcome as one step for Undo. Its card goes, so the sheet takes the focus.
fn end_trial(outcome: Game) {
  @trial = none
  @history.change(edit @game, it => it = outcome)
  after_change()
  Window.focus("sheet")
}

// "So the guess is wrong", as one step for the pencil's Undo.
pub fn turn_guess() {
  if edit @trial is some(trial) and trial.refuted_guess() is not none {
    @pencil_history.change(edit trial, it => it.turn_guess())
    Window.focus("sheet")
  }
}

pub action melt() {
  skip if running

  if not @game.is_frozen() { return make(:start_over) }
  (question, detail) = ("Melt {@name.title()}?", "Its pattern will leave the shelf.")
  if await dialog.confirm(question, detail: detail, accept: "Melt it", is_destructive: true) {
    melt_frozen()
  }
}

// This is the one way round `make`'s refusal, and app.stet claims that it always follows a yes.
pub fn melt_frozen() { play(:start_over) }

// Makes a move as one step for Undo, in pencil if a trial is on.
fn play(move: Move) {
  if @is_supposing { return pencil(move) }
  @history.change(edit @game, it => match move {
    :toggle(seat) => it.toggle(seat)
    :cycle(seat) => it.cycle(seat)
    :sweep(seats) => it.place_all(seats)
    :finish(oxygen) => it.finish_oxygen(oxygen)
    :follow(advice) => advice.carry_out(edit it)
    :start_over => it.start_over()
  })

  after_change()
}

pub fn go_back() {
  if edit @trial is some(trial) {
    @pencil_history.undo(edit trial)
  } else if @history.undo(edit @game) {
    after_change()
  }
}

pub fn go_forward() {
  if edit @trial is some(trial) {
    @pencil_history.redo(edit trial)
  } else if @history.redo(edit @game) {
    after_change()
  }
}

// The first call shows a hint, and the second carries it out.
pub fn take_hint() {
  if @is_supposing { return }
  if @advice is some(shown) { return make(:follow(copy shown)) }
  @advice = advise(@game)
  if @hint is some(shown) and shown.patch() is some(patch) { study(patch) }
}

pub fn dismiss_hint() { @advice = none }

pub fn study(patch: Int) { @studied_patch = patch }

pub fn toggle_frost() { @shows_molecules = not @shows_molecules }

// Every change to the ink ends here, and nothing else saves a game.
fn after_change() {
  proved require @trial is none

  (played, position) = (@name, @game)
  @notebook.change(it => it.write(played, position))
  @shows_molecules = false
  if @advice is some(advice) and not advice.still_applies(@game) { dismiss_hint() }
}
