// The sheet that's being played, and everything that can be done to it.
import router
import storage
import url
import extra/undo
import widgets/dialog
import widgets/toasts
import ./advice { Advice, advise }
import ./game { Game }
import ./generator { generate }
import ./level { Level, SheetName }
import ./notebook { Notebook }
import ./position { Move, Position }
import ./sheet { Lean }
import ./trial { Trial }

// How many characters of a link that names no sheet are quoted.
const longest_quote = 40

live notebook = storage.slot("notebook", Notebook {}, on.outside_change: catch_up())

// What the link that opened the page asked for. It's forgotten once another sheet is chosen.
var linked = sheet_in(router.url)

pub var name = SheetName.parse(@linked) else @notebook.value.last_opened()
pub var position = Position.in_ink(saved_game(@name))

// The steps that Undo and Redo go through. A trial has its own, and the ink's wait until it ends.
var history = undo.History<Position>.new()
var waiting_history = undo.History<Position>.new()

pub live game = @position.ink()
pub live trial = @position.trial()
pub var advice: Advice? = none

// What's proved of "Do it" rests on this.
tested claim if @advice is some(shown) { shown.still_applies(@game) }

// What's proved of Keep and "So it's the other end" rests on this.
tested claim if @trial is some(open) { open.ink == as_saved(open.ink) and @advice is none }

// The sheet that was last asked for, which the next choice goes on from. It's ahead of `name` while
// a sheet is opening.
pub var chosen = @name

// The patch whose lean is added up beside the sheet.
pub var studied_patch = first_leaning_patch()

// The player can look under the frost of a finished sheet.
var shows_molecules = false

pub live hint = @advice.map(shown => shown.hint_in(@game))
pub live finished = @notebook.value.finished()
pub live is_frosted = @game.is_frozen() and not @shows_molecules
pub live is_supposing = @trial is not none
pub live can_suppose = not @is_supposing and Trial.start(@game) is not none
pub live can_undo = @history.can_undo()
pub live can_redo = @history.can_redo()

// The hydrogens in ink and in pencil.
pub live shown_marks = @position.shown().marks

// What an address gives as its sheet, even if it has capitals in the word "sheet".
fn sheet_in(address: Str) -> Text {
  query = address.cut('#').0.cut('?').1 else ""
  url.parse_query(query).first_where(it => it.name.equals_no_case_ascii("sheet"))?.value else ""
}

fn saved_game(wanted: SheetName) -> Game {
  var restored = Game(generate(wanted))
  @notebook.value.restore(wanted, edit restored)
  restored
}

pub action open(wanted: SheetName) {
  restart if running

  @chosen = wanted
  if wanted == @name { return }
  @linked = ""

  // A large sheet takes a moment to grow, so this lets the page show that it's busy first.
  await sleep(30ms)
  start_afresh(saved_game(wanted))
  @name = wanted
}

pub fn open_level(level: Level) {
  if level != @chosen.level { open(@notebook.value.bookmark_in(level)) }
}

task remember_sheet {
  restart on @chosen

  opened = @chosen
  @notebook.change(it => it.add_bookmark(opened))
}

// This kind of toast goes when its task is stopped.
task report_bad_link {
  run while not @linked.is_empty() and SheetName.parse(@linked) is none

  quote = @linked.first_chars(longest_quote)
    + (if @linked.char_count() > longest_quote { "…" } else { "" })
  notice = "There's no sheet called “{quote}”, so this is {@name.title()}."
  _ = await toasts.show_with_button(notice, "OK", kind: :warning, duration: 0s)
}

// The address always names the sheet that's on show, so that it can be passed on.
task update_address {
  restart on @name

  router.replace("?sheet={@name.code()}")
}

// If another tab has played this sheet, its moves are taken in, and Undo can't erase them.
fn catch_up() {
  latest = as_saved(@game)
  if latest.marks != @game.marks { start_afresh(latest) }
}

// The open sheet's game, with the hydrogens that are saved for it.
fn as_saved(take game: Game) -> Game {
  @notebook.value.restore(@name, edit game)
  game
}

fn first_leaning_patch() -> Int {
  @game.puzzle.clues.patches.find_where(patch => patch.lean != Lean {}) else 0
}

fn start_afresh(take game: Game) {
  melt.stop()  // Its question was about the game that has just gone.
  @position = :in_ink(game)
  @history.clear()
  @waiting_history.clear()
  @advice = none
  @studied_patch = first_leaning_patch()
  @shows_molecules = false
}

pub fn make(move: Move) { play(it => it.make(move)) }

pub fn change_ink(change: fn(edit Game)) { play(it => it.change_ink(change)) }

pub fn change_pencil(change: fn(edit Trial)) { play(it => it.change_pencil(change)) }

// A frozen sheet takes no moves. It can only be melted.
fn play(change: fn(edit Position)) {
  if not @game.is_frozen() { take_step(change) }
}

// This is the one way round `play`'s refusal, and app.stet claims that it always follows a yes.
pub fn melt_frozen() { take_step(it => it.change_ink(game => game.start_over())) }

// Makes a change as one step for Undo.
fn take_step(change: fn(edit Position)) {
  @history.change(edit @position, change)
  after_step()
}

pub fn go_back() {
  if @history.undo(edit @position) { after_step() }
}

pub fn go_forward() {
  if @history.redo(edit @position) { after_step() }
}

pub fn begin_trial(take trial: Trial) {
  @position = :in_pencil(trial)
  @waiting_history = replace(edit @history, undo.History.new())
}

// Drops the pencil, and its steps with it.
pub fn end_trial() {
  if not @is_supposing { return }
  @position = :in_ink(copy @game)
  @history = replace(edit @waiting_history, undo.History.new())
}

// Every step ends here, but one in pencil goes no further.
fn after_step() {
  if @trial is not none { return }
  save()
  @shows_molecules = false
  if @advice is some(advice) and not advice.still_applies(@game) { dismiss_hint() }
}

// Nothing else saves a game.
fn save() {
  proved require @trial is none

  (played, ink) = (@name, @game)
  @notebook.change(it => it.write(played, ink))
}

// Suppose is off during a trial, so the focus can't stay on it.
pub fn suppose() {
  if @is_supposing { return }
  begin_trial(Trial.start(@game) else return)
  dismiss_hint()
  Window.focus("sheet")
}

pub fn rub_out() { end_trial() }

// These and `turn_guess` serve both a button and its key, so each does nothing unless it's offered.
pub fn keep() {
  if @trial?.kept() is some(outcome) { ink_outcome(outcome) }
}

pub fn conclude() {
  if @trial?.concluded() is some(outcome) { ink_outcome(outcome) }
}

// Inks a trial's outcome as one step for Undo. Its card goes, so the sheet takes the focus.
fn ink_outcome(outcome: Game) {
  end_trial()
  change_ink(it => it = outcome)
  Window.focus("sheet")
}

// "So the guess is wrong", as one step for the pencil's Undo.
pub fn turn_guess() {
  if @trial?.refuted_guess() is none { return }
  change_pencil(it => it.turn_guess())
  Window.focus("sheet")
}

pub action melt() {
  skip if running

  if not @game.is_frozen() { return change_ink(it => it.start_over()) }
  (question, detail) = ("Melt {@name.title()}?", "Its pattern will leave the shelf.")
  if await dialog.confirm(question, detail: detail, accept: "Melt it", is_destructive: true) {
    melt_frozen()
  }
}

// The first call shows a hint, and the second carries it out.
pub fn take_hint() {
  if @is_supposing { return }
  if @advice is some(shown) { return change_ink(it => shown.carry_out(edit it)) }
  @advice = advise(@game)
  if @hint is some(shown) and shown.patch() is some(patch) { study(patch) }
}

pub fn dismiss_hint() { @advice = none }

pub fn study(patch: Int) { @studied_patch = patch }

pub fn toggle_frost() { @shows_molecules = not @shows_molecules }
