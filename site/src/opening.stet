// Which sheet is open, and the notebook in which every sheet's ink is saved.
import storage
import ./game { Game }
import ./generator { generate }
import ./level { Level, SheetName }
import ./link
import ./notebook { Notebook }
import ./session

live notebook = storage.slot("notebook", Notebook {}, on.outside_change: catch_up())

pub var name = link.sheet else @notebook.value.last_opened()

// The sheet that was last asked for, which the next choice goes on from. It's ahead of `name` while
// a sheet is opening.
pub var chosen = @name

pub live finished = @notebook.value.finished()

// Pencil never changes the ink. What's proved of Keep and "So it's the other end" rests on this.
tested claim if session.trial is some(trial) { trial.ink == as_saved(trial.ink) }

// Grows the open sheet, with the hydrogens that are saved for it.
pub fn saved_game() -> Game { as_saved(Game(generate(@name))) }

fn as_saved(take game: Game) -> Game {
  @notebook.value.restore(@name, edit game)
  game
}

// Nothing else saves a game.
pub fn save() {
  proved require session.trial is none

  (played, ink) = (@name, session.game)
  @notebook.change(it => it.write(played, ink))
}

pub action open(wanted: SheetName) {
  restart if running

  @chosen = wanted
  if wanted == @name { return }
  link.forget()

  // A large sheet takes a moment to grow, so this lets the page show that it's busy first.
  await sleep(30ms)
  @name = wanted
  session.start_afresh(saved_game())
}

pub fn open_level(level: Level) {
  if level != @chosen.level { open(@notebook.value.bookmark_in(level)) }
}

task remember_sheet {
  restart on @chosen

  opened = @chosen
  @notebook.change(it => it.add_bookmark(opened))
}

// If another tab has played this sheet, its moves are taken in, and Undo can't erase them.
fn catch_up() {
  latest = as_saved(session.game)
  if latest.marks != session.game.marks { session.start_afresh(latest) }
}
