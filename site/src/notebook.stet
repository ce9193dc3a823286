// What's kept between visits: the hydrogens on each sheet, and where the player left off.
import json { Json }
import ./game { Game }
import ./lattice { Seat }
import ./level { Level, SheetName }
import ./sheet { Sheet }

// `marks` has a character for each bond: "<" for its first end, ">" for its second, or ".".
pub data Page is Json { name: SheetName, marks: Text, is_frozen: Bool }

// Both lists have the latest first. There's at most one bookmark for each level.
pub data Notebook is Json { pages: List<Page> = [], bookmarks: List<SheetName> = [] }

pub fn Notebook.last_opened(self) -> SheetName { @bookmarks.first() else @bookmark_in(:frost) }

pub fn Notebook.bookmark_in(self, level: Level) -> SheetName {
  @bookmarks.first_where(name => name.level == level) else SheetName { level, number: 1 }
}

pub fn Notebook.add_bookmark(edit self, name: SheetName) {
  // Opening a sheet never loses or changes the hydrogens on any.
  claim @pages == old @pages

  @bookmarks.retain(other => other.level != name.level)
  @bookmarks.insert(0, name)
}

pub fn Notebook.write(edit self, name: SheetName, game: Game) {
  // Playing one sheet never loses or changes what's kept for another.
  claim every page: Page {
    if page.name != name { @pages.has(page) == (old @pages).has(page) }
  }

  claim @pages.count(page => page.name == name) == if game.is_untouched() { 0 } else { 1 }

  @pages.retain(page => page.name != name)
  if game.is_untouched() { return }
  @pages.insert(0, Page { name, marks: text_of(game.marks), is_frozen: game.is_frozen() })
}

// Replays the saved hydrogens as moves, so that damaged text can't shift a pinned one.
pub fn Notebook.restore(self, name: SheetName, edit game: Game) {
  claim game.puzzle == old game.puzzle

  game.start_over()
  page = @pages.first_where(it => it.name == name) else return
  game.place_all(page.seats())
}

pub data Finished { name: SheetName, ice: Sheet }

// The frozen sheets, with the latest first. A damaged page that isn't ice is left out.
pub fn Notebook.finished(self) -> List<Finished> {
  var found = List<Finished>()
  for page in @pages.filter(it => it.is_frozen) {
    var ice = Sheet(page.name.level.lattice())
    for seat in page.seats() { ice.put(seat) }
    if ice.is_ice() { found.push(Finished { name: page.name, ice }) }
  }

  found
}

fn text_of(marks: Sheet) -> Text {
  marks.ends
    .map(end => match end {
      none => "."
      some(:first) => "<"
      some(:second) => ">"
    })
    .join("")
}

fn Page.seats(self) -> List<Seat> {
  var seats = List<Seat>()
  if @marks.size != @name.level.lattice().bond_count() { return seats }
  for bond, mark in @marks.bytes {
    if mark is '<' | '>' {
      seats.push(Seat { bond, end: if mark == '<' { :first } else { :second } })
    }
  }

  seats
}
