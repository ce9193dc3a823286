import ./generator { generate }
import ./lattice { End }
import ./loops { LoopSearch }

const first = SheetName { level: :frost, number: 1 }
const first_puzzle = generate(first)

test "a game comes back as it was saved" (moves: List<(u8, End)>) {
  var game = Game(first_puzzle), notebook = Notebook {}, restored = Game(first_puzzle)
  for (bond, end) in moves {
    game.toggle(Seat { bond: bond % 40, end })
    notebook.write(first, game)
  }

  json.decode<Notebook>(json.encode(notebook)).restore(first, edit restored)
  expect restored == game and notebook.pages.size <= 1
}

test "marks of the wrong length are left out" {
  var game = Game(first_puzzle)
  marks = each("", "<>", ">".repeat(41))
  notebook = Notebook { pages: [Page { name: first, marks, is_frozen: true }] }
  notebook.restore(first, edit game)
  expect game.is_untouched() and notebook.finished().is_empty()
}

test "ice that misses a lean isn't counted as finished" {
  (ice, rim) = (first_puzzle.answer, first_puzzle.clues.pinned)
  found =
    LoopSearch { ice, marks: rim, patches: [] }.shortest(rim.open_bonds()) else panic("no loop")
  var game = Game(first_puzzle), notebook = Notebook {}
  game.place_all(rim.open_bonds().filter_map(bond => ice.seat_on(bond)))
  notebook.write(first, game)
  expect notebook.finished() == [Finished { name: first, ice }]
  game.place_all(found.seats.map(seat => seat.opposite()))
  notebook.write(first, game)
  expect game.marks.is_ice() and notebook.finished().is_empty()
}

test "each level keeps its own bookmark" {
  var notebook = Notebook {}
  for name in ["pond-4", "floe-2", "pond-7"].filter_map(SheetName.parse) {
    notebook.add_bookmark(name)
  }

  expect notebook.last_opened().code() == "pond-7"
  expect Level.all.map(level => notebook.bookmark_in(level).number) == [1, 7, 2, 1]
}
