import ./generator { generate }
import ./lattice { End }

const first = SheetName { level: :frost, number: 1 }
const first_puzzle = generate(first)

test "a game comes back as it was saved" (moves: List<(u8, End)>) {
  var game = Game(first_puzzle), notebook = Notebook {}, restored = Game(first_puzzle)
  for (bond, end) in moves {
    game.toggle(Seat { bond: bond % 40, end })
    notebook.write(first, game)
  }

  json.decode<Notebook>(json.encode(notebook)).restore(first, edit restored)
  expect restored == game and notebook.pages.size <= 1
}

test "marks of the wrong length are left out" {
  var game = Game(first_puzzle)
  marks = each("", "<>", ">".repeat(41))
  notebook = Notebook { pages: [Page { name: first, marks, is_frozen: true }] }
  notebook.restore(first, edit game)
  expect game.is_untouched() and notebook.finished().is_empty()
}

test "each level keeps its own bookmark" {
  var notebook = Notebook {}
  for name in ["pond-4", "floe-2", "pond-7"].filter_map(SheetName.parse) {
    notebook.add_bookmark(name)
  }

  expect notebook.last_opened().code() == "pond-7"
  expect Level.all.map(level => notebook.bookmark_in(level).number) == [1, 7, 2, 1]
}
