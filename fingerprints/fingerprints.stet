// Prints a fingerprint of every numbered sheet. Saved games and shared links hold only a name, so
// these must always be the ones in recorded.txt.
import codec
import parallel
import sha256
import /site/src/generator { generate }
import /site/src/layout { letter_points }
import /site/src/level { Level, SheetName, last_number }
import /site/src/puzzle { Puzzle }
import /site/src/sheet { Sheet }
import /site/src/tints { tints }

const sheets_per_line = 10

// This covers the pins, the patches and the answer. It goes by the bonds' numbers, as a save does.
fn fingerprint(puzzle: Puzzle) -> Text {
  var text = "{spelled(puzzle.clues.pinned)} {spelled(puzzle.answer)}"
  for patch in puzzle.clues.patches {
    text.add("\n{patch.lean.right},{patch.lean.down}:")
    for oxygen in patch.oxygens { text.add(" {oxygen.column},{oxygen.row}") }
  }

  codec.hex(sha256.sha256(text)[..2])
}

fn spelled(sheet: Sheet) -> Text { sheet.ends.map(end => end?.name else "open").join(",") }

fn main() {
  for level in Level.all {
    names = List.filled_by(last_number, index => SheetName { level, number: index + 1 })
    prints = parallel.map(names, name => {
      puzzle = generate(name)
      _ = tints(puzzle.clues)          // This panics if the patches can't be told apart.
      _ = letter_points(puzzle.clues)  // And this if one has no room for its letter.
      fingerprint(puzzle)
    })

    for start in 0..last_number by sheets_per_line {
      line = prints[start..min(start + sheets_per_line, last_number)]
      Console.print("{names[start].code()} {line.join(" ")}")
    }
  }
}
