import ./drawn { Place, at }
import ./lattice { Side }

// Where a mark is. One that's on a hydrogen's place has a side, and one on an oxygen has none.
pub data Spot { oxygen: Oxygen, side: Side? = none }

pub fn Spot.place(self) -> Place {
  (@oxygen.row + 1, @oxygen.column + 1, @side else panic("a hydrogen's place has a side"))
}

// Reads a hint's sentences back, and returns the places that each gives by the words before "at".
pub fn read_places(words: Str) -> Map<Text, List<Spot>> {
  var found = Map<Text, List<Spot>>()
  for sentence in words.split('.') {
    if sentence.is_empty() { continue }
    (subject, some(list)) = sentence.trim().cut_text(" at ") else panic("no place in {sentence}")
    expect not found.has(subject)
    found[subject] = list.replace("and ", "")
      .split(';')
      .list()
      .map(item => read_place(item) else panic("{item} isn't a place"))
  }

  found
}

fn read_place(text: Str) -> Spot? {
  plain = text.replace(",", "")
  words = plain.words().list()
  ["row", row, "column", column, ..] = words else return none
  oxygen = at(try row.to_int(), try column.to_int())
  Spot { oxygen, side: if words.size == 4 { none } else { some(try Side.from_name(words[4])) } }
}

test "a place gives the row and then the column, and reads back" {
  lattice = Lattice { width: 3 }
  words = ring_places([lattice.seat(at(1, 3), :down), lattice.seat(at(2, 1), :right)], lattice)
  expect words == "The 2 rings are at row 1, column 3, down; and row 2, column 1, right."
  expect read_places(words)["The 2 rings are"]
    == [Spot { oxygen: at(1, 3), side: :down }, Spot { oxygen: at(2, 1), side: :right }]
}
