// The four levels, and the numbered sheets in each.
import json { Json }
import ./lattice { Lattice, Width }
import ./solver { Skill }

pub table Level | title: Str | width: Width | largest_patch: Int | largest_boundary: Int
    | longest_chain: Int {
  frost   | "Frost"   | 4 | 3 | 0  | 0
  pond    | "Pond"    | 6 | 4 | 9  | 0
  floe    | "Floe"    | 7 | 4 | 9  | 3
  glacier | "Glacier" | 8 | 5 | 12 | 6
}

pub Level is Json

pub fn Level.lattice(self) -> Lattice { Lattice { width: @width } }

// The most that a sheet of this level asks of its player.
pub fn Level.skill(self) -> Skill {
  Skill { largest_boundary: @largest_boundary, longest_chain: @longest_chain }
}

pub fn Level.easier_skill(self) -> Skill? {
  Level.all.get(Int(self) - 1).map(level => level.skill())
}

pub const last_number = 999

pub type Number = Int where 1 <= it <= last_number

// The same name always gives the same puzzle, so a whole class can work on one.
pub data SheetName is Json { level: Level, number: Number }

pub fn SheetName.title(self) -> Text { "{@level.title} {@number}" }

// The name as it's written in an address, such as "pond-12".
pub fn SheetName.code(self) -> Text { "{@level.name}-{@number}" }

// Capitals make no difference.
pub fn SheetName.parse(code: Str) -> SheetName? {
  (level, some(number)) = code.cut('-') else return none
  SheetName {
    level: try Level.from_name(level.lower_ascii()),
    number: try Number.of(try number.to_int()),
  }
}

// The numbers go round, so the first sheet follows the last.
pub fn SheetName.plus(self, steps: Int) -> SheetName {
  SheetName { level: @level, number: (@number - 1 + steps).floor_mod(last_number) + 1 }
}

expect SheetName.parse("pond-12") == some(SheetName { level: :pond, number: 12 })
expect ["", "pond", "pond-0", "pond-1000", "lake-1"].all(code => SheetName.parse(code) is none)
expect SheetName { level: :floe, number: 999 }.plus(1).code() == "floe-1"
