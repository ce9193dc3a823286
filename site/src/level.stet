// The four levels, and the numbered sheets in each.
import ./lattice { Width }
import ./solver { Skill }

pub table Level | title: Str | width: Width | largest_patch: Int | largest_boundary: Int
    | longest_chain: Int {
  frost   | "Frost"   | 4 | 3 | 0  | 0
  pond    | "Pond"    | 6 | 4 | 9  | 0
  floe    | "Floe"    | 7 | 4 | 9  | 3
  glacier | "Glacier" | 8 | 5 | 12 | 6
}

// The most that a sheet of this level asks of its player.
pub fn Level.skill(self) -> Skill {
  Skill { largest_boundary: @largest_boundary, longest_chain: @longest_chain }
}

pub fn Level.easier_skill(self) -> Skill? {
  Level.all.get(Int(self) - 1).map(level => level.skill())
}

pub const last_number = 999

pub type Number = Int where 1 <= it <= last_number

// The same name always gives the same puzzle, so a whole class can work on one.
pub data SheetName { level: Level, number: Number }
