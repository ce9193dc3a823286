// Makes a puzzle: grows a sheet of ice, and adds clues until reasoning alone leads back to it.
import random { Rng }
import ./clues { Clues, Patch }
import ./growth { grow_ice, grow_shape }
import ./lattice { Lattice, Oxygen }
import ./level { Level, SheetName }
import ./loops { Loop, LoopSearch }
import ./puzzle { Puzzle }
import ./sheet { Sheet }
import ./solver { Skill, solve }

// How many patches are weighed against each other for each one that's added.
const patch_tries = 8

data Draft { level: Level, ice: Sheet, clues: Clues }

pub fn generate(name: SheetName) -> Puzzle {
  var rng = random.stream(name.number, Int(name.level))
  var draft = Draft(name.level, edit rng)
  while not draft.suits_level() { draft = Draft(name.level, edit rng) }
  steps = solve(draft.clues, draft.clues.pinned, draft.ice, name.level.skill()).steps
  Puzzle.solved_by(draft.clues, steps) else panic("the solver's steps don't follow")
}

fn Draft.new(level: Level, edit rng: Rng) -> Draft {
  ice = grow_ice(level.lattice(), edit rng)
  var draft = Draft { level, clues: Clues { pinned: rim_of(ice) }, ice }
  draft.add_clues(edit rng)
  draft.drop_needless_clues()
  draft
}

fn rim_of(ice: Sheet) -> Sheet {
  var rim = ice
  for bond in 0..ice.ends.size {
    if not ice.lattice.is_on_rim(bond) { rim.open(bond) }
  }

  rim
}

// Each time that reasoning gets stuck, this looks for a loop that could be reversed without
// changing any clue, and settles it. If there's no short loop, it adds a clue at any bond that's
// still open.
fn Draft.add_clues(edit self, edit rng: Rng) {
  var marks = copy @clues.pinned
  loop {
    marks = solve(@clues, marks, @ice, @level.skill()).marks
    var open = marks.open_bonds()
    if open.is_empty() { return }
    rng.shuffle(edit open)
    found = LoopSearch { ice: @ice, marks, patches: @clues.patches }.shortest(open)
    seat = found?.seats.first() else (@ice.seat_on(open[0]) else panic("ice has no open bonds"))
    unsettled = found else Loop { seats: [seat] }
    if @settling_patch(unsettled, marks, edit rng) is some(patch) {
      @clues.patches.push(patch)
    } else {
      @clues.pinned.put(seat)
      marks.put(seat)
    }
  }
}

// Of a few patches whose lean would change if the loop were reversed, returns the best.
fn Draft.settling_patch(self, unsettled: Loop, marks: Sheet, edit rng: Rng) -> Patch? {
  reversed = unsettled.reversed_in(@ice)
  free = @ice.lattice.oxygens().filter(oxygen => @clues.patch_at(oxygen) is none)
  var choices = List<Patch>()
  for _ in 0..patch_tries {
    start = @ice.lattice.owner(try rng.choice(unsettled.seats))
    oxygens = grow_shape(start, rng.between(2, @level.largest_patch), free, edit rng) else continue
    patch = Patch { lean: @ice.total_lean(oxygens), oxygens }
    if not patch.is_met_by(reversed) { choices.push(patch) }
  }

  choices.max_by(patch => @merit(patch, marks))
}

// The best patch leaves the most bonds to its level's own kind of reasoning. Failing that, it's the
// one that settles the most.
fn Draft.merit(self, patch: Patch, marks: Sheet) -> (Int, Int) {
  clues = Clues { ..@clues, patches: @clues.patches + [patch] }
  easy = solve(clues, marks, @ice, @level.easier_skill() else Skill {}).marks
  hard = solve(clues, easy, @ice, @level.skill()).marks
  (easy.open_count() - hard.open_count(), -hard.open_count())
}

// A later clue can do an earlier one's work.
fn Draft.drop_needless_clues(edit self) {
  for bond in 0..@ice.ends.size {
    if @ice.lattice.is_on_rim(bond) { continue }
    seat = @clues.pinned.seat_on(bond) else continue
    @clues.pinned.open(bond)
    if not @is_solved_with(@level.skill()) { @clues.pinned.put(seat) }
  }

  for index in reverse 0..@clues.patches.size {
    patch = @clues.patches.remove(index)
    if not @is_solved_with(@level.skill()) { @clues.patches.insert(index, patch) }
  }
}

fn Draft.is_solved_with(self, skill: Skill) -> Bool {
  solve(@clues, @clues.pinned, @ice, skill).marks.is_full()
}

// A sheet has to have some patches, be within its level's skill, and be beyond the level below.
fn Draft.suits_level(self) -> Bool {
  if @clues.patches.size < @level.width / 2 + 1 { return false }
  if not @is_solved_with(@level.skill()) { return false }
  easier = @level.easier_skill() else return @has_easy_opening()
  not @is_solved_with(easier)
}

// A beginner should find a few moves to make before having to think about a patch.
fn Draft.has_easy_opening(self) -> Bool {
  solve(Clues { pinned: @clues.pinned }, @clues.pinned, @ice, Skill {}).steps.size >= 4
}
