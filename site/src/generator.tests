import ./drawn { pinwheel }
import ./fact_check { follow_checked_hints }
import ./game { Game }
import ./lattice { Side }
import ./layout {
  badge_points, badge_radius, center, direction, letter_points, seat_point, spacing, tag_points,
  tag_radius,
}
import ./letters { letter_as_read, letters }
import ./paint_atoms { hydrogen_radius, oxygen_radius }
import ./target { nearest_oxygen, target_at }
import ./tints { tints }

// Counts a puzzle's answers by trying each of the six molecules at each oxygen in turn. It shares
// none of the solver's reasoning.
fn count_answers(clues: Clues, sheet: Sheet, remaining: [Oxygen]) -> Int {
  oxygen = remaining.first() else return 1
  var total = 0
  for first in 0..4 {
    for second in first + 1..4 {
      next = with_molecule(sheet, oxygen, [Side.all[first], Side.all[second]]) else continue
      finished = clues.patches.filter(patch => patch.oxygens.last() == oxygen)
      if finished.all(patch => next.total_lean(patch.oxygens) == patch.lean) {
        total += count_answers(clues, next, remaining[1..])
      }
    }
  }

  total
}

fn with_molecule(sheet: Sheet, oxygen: Oxygen, held: [Side]) -> Sheet? {
  var next = sheet
  for side in Side.all {
    near = sheet.lattice.seat(oxygen, side)
    seat = if held.has(side) { near } else { near.opposite() }
    if sheet.has(seat.opposite()) { return none }
    next.put(seat)
  }

  next
}

test "a plain search finds one answer, and finds more without the patches" {
  clues = generate(SheetName { level: each(Level.frost, Level.pond), number: each(1..=5) }).clues
  oxygens = clues.lattice().oxygens()
  expect count_answers(clues, clues.pinned, oxygens) == 1
  expect count_answers(Clues { pinned: clues.pinned }, clues.pinned, oxygens) > 1
}

// slow/every_sheet.sh runs this for every name that there is.
fn check_sheet(name: SheetName) {
  puzzle = generate(name)
  clues = puzzle.clues
  outlined = clues.patches.flat_map(patch => patch.oxygens)
  expect Set.of(outlined).size == outlined.size
  expect clues.pinned.includes(rim_of(puzzle.answer))
  expect Draft { level: name.level, ice: puzzle.answer, clues }.suits_level()
  check_legible(clues)
  check_letters(clues)
  check_tags(clues)

  var game = Game(puzzle)
  _ = follow_checked_hints(edit game)
  expect game.is_frozen()
}

// Each badge has to be plainly one patch's, and has to leave room to click on everything else.
fn check_legible(clues: Clues) {
  (lattice, badges, colored) = (clues.lattice(), badge_points(clues), tints(clues))
  for index, badge in badges {
    expect badges[..index].all(other => (other - badge).length() > 2.0 * badge_radius)
    around = lattice.oxygens().filter(oxygen => (center(oxygen) - badge).length() < spacing)
    touched = Set.of(around.filter_map(oxygen => clues.patch_at(oxygen))).keys()
    expect touched.filter(patch => colored[patch] == colored[index]) == [index]
  }

  for oxygen in lattice.oxygens() {
    expect target_at(lattice, badges, center(oxygen)) == some(:oxygen(oxygen))
    for seat in lattice.seats(oxygen) {
      expect target_at(lattice, badges, seat_point(lattice, seat)) == some(:seat(seat))
    }
  }
}

// Each letter has to be inside its own patch's outline, and clear of every atom and badge.
fn check_letters(clues: Clues) {
  (lattice, badges) = (clues.lattice(), badge_points(clues))
  (half_width, half_diagonal) = (11.0, 14.5)
  for index, at in letter_points(clues) {
    expect "{Char(letters(clues)[index])}" == letter_as_read(clues, index)
    oxygen = nearest_oxygen(at)
    offset = at - center(oxygen)
    expect clues.patch_at(oxygen) == index
      and max(offset.x.abs(), offset.y.abs()) + half_width < 35.0
    expect offset.length() > oxygen_radius + half_diagonal
    for seat in lattice.seats(oxygen) {
      expect (seat_point(lattice, seat) - at).length() > hydrogen_radius + half_diagonal
    }

    // A badge's point reaches half as far again as its edge.
    expect badges.all(badge => (badge - at).length() > 1.5 * badge_radius + half_diagonal)
  }
}

// A badge that touches two patches needs a tag. That has to be joined to it and inside its patch,
// and leave its digits, its point and every atom in view.
fn check_tags(clues: Clues) {
  (lattice, badges) = (clues.lattice(), badge_points(clues))
  for index, tag in tag_points(clues) {
    badge = badges[index]
    around = lattice.oxygens().filter(oxygen => (center(oxygen) - badge).length() < spacing)
    expect (tag is none) == around.all(oxygen => (clues.patch_at(oxygen) else index) == index)
    at = tag else continue
    (oxygen, way, lean) = (nearest_oxygen(at), at - badge, clues.patches[index].lean)
    expect clues.patch_at(oxygen) == index
    expect badge_radius - 4.0 < way.length() - tag_radius < badge_radius
    if direction(lean).length() > 0.0 {
      expect (direction(lean).with_length(1.5 * badge_radius) - way).length() > 2.0 * tag_radius
    }

    expect (at - center(oxygen)).length() > oxygen_radius + tag_radius
    for seat in lattice.seats(oxygen) {
      expect (seat_point(lattice, seat) - at).length() > hydrogen_radius + tag_radius
    }
  }
}

// On these, one patch is hemmed in by all five tints unless an earlier choice is changed.
test "a badge touches no other patch of its own color" {
  code = each("floe-313", "floe-566", "glacier-499", "glacier-987")
  check_legible(generate(SheetName.parse(code) else panic("not a name")).clues)
}

test "a sheet has a pinned rim and separate patches, suits its level, and yields to hints" {
  level = each(Level.frost, Level.pond, Level.floe, Level.glacier)
  check_sheet(SheetName { level, number: each(1, 2, 999) })
}

test "a patch is added that settles a loop, unless the loop has no room for one" (seed: u32) {
  var rng = random.new(seed)
  ice = pinwheel()
  marks = rim_of(ice)
  found = LoopSearch { ice, marks, patches: [] }.shortest(marks.open_bonds()) else panic("no loop")
  whole = Patch { oxygens: ice.lattice.oxygens(), lean: ice.total_lean(ice.lattice.oxygens()) }

  var roomy = Draft { level: :frost, ice, clues: Clues { pinned: marks } }
  roomy.add_clues(edit rng)
  expect roomy.clues.patches.size == 1 and not roomy.clues.are_met_by(found.reversed_in(ice))

  var full = Draft { level: :frost, ice, clues: Clues { pinned: marks, patches: [whole] } }
  full.add_clues(edit rng)
  expect full.clues.pinned.open_count() == 3 and not full.clues.are_met_by(found.reversed_in(ice))
}

test "a name always gives the same puzzle, and another name gives another" {
  first = SheetName { level: :frost, number: 1 }
  expect generate(first) == generate(first)
  expect generate(first) != generate(SheetName { ..first, number: 2 })
}
