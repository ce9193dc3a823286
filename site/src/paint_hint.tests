// A hint's words speak of rings, numbers and dashed lines, so these read them back from the canvas.
import test_tabs { css, wait }
import ./advice { advise }
import ./drawn { at }
import ./game { Game }
import ./generator { generate }
import ./hint_places { Spot, read_places }
import ./reader { Reader, named, open_to_read }

with test_tabs

// Shows the first of a sheet's hints that's of the wanted kind, and checks its rings and places.
fn show_hint(
  is_wanted: fn([Step]) -> Bool,
  code: Str = "glacier-12",
) -> (Reader, List<Step>, Clues) {
  var game = Game(generate(named(code)))
  while advise(game) is some(advice) {
    if advice.hint_in(game) is :steps(steps) and is_wanted(steps) {
      reader = open_to_read(named(code), game)
      reader.player.tab.press("h")
      wait(100ms)
      expect_rings(reader, steps, game)
      expect_places(reader, game.marks.lattice)
      return (reader, steps, game.puzzle.clues)
    }

    advice.carry_out(edit game)
  }

  panic("the sheet has no such hint")
}

fn expect_rings(reader: Reader, steps: [Step], game: Game) {
  for bond in game.marks.open_bonds() {
    for seat in [Seat { bond, end: :first }, Seat { bond, end: :second }] {
      edge = seat_point(game.marks.lattice, seat) + Point { x: 6.7, y: 6.7 }
      expect (reader.color(edge) == colors.hint) == steps.any(step => step.seat == seat)
    }
  }
}

fn expect_dashed_line(reader: Reader, inside: [Oxygen], color: Str) {
  for oxygen in inside {
    for side in Side.all {
      expect reader.is_dashed(oxygen, side, color) == not inside.has(oxygen.neighbor(side))
    }
  }
}

// The words that the page has for a screen reader, by what each sentence is about.
fn places_said(reader: Reader) -> Map<Text, List<Spot>> {
  read_places(reader.player.tab.texts(css("#places")).join(" "))
}

// Goes by the words alone: all that they give has to be in the picture, and nothing else.
fn expect_places(reader: Reader, lattice: Lattice) {
  var rings = List<Spot>(), tokens = List<Spot>(), dashed = List<Oxygen>()
  for subject, said in places_said(reader) {
    match subject.words().list() {
      [_, "ring", _] | [_, _, "rings", _] => rings = said
      [_, "oxygens", ..] => dashed = said.map(place => place.oxygen)
      ["Oxygen" | "Hydrogen", number, _] => {
        expect said.map(place => reader.token(place)) == [number]
        tokens.extend(said)
      }
      words => {
        expect said.map(place => reader.token(place))
          == [if words[1] == "crossed" { "×" } else { "question mark" }]
        tokens.extend(said)
      }
    }
  }

  for oxygen in lattice.oxygens() {
    expect (reader.token(Spot { oxygen }) != "") == tokens.has(Spot { oxygen })
    for side in Side.all.filter(it => lattice.has(oxygen.neighbor(it))) {
      place = Spot { oxygen, side }
      expect reader.is_ringed(place) == rings.has(place)
      expect (reader.token(place) != "") == tokens.has(place)
    }

    for side in [Side.right, Side.down] {
      expect [colors.hint, colors.alarm].any(color => reader.is_dashed(oxygen, side, color))
        == (dashed.has(oxygen) != dashed.has(oxygen.neighbor(side)))
    }
  }
}

// Clicks each ring but the last at the place that the words give, and compares them again.
fn follow_by_hand(reader: Reader, lattice: Lattice) {
  rings = places_said(reader).values().last() else panic("there are no places")
  expect rings.size > 1
  for ring in rings[1..] {
    reader.player.place([ring.place()])
    reader.player.point(0.5, 0.5)
    wait(300ms)
    expect_places(reader, lattice)
  }
}

test "a run's oxygens are numbered in order" {
  set_time_limit(180s)
  (reader, steps, _) = show_hint(it => run_oxygens(it).size == 4)
  expect run_oxygens(steps).map(oxygen => reader.number(center(oxygen), 16.5))
    == ["1", "2", "3", "4"]
}

test "a lean hint has a dashed line round its patch" {
  set_time_limit(180s)
  (reader, steps, clues) = show_hint(it => it[0].reason is :rule(:lean(4.., _)))
  :rule(:lean(patch, _)) = steps[0].reason else panic("not a lean")
  expect_dashed_line(reader, clues.patches[patch].oxygens, colors.hint)
}

test "a chain's hydrogens are numbered in order, and the patch that it breaks is dashed in red" {
  set_time_limit(180s)
  (reader, steps, clues) =
    show_hint(it => it[0].reason is :chain(found, :lean(_, _)) and found.size == 5)
  :chain(links, :lean(patch, _)) = steps[0].reason else panic("not a chain")
  expect links.map(link => reader.number(seat_point(clues.lattice(), link.seat), 12.5))
    == ["1", "2", "3", "4", "5"]
  expect_dashed_line(reader, clues.patches[patch].oxygens, colors.alarm)
}

test "the oxygen that a chain breaks is the only red one" {
  set_time_limit(180s)
  (reader, steps, clues) = show_hint(it => it[0].reason is :chain(_, :oxygen(_)))
  :chain(_, :oxygen(broken)) = steps[0].reason else panic("not a chain")
  expect clues.lattice().oxygens().filter(it => reader.oxygen_color(it) == colors.alarm) == [broken]
}

test "a boundary's places match the picture while it's followed by hand" {
  set_time_limit(180s)
  (reader, _, clues) = show_hint(it => it[0].reason is :rule(:boundary(_)), code: "pond-1")
  follow_by_hand(reader, clues.lattice())
}

test "a run's places match the picture while it's followed by hand" {
  set_time_limit(180s)
  (reader, _, clues) = show_hint(it => run_oxygens(it).size == 2, code: "frost-1")
  follow_by_hand(reader, clues.lattice())
}

test "a lean hint's places match the picture while it's followed by hand" {
  set_time_limit(180s)
  (reader, _, clues) =
    show_hint(it => it.size > 1 and it[0].reason is :rule(:lean(_, _)), code: "pond-1")
  follow_by_hand(reader, clues.lattice())
}

test "a mistake's place goes with its ring when it's lifted by hand" {
  set_time_limit(180s)
  var game = Game(generate(named("frost-1")))
  lattice = game.marks.lattice
  game.place_all([2, 3].map(column => lattice.seat(at(2, column), :right)))
  reader = open_to_read(named("frost-1"), game)
  reader.player.tab.press("h")
  wait(100ms)
  expect_places(reader, lattice)
  follow_by_hand(reader, lattice)
  expect reader.player.tab.texts(css("#places")) == ["The ring is at row 2, column 2, right."]
}

test "Floe 1's first question mark is at the other end of its ring's bond" {
  set_time_limit(180s)
  (reader, _, _) = show_hint(it => it[0].reason is :chain(_, _), code: "floe-1")
  said = places_said(reader)
  (mark, ring) = (said["The question mark is"][0], said["The ring is"][0])
  side = mark.side else panic("a hydrogen has a side")
  expect ring == Spot { oxygen: mark.oxygen.neighbor(side), side: side.opposite() }
  expect reader.player.tab.texts(css("#coach h2")) == ["Suppose, and see what breaks"]
  expect said.count((subject, _) => subject.starts_with("Hydrogen"))
    == reader.player.tab.count(css("#coach li"))
}
