// Hydrogens that are tried out in pencil, over a game that stays as it is. The longer
// proofs are in trial_lemmas.stet.
import ./game { Game }
import ./lattice { Oxygen, Seat }
import ./red { red_means_a_mistake, red_stays, turned_red, turns_red }
import ./rule { Rule }
import ./sheet { Sheet, includes_by_seats }
import ./trial_lemmas { refuted_guess_is_wrong, unguessed_pencil_is_right }

// The first rule to break after a guess, and the hydrogens as they stood when it broke.
pub data Refutation { rule: Rule, marks: Sheet }

// A hydrogen in pencil. It has a refutation if it's a guess that was turned.
pub data Penciled { seat: Seat, refutation: Refutation? = none }

pub fn Penciled.is_settled(self) -> Bool { @refutation is not none }

// The pencil is in the order that it was placed, so the first has the question mark.
pub type Trial { pub readonly ink: Game, pub readonly pencil: List<Penciled> = [] }
  // Pencil never lies over a pin or ink, and no bond has two.
  claim every hydrogen in @pencil { @ink.marks.is_open(hydrogen.seat.bond) }
  claim every later, hydrogen in @pencil {
    every earlier in 0..later { @pencil[earlier].seat.bond != hydrogen.seat.bond }
  }
  claim not @ink.is_red_anywhere()

  // A settled hydrogen is right if the ink and the pencil before it are.
  claim every index, hydrogen in @pencil {
    if hydrogen.is_settled() and are_right(@ink, @pencil[..index]) {
      @ink.puzzle.answer.has(hydrogen.seat)
    }
  }

pub spec fn are_right(ink: Game, pencil: [Penciled]) -> Bool {
  ink.is_right_so_far() and every hydrogen in pencil { ink.puzzle.answer.has(hydrogen.seat) }
}

spec fn fills(pencil: [Penciled], seat: Seat) -> Bool {
  any hydrogen in pencil { hydrogen.seat == seat }
}

pub fn Trial.start(take ink: Game) -> Trial? {
  claim (result is none) == (old ink.is_frozen() or old ink.is_red_anywhere())
  claim if result is some(trial) { trial.ink == old ink and trial.pencil.is_empty() }

  if ink.is_frozen() or ink.has_red() { return none }
  Trial { ink }
}

// The game with the ink and the first `count` pencil hydrogens.
pub fn Trial.after(self, count: Int) -> Game {
  require 0 <= count <= @pencil.size
  claim result.puzzle == @ink.puzzle
  claim every seat: Seat {
    result.marks.has(seat) == (@ink.marks.has(seat) or fills(@pencil[..count], seat))
  }

  var game = @ink
  for hydrogen in @pencil[..count] { game.place(hydrogen.seat) }
  game
}

// The game with the ink and all of the pencil, as the player sees it.
pub fn Trial.shown(self) -> Game { @after(@pencil.size) }

pub fn Trial.seats(self) -> List<Seat> { @pencil.map(it => it.seat) }

fn Trial.has(self, seat: Seat) -> Bool { @pencil.any(it => it.seat == seat) }

// The position in the pencil of a bond's hydrogen.
pub fn Trial.index_of(self, bond: Int) -> Int? { @pencil.find_where(it => it.seat.bond == bond) }

// How many pencil hydrogens come before this bond's, which is all of them if it has none.
spec fn Trial.count_before(self, bond: Int) -> Int {
  @pencil.find_where(it => it.seat.bond == bond) else @pencil.size
}

// Lifts a pencil hydrogen, and all later ones, since they may rest on it.
pub fn Trial.lift(edit self, bond: Int) {
  claim @ink == old @ink and @pencil == (old @pencil)[..old @count_before(bond)]

  index = @index_of(bond) else return
  @pencil.truncate(index)
}

// Pencils a hydrogen into this seat, unless it's there already, or is pinned or in ink.
pub fn Trial.place(edit self, seat: Seat) {
  claim @ink == old @ink
  claim if @ink.marks.is_open(seat.bond) and not fills(old @pencil, seat) {
    @pencil == (old @pencil)[..old @count_before(seat.bond)] + [Penciled { seat }]
  } else {
    @pencil == old @pencil
  }

  if not @ink.marks.is_open(seat.bond) or @has(seat) { return }
  @lift(seat.bond)
  @pencil.push(Penciled { seat })
}

pub fn Trial.place_all(edit self, seats: [Seat]) {
  claim @ink == old @ink

  for seat in seats { @place(seat) }
}

pub fn Trial.toggle(edit self, seat: Seat) {
  claim @ink == old @ink

  if @has(seat) { @lift(seat.bond) } else { @place(seat) }
}

// Takes a bond's hydrogen through its three places: this seat, the other end, and the middle.
pub fn Trial.cycle(edit self, seat: Seat) {
  claim @ink == old @ink

  if @index_of(seat.bond) is none { @place(seat) } else { @toggle(seat.opposite()) }
}

pub fn Trial.finish_oxygen(edit self, oxygen: Oxygen) {
  claim @ink == old @ink

  @place_all(@shown().finishing_seats(oxygen))
}

// The game that Keep leads to, or none while it's off.
pub fn Trial.kept(self) -> Game? {
  claim (result is none) == @shown().is_red_anywhere()
  claim if result is some(game) {
    every seat: Seat {
      game.marks.has(seat) == (@ink.marks.has(seat) or fills(@pencil, seat))
    }
  }

  shown = @shown()
  if shown.has_red() { none } else { shown }
}

// Why a pencil hydrogen is where it is.
pub type Ground = supposed | forced(by: Rule) | settled(by: Refutation) | guess

// Whether any pencil hydrogen is a guess that was turned, even one that's simply forced as well.
pub fn Trial.has_settled(self) -> Bool { @pencil.any(it => it.is_settled()) }

pub spec fn Trial.is_guess(self, index: Int) -> Bool {
  require 0 <= index < @pencil.size

  index > 0 and not @pencil[index].is_settled() and every rule: Rule {
    not turns_red(@after(index), @pencil[index].seat.opposite(), rule)
  }
}

pub fn Trial.grounds(self) -> List<Ground> { List.filled_by(@pencil.size, index => @ground(index)) }

fn Trial.ground(self, index: Int) -> Ground {
  require 0 <= index < @pencil.size
  claim (result is :guess) == @is_guess(index)
  claim if result is :forced(rule) {
    turns_red(@after(index), @pencil[index].seat.opposite(), rule)
  }

  if index == 0 { return :supposed }
  if turned_red(@after(index), @pencil[index].seat.opposite()) is some(rule) {
    return :forced(rule)
  }

  refutation = @pencil[index].refutation else return :guess
  :settled(refutation)
}

// The number of the first guess.
pub fn Trial.first_guess(self) -> Int? {
  claim if result is some(index) { 0 <= index < @pencil.size and @is_guess(index) }
  claim every index in 0..(result else @pencil.size) { not @is_guess(index) }

  for index in 0..@pencil.size {
    if @ground(index) is :guess { return index }
  }

  none
}

// The game with the ink, and the pencil as far as the first guess.
pub fn Trial.before_guessing(self) -> Game { @after(@first_guess() else @pencil.size) }

// The game that "So it's the other end" leads to, or none if that isn't offered.
pub fn Trial.concluded(self) -> Game? {
  // It's offered exactly when something turns red before any guess is placed.
  claim (result is not none) == any count in 0..=@pencil.size {
    @after(count).is_red_anywhere() and every index in 0..count { not @is_guess(index) }
  }

  // It inks the other end of the question mark's bond, and nothing else.
  claim if result is some(game) {
    every seat: Seat {
      game.marks.has(seat) == (@ink.marks.has(seat) or seat == @pencil[0].seat.opposite())
    }
  }

  // If the ink is right, it never puts a hydrogen at the wrong end.
  claim if result is some(game) and @ink.is_right_so_far() { game.is_right_so_far() }

  spec unguessed = @first_guess() else @pencil.size
  prove every count in 0..=unguessed {
    if @after(count).is_red_anywhere() { @after(unguessed).is_red_anywhere() }
  } by {
    red_stays(@after(count), @after(unguessed))
  }

  if not @before_guessing().has_red() { return none }
  proof red_stays(@after(0), @ink)
  proof red_means_a_mistake(@after(unguessed))
  proof unguessed_pencil_is_right(self, 0, unguessed)
  proof includes_by_seats(@ink.puzzle.answer, @ink.with_seat(@pencil[0].seat.opposite()).marks)
  @ink.with_seat(@pencil[0].seat.opposite())
}

// The number of the guess that "So the guess is wrong" would turn, or none if that isn't offered.
// It's the last that was made while nothing was red. An earlier one may well be right, and a later
// one had no part in the red.
pub fn Trial.refuted_guess(self) -> Int? {
  claim (result is not none) == (@shown().is_red_anywhere() and @concluded() is none)
  claim if result is some(index) {
    0 <= index < @pencil.size
      and @is_guess(index)
      and not @after(index).is_red_anywhere()
      and every later in index + 1..@pencil.size {
        if @is_guess(later) { @after(later).is_red_anywhere() }
      }
  }

  if not @shown().has_red() { return none }
  for index in reverse 0..@pencil.size {
    if @ground(index) is :guess and not @after(index).has_red() {
      prove every count in 0..=index { not @after(count).is_red_anywhere() } by {
        red_stays(@after(count), @after(index))
      }

      return index
    }
  }

  none
}

// Moves the refuted guess to its other end, where it's settled.
pub fn Trial.turn_guess(edit self) {
  claim @ink == old @ink
  claim if old @refuted_guess() is some(index) {
    @pencil.size == index + 1
      and @pencil[..index] == (old @pencil)[..index]
      and @pencil[index].seat == (old @pencil)[index].seat.opposite()
      and @pencil[index].is_settled()
      and not @is_guess(index)
      and @has_settled()
  } else {
    self == old self
  }

  index = @refuted_guess() else return
  proof refuted_guess_is_wrong(self, index, @pencil.size)
  settled = Penciled { seat: @pencil[index].seat.opposite(), refutation: @first_red() }
  @pencil.truncate(index)
  @pencil.push(settled)
}

// The first thing that the pencil turned red.
fn Trial.first_red(self) -> Refutation? {
  claim (result is not none) == @shown().is_red_anywhere()

  for count in 0..=@pencil.size {
    game = @after(count)
    proof red_stays(game, @shown())
    rule = game.broken_rules().first() else continue
    prove game.has_red()
    return Refutation { rule, marks: game.marks }
  }

  none
}
