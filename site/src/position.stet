// What's on the sheet, and the moves that a player makes by hand in either ink or pencil.
import ./game { Game }
import ./lattice { Oxygen, Seat }
import ./trial { Trial }

pub type Position = in_ink(Game) | in_pencil(Trial)

pub type Move = toggle(Seat) | cycle(Seat) | sweep(List<Seat>) | finish(Oxygen)

// The game without any pencil, which is all that's saved.
pub fn Position.ink(self) -> read Game {
  match self {
    :in_ink(game) => game
    :in_pencil(trial) => trial.ink
  }
}

pub fn Position.trial(self) -> read Trial? {
  if self is :in_pencil(trial) { trial } else { none }
}

// The game with any pencil in it, as the player sees it.
pub fn Position.shown(self) -> Game { @trial().map(it => it.shown()) else @ink() }

pub fn Position.make(edit self, move: Move) {
  // No move starts or ends a trial, and one in pencil leaves the ink alone.
  claim (self is :in_pencil(_)) == (old self is :in_pencil(_))
  claim if self is :in_pencil(_) { @ink() == old @ink() }

  match edit self {
    :in_ink(game) => match move {
      :toggle(seat) => game.toggle(seat)
      :cycle(seat) => game.cycle(seat)
      :sweep(seats) => game.place_all(seats)
      :finish(oxygen) => game.finish_oxygen(oxygen)
    }
    :in_pencil(trial) => match move {
      :toggle(seat) => trial.toggle(seat)
      :cycle(seat) => trial.cycle(seat)
      :sweep(seats) => trial.place_all(seats)
      :finish(oxygen) => trial.finish_oxygen(oxygen)
    }
  }
}

// These two are for what only ink or only pencil can do. Each leaves the other kind alone.
pub fn Position.change_ink(edit self, change: fn(edit Game)) {
  if edit self is :in_ink(game) { change(edit game) }
}

pub fn Position.change_pencil(edit self, change: fn(edit Trial)) {
  if edit self is :in_pencil(trial) { change(edit trial) }
}
