// Finds a hydrogen that can't sit at one end, because of the chain of moves that would force.
import ./lattice { Seat }
import ./rulebook { Rulebook, forced_seats }
import ./sheet { Sheet }
import ./step { Link, Step }

// A move in a chain, with the position of the rulebook's entry that forced it.
data Move { seat: Seat, entry: Int }

data DeadEnd { moves: List<Move>, broken: Int }

// Returns the step with the shortest chain, if there's one of at most `longest` links.
pub fn shortest_chain(book: Rulebook, marks: Sheet, answer: Sheet, longest: Int) -> Step? {
  var best: Step? = none, limit = longest
  for bond in 0..marks.ends.size {
    if not marks.is_open(bond) { continue }
    seat = answer.seat_on(bond) else panic("an answer has no open bonds")
    dead_end = suppose(book, marks, seat.opposite(), limit) else continue
    links = needed_links(book, dead_end)
    if links.size > limit { continue }
    limit = links.size - 1
    best = Step { seat, reason: :chain(links, book.entries[dead_end.broken].rule) }
  }

  best
}

// Fills a seat, and follows what that forces, a ring at a time, until a rule breaks.
fn suppose(book: Rulebook, marks: Sheet, seat: Seat, rings: Int) -> DeadEnd? {
  var supposed = copy marks, moves = List<Move>(), ring: List<Int> = [seat.bond]
  supposed.put(seat)
  for _ in 0..rings {
    ring_start = moves.size
    for entry in ring.flat_map(bond => book.by_bond[bond]) {
      for forced in forced_seats(book.entries[entry].tally, supposed) {
        supposed.put(forced)
        moves.push(Move { seat: forced, entry })
        if broken_entry(book, supposed, forced.bond) is some(broken) {
          return DeadEnd { moves, broken }
        }
      }
    }

    ring = moves[ring_start..].map(move => move.seat.bond)
    if ring.is_empty() { break }
  }

  none
}

fn broken_entry(book: Rulebook, marks: Sheet, bond: Int) -> Int? {
  book.by_bond[bond].first_where(entry => book.entries[entry].tally.is_broken_by(marks))
}

// Works back from the broken rule, and drops the moves that played no part in it.
fn needed_links(book: Rulebook, dead_end: DeadEnd) -> List<Link> {
  var used: List<Int> = [dead_end.broken], links = List<Link>()
  for move in reverse dead_end.moves {
    if not book.by_bond[move.seat.bond].any(entry => used.has(entry)) { continue }
    used.push(move.entry)
    links.push(Link { seat: move.seat, rule: book.entries[move.entry].rule })
  }

  links.reversed()
}
