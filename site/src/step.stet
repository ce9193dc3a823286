// One step of reasoning, and the check that it follows. The code that searches for steps is free to
// be clever, since nothing is believed until it has passed here.
import ./clues { Clues }
import ./lattice { Seat }
import ./rule { Rule }
import ./sheet { Sheet }

// A rule, and a seat that it leaves no choice but to fill.
pub data Link { seat: Seat, rule: Rule }

// A chain supposes that the hydrogen sits at the other end, follows what that forces, and arrives
// at a rule that's broken.
pub type Reason = rule(Rule) | chain(links: List<Link>, broken: Rule)

pub data Step { seat: Seat, reason: Reason }

// Whether every answer that keeps the marks has a hydrogen in the step's seat.
pub fn Step.follows(self, clues: Clues, marks: Sheet) -> Bool {
  claim if result { marks.is_open(@seat.bond) }
  claim if result {
    every answer: Sheet {
      if clues.are_met_by(answer) and answer.includes(marks) { answer.has(@seat) }
    }
  }

  if not marks.is_open(@seat.bond) { return false }
  match @reason {
    :rule(rule) => rule.tally(clues).forces(marks, @seat)
    :chain(links, broken) => {
      var supposed = marks
      supposed.put(@seat.opposite())
      is_dead_end(clues, supposed, links, broken)
    }
  }
}

fn is_dead_end(clues: Clues, start: Sheet, links: [Link], broken: Rule) -> Bool {
  claim if result {
    every answer: Sheet {
      if clues.are_met_by(answer) { not answer.includes(start) }
    }
  }

  var marks = start
  for link in links {
    invariant every answer: Sheet {
      if clues.are_met_by(answer) and answer.includes(start) { answer.includes(marks) }
    }

    if not marks.is_open(link.seat.bond) { return false }
    if not link.rule.tally(clues).forces(marks, link.seat) { return false }
    marks.put(link.seat)
  }

  broken.tally(clues).is_broken_by(marks)
}
