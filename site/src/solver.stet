// Works through a puzzle as a person would, always by the simplest reasoning that makes progress.
import ./boundary { smallest_boundary }
import ./chain { shortest_chain }
import ./clues { Clues }
import ./rule { Rule }
import ./rulebook { Rulebook, forced_seats }
import ./sheet { Sheet }
import ./step { Step }
import ./tally { Tally }

// How far a solver will go. With neither of these, it looks at one oxygen or one patch at a time.
pub data Skill { largest_boundary: Int = 0, longest_chain: Int = 0 }

// The hydrogens that have been worked out, and the steps that placed them.
pub data Progress { marks: Sheet, steps: List<Step> = [] }

// Goes on from `marks` until the sheet is full or this much skill can do no more.
pub fn solve(clues: Clues, marks: Sheet, answer: Sheet, skill: Skill) -> Progress {
  book = Rulebook(clues)
  var progress = Progress { marks }
  loop {
    progress.apply_stated_rules(book)
    steps = harder_steps(clues, book, progress.marks, answer, skill)
    if steps.is_empty() { return progress }
    progress.take_steps(steps)
  }
}

// The steps that one boundary or one chain gives, for when no stated rule forces anything.
pub fn harder_steps(
  clues: Clues,
  book: Rulebook,
  marks: Sheet,
  answer: Sheet,
  skill: Skill,
) -> List<Step> {
  if smallest_boundary(marks, answer, skill.largest_boundary) is some(inside) {
    rule = Rule.boundary(inside)
    return steps_by(rule, rule.tally(clues), marks)
  }

  step = shortest_chain(book, marks, answer, skill.longest_chain) else return []
  [step]
}

pub fn steps_by(rule: Rule, tally: Tally, marks: Sheet) -> List<Step> {
  forced_seats(tally, marks).map(seat => Step { seat, reason: :rule(rule) })
}

fn Progress.apply_stated_rules(edit self, book: Rulebook) {
  var waiting = List.filled_by(book.entries.size, index => index)
  while waiting.pop() is some(index) {
    entry = book.entries[index]
    steps = steps_by(entry.rule, entry.tally, @marks)
    for step in steps { waiting.extend(book.by_bond[step.seat.bond]) }
    @take_steps(steps)
  }
}

fn Progress.take_steps(edit self, take steps: List<Step>) {
  for step in steps { @marks.put(step.seat) }
  @steps.append(steps)
}
