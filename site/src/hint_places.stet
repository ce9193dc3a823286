// Says where each of a hint's marks is, for someone who can't see what paint_hint.stet draws.
import ./clues { Clues }
import ./hint { Hint, run_oxygens }
import ./lattice { Lattice, Oxygen, Seat }
import ./places { oxygen_place, seat_place }
import ./step { Step }

// Returns a sentence for each thing that's marked. The rings come last.
pub fn hint_places(hint: Hint, clues: Clues) -> List<Text> {
  match hint {
    :mistakes(seats) => [ring_places(seats, clues.lattice())]
    :steps(steps) =>
      reason_places(steps, clues) + [ring_places(steps.map(step => step.seat), clues.lattice())]
  }
}

fn reason_places(steps: [Step], clues: Clues) -> List<Text> {
  lattice = clues.lattice()
  var lines = List<Text>()
  match steps[0].reason {
    :rule(:oxygen(_)) => for index, oxygen in run_oxygens(steps) {
      lines.push("Oxygen {index + 1} is at {oxygen_place(oxygen)}.")
    }
    :rule(rule) => lines.push(inside_places(rule.oxygens(clues)))
    :chain(links, broken) => {
      lines.push("The question mark is at {seat_place(steps[0].seat.opposite(), lattice)}.")
      for index, link in links {
        lines.push("Hydrogen {index + 1} is at {seat_place(link.seat, lattice)}.")
      }

      lines.push(match broken {
        :oxygen(oxygen) => "The crossed oxygen is at {oxygen_place(oxygen)}."
        else => inside_places(broken.oxygens(clues))
      })
    }
  }

  lines
}

fn ring_places(seats: [Seat], lattice: Lattice) -> Text {
  subject = if seats.size == 1 { "The ring is" } else { "The {seats.size} rings are" }
  "{subject} at {listed(seats.map(seat => seat_place(seat, lattice)))}."
}

fn inside_places(inside: [Oxygen]) -> Text {
  in_order = inside.sorted_by(oxygen => (oxygen.row, oxygen.column))
  "The oxygens in the dashed line are at {listed(in_order.map(oxygen_place))}."
}

// A place has commas in it, so semicolons go between them.
fn listed(items: [Text]) -> Text {
  if items.size == 1 { return items[0] }
  "{items[..items.size - 1].join("; ")}; and {items[items.size - 1]}"
}
