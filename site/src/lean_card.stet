// The card that adds up one patch's lean, molecule by molecule.
import ./clues { Patch }
import ./layout { Point, arrow_head, direction }
import ./lean_wording { lean_in_words }
import ./sheet { Lean, Sheet }
import ./tints { Tint }

// The plot runs this far from its middle in each direction.
const plot_reach = 44.0

pub view LeanCard(patch: Patch, letter: Char, tint: Tint, marks: Sheet) {
  live whole = patch.oxygens.filter(oxygen => marks.held(oxygen) == 2)
  live so_far = marks.total_lean(@whole)

  <section id="lean" style.--tint={tint.line}>
    <Plot goal={patch.lean} leans={@whole.map(oxygen => marks.lean(oxygen))}/>
    <div>
      <h2>"Patch {letter}"</h2>
      <dl>
        <dt>"Has to total"</dt>
        <dd>{lean_in_words(patch.lean)}</dd>
        <dt>"So far"</dt>
        <dd>{lean_in_words(@so_far)}</dd>
        <dt>"Molecules"</dt>
        <dd>"{@whole.size} of {patch.oxygens.size}"</dd>
      </dl>
    </div>
  </section>
}

// Lays the molecules' leans tip to tail, over the arrow that they have to add up to.
view Plot(goal: Lean, leans: [Lean]) {
  live stops = tip_to_tail(leans)
  live steps = steps_to_fit(@stops + [direction(goal)])
  live unit = plot_reach / F64(@steps)

  <svg viewBox="-50 -50 100 100" aria-hidden="true">
    for step in -@steps..=@steps {
      offset = F64(step) * @unit
      <path class="grid" d="M {offset} -48 v 96 M -48 {offset} h 96"/>
    }
    if goal != (Lean {}) {
      <path class="goal" d={arrow_path(Point {}, direction(goal) * @unit)}/>
    }
    <circle r="4"/>
    for index in 1..@stops.size {
      <path class="step" d={arrow_path(@stops[index - 1] * @unit, @stops[index] * @unit)}/>
    }
  </svg>
}

fn steps_to_fit(points: [Point]) -> Int {
  farthest = points.map(point => max(point.x.abs(), point.y.abs())).max() else 0.0
  farthest.to_int_clamped(2, 12)
}

fn tip_to_tail(leans: [Lean]) -> List<Point> {
  var stops: List<Point> = [Point {}]
  for lean in leans.filter(it => it != Lean {}) {
    stops.push(stops[stops.size - 1] + direction(lean))
  }

  stops
}

fn arrow_path(from: Point, to: Point) -> Text {
  head = arrow_head(from, to, 4.5).map(point => "{point.x} {point.y}").join(" L ")
  "M {from.x} {from.y} L {to.x} {to.y} M {head}"
}

expect tip_to_tail([Lean { right: 1, down: 1 }, Lean {}, Lean { right: 1, down: -1 }])
  == [Point {}, Point { x: 1.0, y: 1.0 }, Point { x: 2.0 }]
