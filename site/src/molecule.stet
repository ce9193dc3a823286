// A small picture of one molecule, with its lean in words.
import ./lattice { Side }
import ./lean_wording { lean_in_words }
import ./sheet { Lean }

pub view Molecule(one: Side, other: Side) {
  live lean = Lean { right: one.dx + other.dx, down: one.dy + other.dy }

  <figure class="molecule">
    <svg viewBox="-42 -42 84 84" role="img" aria-label="Hydrogens {one.name} and {other.name}">
      <path class="bonds" d="M -41 0 H 41 M 0 -41 V 41"/>
      for side in [one, other] {
        <line x2={side.dx * 29} y2={side.dy * 29}/>
        <circle class="hydrogen" cx={side.dx * 29} cy={side.dy * 29} r="9"/>
      }
      <circle class="oxygen" r="16.5"/>
      if @lean == (Lean {}) {
        <circle r="3"/>
      } else {
        <path
          class="lean"
          d="M -6 -6 L 6 6 M -2 6 H 6 V -2"
          transform="scale({@lean.right} {@lean.down})"
        />
      }
    </svg>
    <figcaption>{lean_in_words(@lean)}</figcaption>
  </figure>
}
