// The card beside the sheet, which says what to do next.
import icons { Icon }
import ./clues { Clues }
import ./hint_places { hint_places }
import ./hint_wording { Explanation }
import ./hinting
import ./lean_wording { way }
import ./letters { patch_letter }
import ./molecule { Molecule }
import ./opening
import ./rule { Rule }
import ./session
import ./sheet { Sheet }
import ./shelf
import ./trial_card { TrialCard }
import ./viewing

pub view Coach() {
  live broken = session.game.broken_rules()

  <section
    id="coach"
    aria-live="polite"
    class.hinting={hinting.advice is not none}
    class.supposing={session.is_supposing}
  >
    if session.trial is some(trial) {
      <TrialCard trial={trial}/>
    } else if session.game.is_frozen() {
      <FrozenCard/>
    } else if hinting.advice is some(advice) {
      <HintCard words={advice.explanation(session.game)}/>
      <Places/>
    } else if not @broken.is_empty() {
      <Trouble broken={@broken}/>
    } else {
      <Rules/>
    }
  </section>
}

view HintCard(words: Explanation) {
  <header>
    <h2>{words.title}</h2>
    <button class="ghost icon small" aria-label="Hide the hint" on.click={hinting.dismiss()}>
      <Icon name={icons.x}/>
    </button>
  </header>
  <p>{words.text}</p>
  if not words.links.is_empty() {
    <ol>
      for index, link in words.links key index { <li>{link}</li> }
    </ol>
  }
  if not words.ending.is_empty() { <p>{words.ending}</p> }
}

// This reads the same hint as the picture does.
view Places() {
  hint = hinting.hint else return

  <div id="places" class="sr-only">{hint_places(hint, session.game.puzzle.clues).join(" ")}</div>
}

view FrozenCard() {
  <h2>"Frozen solid"</h2>
  <p>
    "This is your sheet, mirrored four ways. Each fern points the way that a molecule leans, and "
    "each star is a straight one."
  </p>
  <div class="toolbar">
    <button on.click={viewing.toggle_frost()}>
      if viewing.is_frosted { "Show the molecules" } else { "Show the pattern" }
    </button>
    <button on.click={shelf.save_picture(opening.name, session.game.marks)}>
      "Save the picture"
    </button>
  </div>
  <button class="primary" on.click={opening.open(opening.name.plus(1))}>"Next sheet"</button>
}

view Trouble(broken: [Rule]) {
  live complaints =
    broken.map(rule => complaint(rule, session.game.puzzle.clues, session.game.marks))

  <h2 class="trouble">"That won't freeze"</h2>
  for line in Set.of(@complaints).keys() { <p>{line}</p> }
}

// Says what's wrong with a rule that the marks have broken.
fn complaint(broken: Rule, clues: Clues, marks: Sheet) -> Text {
  match broken {
    :lean(patch, axis) =>
      "Patch {patch_letter(clues, patch)} can no longer reach its total for {way(axis)}."
    :oxygen(oxygen) if marks.held(oxygen) > 2 => "A red oxygen has more than two hydrogens."
    else => "A red oxygen has lost too many hydrogens to end with two."
  }
}

view Rules() {
  <h2>"Give every oxygen two hydrogens"</h2>
  <p>
    "Each bond has one. Click the end where it should sit, or drag it there. Diamonds are fixed."
  </p>
  <div class="molecules">
    <Molecule one={:up} other={:right}/>
    <Molecule one={:down} other={:left}/>
    <Molecule one={:left} other={:right}/>
  </div>
  <p>"A molecule leans toward its hydrogens. A badge gives the total lean of its patch."</p>
}
