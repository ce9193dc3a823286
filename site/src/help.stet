// How to play, and a little of the science.
import icons { Icon }
import widgets/dialog { Dialog }
import widgets/shortcuts
import ./commands { commands }
import ./lattice { Side }
import ./molecule { Molecule }

const molecules: List<(Side, Side)> = [
  (:up, :right), (:down, :right), (:down, :left), (:up, :left), (:left, :right), (:up, :down),
]

pub view Help(on.close) {
  <Dialog class="help" aria-label="How to play" on.close={on.close()}>
    <header>
      <h2>"How to play"</h2>
      <button class="ghost icon" aria-label="Close" on.click={on.close()}>
        <Icon name={icons.x}/>
      </button>
    </header>
    <TheRules/>
    <Pencil/>
    <Controls/>
    <Science/>
  </Dialog>
}

view TheRules() {
  <p>
    "Each bond holds one hydrogen, nearer to one end, and each oxygen has exactly two close to it. "
    "That leaves six ways for a molecule to lie:"
  </p>
  <div class="molecules">
    for index, (one, other) in molecules key index { <Molecule one={one} other={other}/> }
  </div>
  <p>
    "A molecule leans one step toward each of its hydrogens. A patch's badge is the sum of its "
    "molecules' leans, and a direction that it leaves out sums to zero. Every sheet has just one "
    "answer, and you never have to guess. A hint calls a patch by the letter inside its outline, "
    "and a badge that overlaps two patches is tagged with its own patch's letter."
  </p>
  <h3>"When you're stuck"</h3>
  <p>
    <b>"Count across a boundary. "</b>
    "Draw a line round any oxygens. Exactly half of the bonds that cross it have their hydrogen "
    "inside. Pond is the first level that needs this."
  </p>
  <p>
    <b>"Suppose, and see what breaks. "</b>
    "Suppose that a hydrogen sits at one end, and see what that forces. If a rule breaks, it sits "
    "at the other. Nearly every Floe needs short chains, and nearly every Glacier longer ones."
  </p>
}

view Pencil() {
  <h3>"Supposing in pencil"</h3>
  <p>
    <b>"Suppose"</b>
    " starts a trial, in which you place hydrogens in pencil, and those that you'd placed before, "
    "the ink, don't move. The first has a question mark, and the rest are numbered. One is forced "
    "if its other end would turn an oxygen or a patch red. Any other is a guess, and is drawn as a "
    "square. Lifting or moving one lifts all later ones, and Undo takes back only pencil."
  </p>
  <p>
    "If something turns red before any guess, "
    <b>"So it's the other end"</b>
    " drops the pencil, and inks the question mark's hydrogen at the other end of its bond. That's "
    "right so long as your ink is. "
    <b>"Keep"</b>
    " inks all of the pencil if nothing is red, and "
    <b>"Rub out"</b>
    " drops it. Pencil is never saved."
  </p>
  <p>
    "If a guess leads to red, "
    <b>"So the guess is wrong"</b>
    " lifts it and all later pencil, and pencils it at the other end of its bond. There it's "
    "settled, and no longer counts as a guess, until you lift or move it. Of several guesses, it "
    "turns the last that you made while nothing was red. That guess may have had no part in the "
    "red, so a settled hydrogen can be wrong if something before it is."
  </p>
}

view Controls() {
  <h3>"Controls"</h3>
  <p>
    "Click an end of a bond to put its hydrogen there, and again to lift it. Drag along bonds to "
    "sweep their hydrogens with you. Click an oxygen that has no choice left to finish it."
  </p>
  <p>
    "With the focus on the sheet, the arrow keys choose an oxygen, Shift and an arrow moves the "
    "hydrogen on that side, and Enter finishes the oxygen."
  </p>
  <shortcuts.Sheet commands={commands}/>
}

view Science() {
  <h3>"Is ice really like this?"</h3>
  <p>
    "Real ice isn't flat, and none of its molecules are straight, but it keeps the same two rules. "
    "They leave it so many arrangements that it stays disordered even near absolute zero. In 1935 "
    "Linus Pauling estimated that each molecule multiplies their number by 1.5, and in 1967 Elliott "
    "Lieb found the exact figure for square ice, about 1.54. To get from one arrangement to "
    "another, slide every hydrogen round a loop. The clues here leave no loop free to turn."
  </p>
}
