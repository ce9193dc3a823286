// The card that lists a trial's pencil, and ends the trial.
import browser
import ./places { seat_place }
import ./supposing
import ./trial { Trial }
import ./trial_wording { pencil_lines, red_lines, verdict }

// The red and the list may each be long enough to scroll, so the keyboard has to reach them.
pub view TrialCard(trial: Trial) {
  live red = red_lines(trial.shown())

  <h2>"Supposing, in pencil"</h2>
  <div class="toolbar">
    <button on.click={supposing.rub_out()}>"Rub out"</button>
    <button disabled={trial.kept() is none} on.click={supposing.keep()}>"Keep"</button>
  </div>
  if trial.concluded() is not none {
    <button class="primary" on.click={supposing.conclude()}>"So it's the other end"</button>
  }
  if trial.refuted_guess() is not none {
    <button class="primary" on.click={supposing.turn_guess()}>"So the guess is wrong"</button>
  }
  if not @red.is_empty() {
    <div id="red" role="group" aria-label="What's red" tabindex="0">
      for line in @red { <p>{line}</p> }
    </div>
  }
  <p id="verdict">{verdict(trial)}</p>
  if not trial.pencil.is_empty() { <PencilList trial={trial}/> }
}

// `follow` keeps the list at its end until it's scrolled back. It doesn't notice if the list comes
// to its end again by losing lines or gaining room, but it starts afresh when its value changes.
view PencilList(trial: Trial) {
  var resizes_at_end = 0

  fn watch_size(box: HTMLElement) {
    observer = ResizeObserver(_ => {
      if F64(box.scroll_height - box.client_height) - box.scroll_top <= 1.0 { @resizes_at_end += 1 }
    })

    observer.observe(box)
    observer.observe(box.first_element_child else panic("the box holds the list"))
  }

  <div
    id="pencil"
    role="group"
    aria-label="The pencil"
    tabindex="0"
    follow={@resizes_at_end}
    on.mount={watch_size(element)}
  >
    <ol start="0">
      for index, line in pencil_lines(trial) key index {
        name = if index == 0 { "The question mark" } else { "Hydrogen {index}" }
        place = seat_place(trial.pencil[index].seat, trial.ink.marks.lattice)
        <li><span class="sr-only">"{name} is at {place}. "</span>{line}</li>
      }
    </ol>
  </div>
}
