// The canvas that shows the sheet, and what hears each of its events.
import browser
import ./animation { animate }
import ./cursor
import ./cursor_wording { describe }
import ./opening
import ./pointer
import ./session

// Each sheet has a new canvas, where neither a press nor the keys' place carries over.
fn start(canvas: HTMLCanvasElement) {
  pointer.lose_track()
  cursor.clear()
  await animate(canvas)
}

pub view Board() {
  <canvas
    id="sheet"
    key={opening.name}
    role="application"
    aria-label="The sheet. The arrow keys choose an oxygen, and with Shift they move its hydrogens."
    tabindex="0"
    on.keydown={cursor.press_key(event)}
    on.focus={cursor.set_focus(true)}
    on.blur={
      cursor.set_focus(false)
      pointer.lose_track()
    }
    on.contextmenu={pointer.lose_track()}
    on.mount={await start(element)}
    on.pointerdown={pointer.press(event)}
    on.pointermove={pointer.move(event)}
    on.pointerup={pointer.release(event)}
    on.pointercancel={pointer.abandon_press()}
    on.pointerleave={pointer.stop_hovering()}
  ></canvas>
  <p id="cursor" class="sr-only" role="status">
    if cursor.shown is some(oxygen) and session.game.marks.lattice.has(oxygen) {
      {
        describe(
          oxygen,
          session.game.puzzle.clues,
          session.shown_marks,
          session.trial?.seats() else [],
        )
      }
    }
  </p>
}
