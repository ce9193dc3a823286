// A Sheet of Square Ice: a puzzle about where the hydrogens sit.
import icons { Icon }
import widgets/dialog
import widgets/toasts
import ./board { Board }
import ./coach { Coach }
import ./commands
import ./help { Help }
import ./hinting
import ./lean_card { LeanCard }
import ./letters { patch_letter }
import ./melting
import ./opening
import ./pen
import ./picker { Picker }
import ./session
import ./shelf { Shelf }
import ./supposing
import ./tints { tints }
import ./viewing

// No picture is begun until its canvas has been given both a width and a height. Every picture has
// discs or polygons in it.
claim before pen.disc(_, _, _, _) { pen.square_pen called }
claim before pen.polygon(_, _, _) { pen.square_pen called }

// A frozen sheet is melted only once the player has been asked, and has said yes.
claim before session.melt_frozen() { dialog.confirm returned true }

view Page() {
  <main class="dark" on.keydown={commands.press(event)}>
    <header>
      <h1>"A Sheet of Square Ice"</h1>
      <button class="ghost icon" aria-label="How to play" on.click={commands.show_help(true)}>
        <Icon name={icons.circle_help}/>
      </button>
    </header>
    <div class="stage" class.supposing={session.is_supposing} aria-busy={opening.open.running}>
      <Board/>
    </div>
    <div class="panel">
      <Picker/>
      <Toolbar/>
      <Coach/>
      if not viewing.is_frosted { <StudiedPatch/> }
      <Shelf/>
    </div>
    if commands.shows_help { <Help on.close={commands.show_help(false)}/> }
    <dialog.ConfirmDialog/>
    <toasts.ToastList/>
  </main>
}

view StudiedPatch() {
  live clues = session.game.puzzle.clues
  live index = viewing.studied_patch

  <LeanCard
    patch={@clues.patches[@index]}
    letter={patch_letter(@clues, @index)}
    tint={tints(@clues)[@index]}
    marks={session.shown_marks}
  />
}

view Toolbar() {
  <div class="toolbar stacked">
    <button
      class="primary"
      disabled={session.game.is_frozen() or session.is_supposing}
      on.click={hinting.take_hint()}
    >
      <Icon name={icons.lightbulb}/>
      if hinting.advice is none { "Hint" } else { "Do it" }
    </button>
    <button disabled={not supposing.can_suppose} on.click={supposing.suppose()}>
      <Icon name={icons.pencil}/>"Suppose"
    </button>
    <button disabled={not session.can_undo} on.click={session.go_back()}>
      <Icon name={icons.undo_2}/>"Undo"
    </button>
    <button disabled={not session.can_redo} on.click={session.go_forward()}>
      <Icon name={icons.redo_2}/>"Redo"
    </button>
    <button
      disabled={session.game.is_untouched() or session.is_supposing}
      on.click={melting.melt()}
    >
      <Icon name={icons.droplets}/>"Melt"
    </button>
  </div>
}
