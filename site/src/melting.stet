// Melt, which clears the sheet, and asks first if it's frozen.
import widgets/dialog
import ./opening
import ./session

pub action melt() {
  skip if running

  if not session.game.is_frozen() { return session.change_ink(it => it.start_over()) }
  (question, detail) = ("Melt {opening.name.title()}?", "Its pattern will leave the shelf.")
  if await dialog.confirm(question, detail: detail, accept: "Melt it", is_destructive: true) {
    session.melt_frozen()
  }
}
