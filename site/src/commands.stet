// The keys that work anywhere on the page. The sheet's own keys are in cursor.stet.
import browser
import widgets/shortcuts { Command, Listener }
import ./hinting
import ./session
import ./supposing

pub type Action = hint | suppose | keep | conclude | turn_guess | cancel | undo | redo | help

pub const commands: List<Command<Action>> = [
  Command { id: :hint, label: "Show a hint, and then carry it out", keys: "h" },
  Command { id: :suppose, label: "Suppose, in pencil", keys: "s" },
  Command { id: :keep, label: "Keep the pencil", keys: "k" },
  Command { id: :conclude, label: "So it's the other end", keys: "o" },
  Command { id: :turn_guess, label: "So the guess is wrong", keys: "g" },
  Command { id: :cancel, label: "Hide the hint, or rub out the pencil", keys: "escape" },
  Command { id: :undo, label: "Undo", keys: "mod+z" },
  Command { id: :redo, label: "Redo", keys: "mod+shift+z" },
  Command { id: :help, label: "How to play", keys: "?" },
]

pub var shows_help = false
var listener = Listener()

pub fn show_help(is_shown: Bool) { @shows_help = is_shown }

pub fn press(event: KeyEvent) {
  chosen = @listener.press(event, commands) else return
  if event.repeat and chosen is not (:undo | :redo) { return }
  match chosen {
    :hint => hinting.take_hint()
    :suppose => supposing.suppose()
    :keep => supposing.keep()
    :conclude => supposing.conclude()
    :turn_guess => supposing.turn_guess()
    :cancel if session.is_supposing => supposing.rub_out(is_typing: event.in_text_field)
    :cancel => hinting.dismiss()
    :undo => session.go_back()
    :redo => session.go_forward()
    :help => show_help(true)
  }
}

// A dialog's keys never reach `press`, and the browser would close it at any repeat of Escape.
task keep_dialogs_from_held_escape {
  window.on_keydown(
    key => if key.repeat and key.key == "Escape" { key.prevent_default() },
    capture: true,
  )
  await until false
}
