// A whip's pairing book, for one day of votes.
import widgets/shortcuts
import widgets/toasts
import widgets/tooltips
import ./desk
import ./views/bar { Bar }
import ./views/dialogs { Dialogs }
import ./views/pairing_screen { PairingScreen }

type Command = undo | redo

const commands: List<shortcuts.Command<Command>> = [
  shortcuts.Command { id: :undo, label: "Undo", keys: "mod+z" },
  shortcuts.Command { id: :redo, label: "Redo", keys: "mod+shift+z" },
]

view Page() {
  var listener = shortcuts.Listener()

  fn press(key: KeyEvent) {
    match @listener.press(key, commands) {
      some(:undo) => desk.undo_change()
      some(:redo) => desk.redo_change()
      none => {}
    }
  }

  <div class="app" on.keydown={press(event)}>
    <Bar/>
    <main>
      if desk.is_unreadable {
        <p class="alert warning" role="alert">
          "The saved day couldn't be read, so this is the example."
        </p>
      }
      <PairingScreen/>
    </main>
    <Dialogs/>
    <toasts.ToastList/>
    <tooltips.Tooltips/>
  </div>
}
