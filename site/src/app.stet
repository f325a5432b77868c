// A whip's pairing book, for one day of votes.
import widgets/dialog
import widgets/shortcuts
import widgets/tabs
import widgets/toasts
import widgets/tooltips
import ./desk
import ./views/bar { Bar, Screen }
import ./views/dialogs { Dialogs }
import ./views/notices { Notices }
import ./views/pairing_screen { PairingScreen }
import ./views/positions_screen { PositionsScreen }
import ./views/recall_screen { RecallScreen }
import ./views/slips_screen { SlipsScreen }
import ./views/unread_day { UnreadDay }

type Command = undo | redo

const commands: List<shortcuts.Command<Command>> = [
  shortcuts.Command { id: :undo, label: "Undo", keys: "mod+z" },
  shortcuts.Command { id: :redo, label: "Redo", keys: "mod+shift+z" },
]

view Page() {
  var screen = Screen.pairing
  var listener = shortcuts.Listener()

  fn press(key: KeyEvent) {
    match @listener.press(key, commands) {
      some(:undo) => desk.undo_change()
      some(:redo) => desk.redo_change()
      none => {}
    }
  }

  <div class="app" on.keydown={press(event)}>
    <Bar screen={edit @screen}/>
    <Notices id="page-notices" notices={desk.notices}/>
    <main>
      <UnreadDay/>
      <tabs.Panel id="screens" class="screen">
        match @screen {
          :pairing => <PairingScreen/>
          :positions => <PositionsScreen/>
          :slips => <SlipsScreen/>
          :recall => <RecallScreen/>
        }
      </tabs.Panel>
    </main>
    <Dialogs/>
    <dialog.ConfirmDialog/>
    <toasts.ToastList/>
    <tooltips.Tooltips/>
  </div>
}
