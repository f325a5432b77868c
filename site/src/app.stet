// A whip's pairing book, for one day of votes.
import browser
import widgets/dialog
import widgets/shortcuts
import widgets/tabs
import widgets/toasts
import widgets/tooltips
import ./desk
import ./views/bar { Bar, Screen }
import ./views/dialogs { Dialogs }
import ./views/notices { Notices }
import ./views/pairing_screen { PairingScreen }
import ./views/positions_screen { PositionsScreen }
import ./views/recall_screen { RecallScreen }
import ./views/slips_screen { SlipsScreen }
import ./views/unread_day { UnreadDay }

// Nothing brings back a day that couldn't be read, so it's discarded only on the whip's word.
claim before desk.discard_unread(_) { dialog.confirm returned true }

type Command = undo | redo

const commands: List<shortcuts.Command<Command>> = [
  shortcuts.Command { id: :undo, label: "Undo", keys: "mod+z" },
  shortcuts.Command { id: :redo, label: "Redo", keys: "mod+shift+z" },
]

// The browser leaves a control where it is if a sliver shows at the side, or if it's pushed out of
// view once it has the focus. Each one's scroll-margin keeps it clear of what stays in place.
fn show_focus() {
  if document.query_selector("main :is(button, input, select):focus-visible") is some(control) {
    control.scroll_into_view(block: :nearest, inline: :nearest)
  }
}

view Page() {
  var screen = Screen.pairing
  var listener = shortcuts.Listener()

  // Coming back from another window mustn't scroll the page, since that may be by a click.
  var has_left_window = false

  task make_room {
    restart on desk.notices

    await next_draw()
    show_focus()
  }

  fn press(key: KeyEvent) {
    match @listener.press(key, commands) {
      some(:undo) => desk.undo_change()
      some(:redo) => desk.redo_change()
      none => {}
    }
  }

  <div class="app" on.keydown={press(event)}>
    <Bar screen={edit @screen}/>
    <Notices id="page-notices" notices={desk.notices}/>
    <main
      on.focusout={@has_left_window = not document.has_focus()}
      on.focusin={if not @has_left_window { show_focus() }}
    >
      <UnreadDay/>
      <tabs.Panel id="screens" class="screen">
        match @screen {
          :pairing => <PairingScreen/>
          :positions => <PositionsScreen/>
          :slips => <SlipsScreen/>
          :recall => <RecallScreen/>
        }
      </tabs.Panel>
    </main>
    <Dialogs/>
    <dialog.ConfirmDialog/>
    <toasts.ToastList/>
    <tooltips.Tooltips/>
  </div>
}
