// Shows every vote that breaking a pair would affect, before it's broken.
import widgets/dialog
import ../desk
import ../rules/effects
import ../rules/pairings { Pair }
import ./consequences { AffectedVotes, EndedLeave, Impact }
import ./dialogs

pub view BreakDialog(pair: Pair) {
  live preview = effects.preview_break(desk.book, pair)

  fn break_pair() {
    desk.break_pair(pair)
    dialogs.close()
  }

  <dialog.Dialog class="wide question" aria-label="Break a pair" on.close={dialogs.close()}>
    <h2>"Break the pair of {desk.names_of(pair)}?"</h2>
    <Impact preview={@preview}/>
    <EndedLeave preview={@preview}/>
    <AffectedVotes
      preview={@preview}
      unpaired={[pair.government, pair.opposition]}
      after_label="If broken"
    />
    <footer>
      <button autofocus on.click={dialogs.close()}>"Keep the pair"</button>
      <button class="danger" on.click={break_pair()}>"Break the pair"</button>
    </footer>
  </dialog.Dialog>
}
