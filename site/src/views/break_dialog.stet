// Shows every vote that breaking a pair would affect, before it's broken.
import widgets/dialog
import ../desk
import ../rules/effects
import ../rules/notice
import ../rules/pairings { Pair }
import ./affected_votes { AffectedVotes }
import ./dialogs

pub view BreakDialog(pair: Pair) {
  live affected = effects.of_breaking(desk.book, pair)
  live changed = @affected.count(effect => effect.changes_result())
  live broken = effects.after_breaking(desk.book, pair)
  live ended = notice.ended_leave(desk.book, @broken)

  fn break_pair() {
    desk.break_pair(pair)
    dialogs.close()
  }

  <dialog.Dialog class="wide question" aria-label="Break a pair" on.close={dialogs.close()}>
    <h2>"Break the pair of {desk.names_of(pair)}?"</h2>
    <p class="impact" class.changed={@changed > 0}>
      "This affects {@affected.size.with_noun("vote", "votes")}, and changes "
      if @changed == 0 { "no result." } else { "{@changed.with_noun("result", "results")}." }
    </p>
    if not @ended.is_empty() {
      <p class="ended changed">
        "Leave would end for {@ended.map(it => desk.name_of(it.member)).join(", ")}."
      </p>
    }
    <AffectedVotes
      affected={@affected}
      after={@broken}
      unpaired={[pair.government, pair.opposition]}
      after_label="If broken"
    />
    <footer>
      <button autofocus on.click={dialogs.close()}>"Keep the pair"</button>
      <button class="danger" on.click={break_pair()}>"Break the pair"</button>
    </footer>
  </dialog.Dialog>
}
