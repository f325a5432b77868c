// Shows every vote that breaking a pair would affect, before it's broken.
import fields
import extra/data_table
import widgets/dialog
import ../desk
import ../rules/book { Absence, Book, Pair }
import ../rules/clock
import ../rules/count { Tally }
import ../rules/effects { Effect }
import ../rules/house { Side, Vote }
import ./dialogs

data Line { id: Text, vote: Text, before: Text, after: Text, members: Text, is_changed: Bool }
Line is fields.Fields

pub view BreakDialog(pair: Pair) {
  live affected = effects.of_breaking(desk.book, pair)
  live changed = @affected.count(effect => effect.changes_result())
  live broken = effects.after_breaking(desk.book, pair)
  live ended = effects.ended_leave(desk.book, @broken)
  live lines = @affected.map(effect => line_for(effect, fates(@broken, pair, @ended, effect.vote)))
  live columns = [
    data_table.column("vote", "Vote", sortable: false, cell_class: "wrap"),
    data_table.column("before", "Now", sortable: false),
    data_table.column("after", "If broken", sortable: false),
    data_table.column("members", "What happens", sortable: false, cell_class: "wrap"),
  ]
  live table = data_table.table(@lines, line => line.id, @columns, is_paged: false)

  fn break_pair() {
    desk.break_pair(pair)
    dialogs.close()
  }

  <dialog.Dialog class="wide question" aria-label="Break a pair" on.close={dialogs.close()}>
    <h2>"Break the pair of {desk.names_of(pair)}?"</h2>
    <p class="impact" class.changed={@changed > 0}>
      "This affects {@affected.size.with_noun("vote", "votes")}, and changes "
      if @changed == 0 { "no result." } else { "{@changed.with_noun("result", "results")}." }
    </p>
    if not @ended.is_empty() {
      <p class="ended changed">
        "Leave would end for {@ended.map(it => desk.name_of(it.member)).join(", ")}."
      </p>
    }
    <data_table.Table table={@table} label="Votes affected">
      view cell(line, field) {
        <span class="effect" class.changed={line.is_changed and field == "after"}>
          {@table.cell_text(line, field)}
        </span>
      }
    </data_table.Table>
    <footer>
      <button autofocus on.click={dialogs.close()}>"Keep the pair"</button>
      <button class="danger" on.click={break_pair()}>"Break the pair"</button>
    </footer>
  </dialog.Dialog>
}

fn line_for(effect: Effect, members: Str) -> Line {
  Line {
    id: "{Int(effect.vote.id)}",
    vote: "{clock.show(effect.vote.time)} {effect.vote.title}",
    before: score(effect.before),
    after: score(effect.after),
    members,
    is_changed: effect.changes_result(),
  }
}

fn score(tally: Tally) -> Text { "{tally.describe()} ({tally.ayes}–{tally.noes})" }

fn fates(broken: Book, pair: Pair, ended: [Absence], vote: Vote) -> Text {
  members = Side.all.filter_map(side => copy broken.sitting.member(pair.on(side)))
  of_partners = members.map(member => {
    is_away = count.attendance(broken, member, vote).is_away()
    "{desk.short_name_of(member.id)} {if is_away { "stays away" } else { "is recalled" }}."
  })

  of_others = ended
    .filter(it => it.votes.has(vote.id))
    .map(it => "{desk.short_name_of(it.member)}'s leave ends.")
  (of_partners + of_others).join(" ")
}
