// The votes that a break or a handover would affect, each with its count now and afterwards.
import fields
import extra/data_table
import ../desk
import ../rules/book { Book }
import ../rules/clock
import ../rules/count { Tally }
import ../rules/effects { Effect }
import ../rules/grants { Leave }
import ../rules/house { MemberId, Vote }
import ../rules/notice

data Line { id: Text, vote: Text, before: Text, after: Text, members: Text, is_changed: Bool }
Line is fields.Fields

// `after` is the book as it would be, and `unpaired` has those who would lose their pair.
pub view AffectedVotes(affected: [Effect], after: Book, unpaired: [MemberId], after_label: Str) {
  live ended = notice.ended_leave(desk.book, after)
  live lines = affected.map(effect => line_for(effect, fates(after, unpaired, @ended, effect.vote)))
  live columns = [
    data_table.column("vote", "Vote", sortable: false, cell_class: "wrap"),
    data_table.column("before", "Now", sortable: false),
    data_table.column("after", after_label, sortable: false),
    data_table.column("members", "What happens", sortable: false, cell_class: "wrap"),
  ]
  live table = data_table.table(@lines, line => line.id, @columns, is_paged: false)

  <data_table.Table table={@table} label="Votes affected">
    view cell(line, field) {
      <span class="effect" class.changed={line.is_changed and field == "after"}>
        {@table.cell_text(line, field)}
      </span>
    }
  </data_table.Table>
}

fn line_for(effect: Effect, members: Str) -> Line {
  Line {
    id: "{Int(effect.vote.id)}",
    vote: "{clock.show(effect.vote.time)} {effect.vote.title}",
    before: score(effect.before),
    after: score(effect.after),
    members,
    is_changed: effect.changes_result(),
  }
}

fn score(tally: Tally) -> Text { "{tally.describe()} ({tally.ayes}–{tally.noes})" }

fn fates(after: Book, unpaired: [MemberId], ended: [Leave], vote: Vote) -> Text {
  members = unpaired.filter_map(id => copy after.sitting.member(id))
  of_unpaired = members.map(member => {
    is_away = count.attendance(after, member, vote).is_away()
    "{desk.short_name_of(member.id)} {if is_away { "stays away" } else { "is recalled" }}."
  })

  of_others = ended
    .filter(it => it.votes.has(vote.id))
    .map(it => "{desk.short_name_of(it.member)}'s leave ends.")
  (of_unpaired + of_others).join(" ")
}
