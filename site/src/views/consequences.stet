// What confirming, breaking or handing over a pair would do, as it's shown before it's done.
import fields
import icons { Icon }
import extra/data_table
import ../desk
import ../rules/count { Tally }
import ../rules/effects { Effect, Preview }
import ../rules/grants { Leave }
import ../rules/house { MemberId, Vote }
import ../rules/naming
import ../rules/pairings { Agreement }

// Which results would change if this were confirmed.
pub view Consequences(agreement: Agreement) {
  <ChangedResults affected={effects.of_confirming(desk.book, agreement)}/>
}

pub view ChangedResults(affected: [Effect]) {
  for effect in affected key effect.vote.id {
    time = desk.time_of(effect.vote)
    if effect.restores_result() {
      <p class="consequence good"><Icon name={icons.shield_check}/>"Restores the {time} result"</p>
    } else if effect.upsets_result() {
      <p class="consequence bad">
        <Icon name={icons.triangle_alert}/>
        "Leaves the {time} vote {effect.after.describe().lower_ascii()}"
      </p>
    }
  }
}

pub view Impact(preview: Preview) {
  live changed = preview.affected.count(effect => effect.changes_result())

  <p class="impact" class.changed={@changed > 0}>
    "This affects {preview.affected.size.with_noun("vote", "votes")}, and changes "
    if @changed == 0 { "no result." } else { "{@changed.with_noun("result", "results")}." }
  </p>
}

pub view EndedLeave(preview: Preview) {
  if preview.ended_leave.is_empty() { return }
  <p class="ended changed">
    "Leave would end for {preview.ended_leave.map(it => desk.name_of(it.member)).join(", ")}."
  </p>
}

data Line { id: Text, vote: Text, before: Text, after: Text, members: Text, is_changed: Bool }
Line is fields.Fields

// Each vote's count now and afterwards. `unpaired` has those who would lose their pair.
pub view AffectedVotes(preview: Preview, unpaired: [MemberId], after_label: Str) {
  live lines =
    preview.affected.map(effect => line_for(effect, fates(preview, unpaired, effect.vote)))
  live columns = [
    data_table.column("vote", "Vote", sortable: false, cell_class: "wrap"),
    data_table.column("before", "Now", sortable: false),
    data_table.column("after", after_label, sortable: false),
    data_table.column("members", "What happens", sortable: false, cell_class: "wrap"),
  ]
  live table = data_table.table(@lines, line => line.id, @columns, is_paged: false)

  <data_table.Table table={@table} label="Votes affected">
    view cell(line, field) {
      <span class="effect" class.changed={line.is_changed and field == "after"}>
        {@table.cell_text(line, field)}
      </span>
    }
  </data_table.Table>
}

fn line_for(effect: Effect, members: Str) -> Line {
  Line {
    id: "{Int(effect.vote.id)}",
    vote: naming.in_full(effect.vote),
    before: score(effect.before),
    after: score(effect.after),
    members,
    is_changed: effect.changes_result(),
  }
}

fn score(tally: Tally) -> Text { "{tally.describe()} ({tally.ayes}–{tally.noes})" }

fn fates(preview: Preview, unpaired: [MemberId], vote: Vote) -> Text {
  members = unpaired.filter_map(id => copy preview.after.sitting.member(id))
  of_unpaired = members.map(member => {
    is_away = count.attendance(preview.after, member, vote).is_away()
    "{desk.short_name_of(member.id)} {if is_away { "stays away" } else { "is recalled" }}."
  })

  of_others = preview.ended_leave
    .filter(it => it.votes.has(vote.id))
    .map(it => "{desk.short_name_of(it.member)}'s leave ends.")
  (of_unpaired + of_others).join(" ")
}
