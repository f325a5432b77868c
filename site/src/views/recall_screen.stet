// The members whom the whip has to fetch, vote by vote.
import fields
import extra/data_table
import ../desk
import ../rules/count
import ../rules/house { Member, Vote }
import ../rules/naming
import ../rules/papers
import ./outlook { Outlook }
import ./printing { PrintHead }

data Line {
  id: Text,
  vote: Text,
  member: Text,
  party: Text,
  position: Text,
  why: Text,
  margin: Text,
}

Line is fields.Fields

pub view RecallScreen() {
  live lines = papers.recalls(desk.book)
    .flat_map(recall => recall.members.map(member => line_for(recall.vote, member)))
  live columns = [
    data_table.column("vote", "Vote", sortable: false, cell_class: "wrap"),
    data_table.column("member", "Member", sortable: false, cell_class: "wrap"),
    data_table.column("party", "Party", sortable: false, cell_class: "wrap"),
    data_table.column("position", "Votes", sortable: false, width: 64),
    data_table.column("why", "Why", sortable: false, cell_class: "wrap"),
    data_table.column("margin", "If all come", sortable: false, cell_class: "wrap"),
  ]
  live table = data_table.table(@lines, line => line.id, @columns, is_paged: false)

  <PrintHead
    title={@lines.size.with_noun("recall", "recalls")}
    button="Print recall list"
    is_empty={desk.timetable.is_empty()}
  />
  <article class="recall sheet">
    <hgroup><h3>"Recall list"</h3><p>{desk.book.sitting.title}</p></hgroup>
    if desk.timetable.any(vote => count.is_upset(desk.book, vote)) {
      <div class="printed-warning"><Outlook/></div>
    }
    <data_table.Table table={@table} label="Recalls" empty="Nobody needs to be recalled.">
      view cell(line, field) {
        if field == "member" { <span class="tick-box"></span> }
        <span class="entry">{@table.cell_text(line, field)}</span>
      }
    </data_table.Table>
    <BeyondRecall/>
  </article>
}

fn line_for(vote: Vote, member: Member) -> Line {
  Line {
    id: "{Int(vote.id)} {Int(member.id)}",
    vote: naming.in_full(vote),
    member: member.name,
    party: desk.book.sitting.party(member.side).name,
    position: member.position(vote).label,
    why: why_recalled(vote, member),
    margin: count.tally(desk.book, vote).describe(),
  }
}

fn why_recalled(vote: Vote, member: Member) -> Str {
  if vote.is_barred { return "Pairing is barred" }
  if desk.proposal_for(member.id, vote.id) is none { "No pair" } else { "Pair not confirmed" }
}

view BeyondRecall() {
  live absent = papers.all_answers(desk.book).filter(answer => not answer.unpaired.is_empty())

  if @absent.is_empty() { return }
  <h4>"Away without a pair, and can't be recalled"</h4>
  <ul class="beyond-recall">
    for answer in @absent key answer.member.id {
      <li><b>{answer.member.name}</b>": {desk.times_of(answer.unpaired.map(vote => vote.id))}"</li>
    }
  </ul>
}
