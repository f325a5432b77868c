// How each named member is expected to vote.
import fields
import extra/data_table
import ../desk
import ../rules/house { Member, MemberId, Position, Side, Vote }
import ../rules/naming
import ./dialogs
import ./problems { ProblemNote, attempt, required }

data Line { id: Int, name: Text, party: Text }
Line is fields.Fields

pub view PositionsScreen() {
  live lines = desk.book.sitting.members.map(member => Line {
    id: Int(member.id),
    name: member.name,
    party: desk.book.sitting.party(member.side).name,
  })

  live vote_names = desk.timetable.map(vote => naming.by_title(desk.book.sitting, vote))
  live columns = [
    data_table.column("name", "Member"),
    data_table.column("party", "Party", filter: true),
  ]
    + desk.timetable.map(
      vote => data_table.column(field_of(vote), naming.in_full(vote), width: 160, has_data: false)
    )
  live table = data_table.table(
    @lines,
    line => "{line.id}",
    @columns,
    default_sort: "party,name",
    is_paged: false,
  )

  <div class="positions">
    <header class="screen-head">
      <div>
        <h2>"Expected positions"</h2>
        <p class="muted unnamed">
          "Mark the rebels here. The other {describe_unnamed(:government)} and {describe_unnamed(:opposition)} members attend, and follow the line."
        </p>
      </div>
      <NewMember/>
    </header>
    <div class="sheet">
      <data_table.DataTable
        table={@table}
        label="Expected positions"
        empty="No member has been named yet."
        class="pin-first"
        cards={false}
      >
        view cell(line, field) {
          member = desk.book.sitting.member(MemberId(line.id)) else return
          if desk.timetable.find_where(vote => field_of(vote) == field) is some(at) {
            <PositionField member={member} vote={desk.timetable[at]} vote_name={@vote_names[at]}/>
          } else if field == "name" {
            <button class="link" on.click={dialogs.open(:member(member.id))}>{member.name}</button>
          } else {
            <span class="party {member.side.name}">{line.party}</span>
          }
        }
      </data_table.DataTable>
    </div>
  </div>
}

fn field_of(vote: Vote) -> Text { "vote{Int(vote.id)}" }

fn describe_unnamed(side: Side) -> Text {
  "{desk.book.sitting.unnamed(side)} {desk.book.sitting.party(side).name}"
}

view PositionField(member: Member, vote: Vote, vote_name: Str) {
  fn set(position: Position) {
    var sitting = desk.book.sitting
    sitting.set_position(member.id, vote, position)
    desk.revise(sitting)
  }

  <select
    aria-label="{member.name} on {vote_name}"
    class="position"
    class.rebel={member.rebels(vote)}
    value={member.position(vote)}
    on.change={set(value)}
  >
    for position in Position.all {
      <option value={position.name}>
        if position is :abstain or position == vote.line(member.side) {
          {position.label}
        } else {
          "Rebel {position.label}"
        }
      </option>
    }
  </select>
}

view NewMember() {
  var name = ""
  var side = Side.government
  var problem: Text? = none

  fn add() {
    var sitting = desk.book.sitting
    _ = sitting.add_member(required(@name, "Give the member a name."), @side)
    desk.revise(sitting)
    @name = ""
  }

  <form class="new-member" on.submit={@problem = attempt(() => add())}>
    <input aria-label="New member" placeholder="Name" value={edit @name}/>
    <select aria-label="New member's party" value={edit @side}>
      for choice in Side.all {
        <option value={choice.name}>{desk.book.sitting.party(choice).name}</option>
      }
    </select>
    <button>"Add member"</button>
  </form>
  <ProblemNote problem={@problem}/>
}
