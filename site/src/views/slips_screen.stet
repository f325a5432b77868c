// A permission slip for each member who may miss something, to print and cut out.
import ../desk
import ../rules/clock
import ../rules/count
import ../rules/house { Request, Vote }
import ../rules/papers { Leave }
import ./printing { PrintHead }

pub view SlipsScreen() {
  live granted = papers.slips(desk.book)

  <PrintHead
    title={@granted.size.with_noun("permission slip", "permission slips")}
    button="Print slips"
    is_empty={@granted.is_empty()}
  />
  if @granted.is_empty() {
    <p class="empty">"Nobody has leave yet. Confirm a pair, and its slips appear here."</p>
  }
  <div class="slips">
    for leave in @granted key leave.member.id { <Slip leave={leave}/> }
  </div>
}

view Slip(leave: Leave) {
  member = leave.member
  asked = desk.timetable.filter(vote => member.asks_to_miss(vote))

  <article class="slip {member.side.name}" data-member={member.name}>
    <header>
      <span>"Permission to be absent"</span>
      if leave.verdict() == :may_leave {
        <b class="stamp">"Granted"</b>
      } else {
        <b class="stamp partial">"In part"</b>
      }
    </header>
    <h3>{member.name}</h3>
    <p class="about">{desk.book.sitting.party(member.side).name}</p>
    for request in member.requests { <p class="request">{describe(request)}</p> }
    if asked.is_empty() { <p class="no-votes">"No vote falls in that time."</p> }
    <ul>
      for vote in asked {
        <li class.withheld={not leave.permitted.has(vote)}>
          <time>{clock.show(vote.time)}</time>
          " "
          <span>"{vote.title} "<small>{terms(leave, vote)}</small></span>
        </li>
      }
    </ul>
    <footer><span>{desk.book.sitting.title}</span><span class="signature">"Whip"</span></footer>
  </article>
}

fn describe(request: Request) -> Text {
  asked = "Asked to be away {request.span.describe()}"
  if request.reason.is_empty() { asked } else { "{asked}: {request.reason}" }
}

fn terms(leave: Leave, vote: Vote) -> Text {
  match count.attendance(desk.book, leave.member, vote) {
    :paired(partner) => "Paired with {desk.name_of(partner)}"
    :excused => "Excused, since you would abstain"
    :on_leave => "Leave without a pair"
    :unpaired => "Away without a pair"
    :recalled | :present => "You must attend"
  }
}
