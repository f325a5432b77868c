// A permission slip for each member who may miss something, to print and cut out.
import ../desk
import ../rules/clock
import ../rules/count
import ../rules/house { Request, Vote }
import ../rules/papers { Answer }
import ./printing { PrintHead }

pub view SlipsScreen() {
  live slips = papers.slips(desk.book)

  <PrintHead
    title={@slips.size.with_noun("permission slip", "permission slips")}
    button="Print slips"
    is_empty={@slips.is_empty()}
  />
  if @slips.is_empty() {
    <p class="empty">"Nobody has leave yet. Confirm a pair, and its slips appear here."</p>
  }
  <div class="slips">
    for answer in @slips key answer.member.id { <Slip answer={answer}/> }
  </div>
}

view Slip(answer: Answer) {
  member = answer.member
  asked = desk.timetable.filter(vote => member.asks_to_miss(vote))

  <article class="slip {member.side.name}" data-member={member.name}>
    <header>
      <span>"Permission to be absent"</span>
      if answer.verdict() == :may_leave {
        <b class="stamp">"Granted"</b>
      } else {
        <b class="stamp partial">"In part"</b>
      }
    </header>
    <h3>{member.name}</h3>
    <p class="about">{desk.book.sitting.party(member.side).name}</p>
    for request in member.requests { <p class="request">{describe(request)}</p> }
    if asked.is_empty() { <p class="no-votes">"No vote falls in that time."</p> }
    <ul>
      for vote in asked {
        <li class.withheld={not answer.permitted.has(vote)}>
          <time>{clock.show(vote.time)}</time>
          " "
          <span>"{vote.title} "<small>{terms(answer, vote)}</small></span>
        </li>
      }
    </ul>
    <footer><span>{desk.book.sitting.title}</span><span class="signature">"Whip"</span></footer>
  </article>
}

fn describe(request: Request) -> Text {
  asked = "Asked to be away {request.span.describe()}"
  if request.reason.is_empty() { asked } else { "{asked}: {request.reason}" }
}

fn terms(answer: Answer, vote: Vote) -> Text {
  match count.attendance(desk.book, answer.member, vote) {
    :paired(partner) => "Paired with {desk.name_of(partner)}"
    :excused => "Excused, since you would abstain"
    :on_leave => "Leave without a pair"
    :unpaired => "Away without a pair"
    :recalled | :present => "You must attend"
  }
}
