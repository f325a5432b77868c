// Where one member will be for one vote.
import ../desk
import ../rules/count { Attendance }
import ../rules/house { Member, Vote }
import ../rules/pairings { Pair }

pub view Cell(member: Member, vote: Vote) {
  live attendance = count.attendance(desk.book, member, vote)
  live proposal = desk.proposal_for(member.id, vote.id)
  live pair = if @attendance is :paired(partner) {
    Pair.with_member(member, partner)
  } else {
    @proposal
  }

  if @attendance == :present {
    if member.rebels(vote) {
      <div class="cell present"><Stance member={member} vote={vote}/></div>
    }
  } else {
    <div
      class="cell asked {kind(@attendance)}"
      class.away={@attendance.is_away()}
      class.lit={@pair is not none and @pair == desk.spotlight}
      on.pointerenter={desk.shine_on(@pair)}
      on.pointerleave={desk.shine_on(none)}
    >
      <span class="state">{describe(@attendance)}</span>
      " "
      if @proposal is some(offer) {
        <small class="offer">"pair {desk.short_name_of(offer.other_than(member.id))}?"</small>
      } else {
        <Stance member={member} vote={vote}/>
      }
    </div>
  }
}

view Stance(member: Member, vote: Vote) {
  position = member.position(vote)

  if position == :abstain {
    <small>"Abstains"</small>
  } else if member.rebels(vote) {
    <small class="rebel">"Rebel {position.label}"</small>
  } else {
    <small>{position.label}</small>
  }
}

fn describe(attendance: Attendance) -> Text {
  match attendance {
    :present => "In the House"
    :paired(partner) => "with {desk.short_name_of(partner)}"
    :excused => "Excused"
    :on_leave => "On leave"
    :recalled => "Recalled"
    :unpaired => "Unpaired"
  }
}

table kind(attendance: Attendance) -> Literal {
  :present   => "present"
  :paired(_) => "paired"
  :excused   => "excused"
  :on_leave  => "on-leave"
  :recalled  => "recalled"
  :unpaired  => "unpaired"
}
