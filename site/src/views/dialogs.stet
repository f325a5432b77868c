// Which dialog is open. There's only ever one.
import ../rules/house { Member, MemberId, Request, Side, Vote }
import ../rules/pairings { Pair }
import ./break_dialog { BreakDialog }
import ./day_dialog { DayDialog }
import ./handover_dialog { HandoverDialog }
import ./member_sheet { MemberSheet }
import ./request_dialog { RequestDialog }
import ./safety_dialog { SafetyDialog }
import ./vote_dialog { VoteDialog }

// A form that's given none adds something new.
pub type Subject =
  | day
  | new_day
  | safety_margin
  | breaking(Pair)
  | handing_over(Pair, Side)
  | member(MemberId)
  | vote(Vote?)
  | request(Member?, Request?)

var subject: Subject? = none

pub fn open(next: Subject) { @subject = next }

pub fn close() { @subject = none }

pub view Dialogs() {
  shown = @subject else return

  match shown {
    :day | :new_day => <DayDialog key={shown == :new_day} is_new={shown == :new_day}/>
    :safety_margin => <SafetyDialog/>
    :breaking(pair) => <BreakDialog pair={pair}/>
    :handing_over(pair, side) => <HandoverDialog pair={pair} side={side}/>
    :member(id) => <MemberSheet id={id}/>
    :vote(vote) => <VoteDialog key={vote?.id} existing={vote}/>
    :request(member, request) => <RequestDialog
      key={(member?.id, request?.id)}
      member={member}
      existing={request}
    />
  }
}
