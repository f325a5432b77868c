// All about one member: their requests, their pairs, who else they could pair with, and any leave.
import icons { Icon }
import widgets/dialog
import ../desk
import ../rules/count
import ../rules/grants { Grant }
import ../rules/house { Member, MemberId, Request, Vote }
import ../rules/naming
import ../rules/pairings { Agreement }
import ./consequences { Consequences }
import ./dialogs
import ./notices { Notices }
import ./problems { ProblemNote, attempt, required }

pub view MemberSheet(id: MemberId) {
  var last_notice_before = desk.last_notice_id

  live member = copy desk.book.sitting.member(id)

  // The sheet covers the page's notices, so it repeats those of the edits that are made in it.
  live notices = desk.notices.filter(notice => notice.id > @last_notice_before)

  <dialog.Sheet side={:right} class="member-sheet" aria-label="Member" on.close={dialogs.close()}>
    <header>
      if @member is some(member) {
        <hgroup class={member.side.name}>
          <h2>{member.name}</h2>
          <p>{desk.book.sitting.party(member.side).name}</p>
        </hgroup>
      } else {
        <p>"This member has been removed."</p>
      }
      <button class="ghost icon" aria-label="Close" on.click={dialogs.close()}>
        <Icon name={icons.x}/>
      </button>
    </header>
    <Notices id="sheet-notices" notices={@notices}/>
    if @member is some(member) {
      <Requests member={member}/>
      <Partners member={member}/>
      <Leave member={member}/>
      <Details key={member.id} member={member}/>
    }
  </dialog.Sheet>
}

view Requests(member: Member) {
  fn withdraw(request: Request) {
    var sitting = desk.book.sitting
    sitting.withdraw_request(member.id, request.id)
    desk.revise(sitting)
  }

  <section class="requests" tabindex="-1">
    <h3>"Requests"</h3>
    <ul class="list">
      for request in member.requests {
        span = request.span.describe()
        <li>
          <div>
            <b>"Away {span}"</b>
            <small>{request.reason}</small>
            if request.is_firm { <small>"Goes even without a pair"</small> }
          </div>
          <button
            class="ghost small"
            aria-label="Edit {span}"
            on.click={dialogs.open(:request(member, request))}
          >
            "Edit"
          </button>
          <button class="ghost small" aria-label="Withdraw {span}" on.click={withdraw(request)}>
            "Withdraw"
          </button>
        </li>
      }
    </ul>
    <button class="small" on.click={dialogs.open(:request(member, none))}>
      <Icon name={icons.plus}/>
      "Add a request"
    </button>
  </section>
}

view Partners(member: Member) {
  live confirmed = desk.confirmed.filter(agreement => agreement.pair.has(member.id))
  live possible = desk.book.possible_agreements(member)

  fn partner(agreement: Agreement) -> Text { desk.name_of(agreement.pair.other_than(member.id)) }

  <section class="partners" tabindex="-1">
    <h3>"Pairs"</h3>
    if @confirmed.is_empty() and @possible.is_empty() {
      <p class="muted">"Nobody across the floor is free to pair with them."</p>
    }
    <ul class="list">
      for agreement in @confirmed {
        <li class="paired">
          <div>
            <b>"Paired with {partner(agreement)}"</b><small>{desk.times_of(agreement.votes)}</small>
          </div>
          <span class="buttons">
            <button
              class="ghost small"
              aria-label="Hand over the pair with {partner(agreement)}"
              on.click={dialogs.open(:handing_over(agreement.pair, member.side))}
            >
              "Hand over…"
            </button>
            <button
              class="ghost small"
              aria-label="Break with {partner(agreement)}"
              on.click={dialogs.open(:breaking(agreement.pair))}
            >
              "Break…"
            </button>
          </span>
        </li>
      }
      for agreement in @possible {
        <li>
          <div>
            <b>"Could pair with {partner(agreement)}"</b>
            <small>{desk.times_of(agreement.votes)}</small>
            <Consequences agreement={agreement}/>
          </div>
          <button
            class="small"
            aria-label="Pair with {partner(agreement)}"
            on.click={desk.confirm([agreement])}
          >
            "Pair"
          </button>
        </li>
      }
    </ul>
  </section>
}

view Leave(member: Member) {
  live asked = desk.timetable.filter(vote => member.asks_to_miss(vote))

  <section class="leave" tabindex="-1">
    <h3>"Leave without a pair"</h3>
    if @asked.is_empty() { <p class="muted">"They haven't asked to miss any vote."</p> }
    <ul class="list">
      for vote in @asked {
        grant = Grant { member: member.id, vote: vote.id }
        <li>
          <div>
            <b>{naming.in_full(vote)}</b>
            <small>{describe_leave(member, vote)}</small>
          </div>
          if desk.book.is_on_leave(member.id, vote.id) {
            <button
              class="ghost small"
              aria-label="Withdraw leave for {desk.time_of(vote)}"
              on.click={desk.withdraw(grant)}
            >
              "Withdraw"
            </button>
          } else if desk.book.obstacle(grant) is none {
            <button
              class="small"
              aria-label="Grant leave for {desk.time_of(vote)}"
              on.click={desk.grant([grant])}
            >
              "Grant"
            </button>
          }
        </li>
      }
    </ul>
  </section>
}

fn describe_leave(member: Member, vote: Vote) -> Text {
  match desk.book.obstacle(Grant { member: member.id, vote: vote.id }) {
    none => "Recalled, but can have leave."
    some(:barred) => "No leave: this vote is barred."
    some(:no_safety_margin) => "No leave: this vote has no safety margin."
    some(:short(by)) => "No leave: this vote would be {by} short of its safety margin."
    some(:not_recalled) => match count.attendance(desk.book, member, vote) {
      :on_leave => "On leave."
      :paired(_) => "Needs no leave: they're paired."
      :excused => "Needs no leave: they would abstain."
      :unpaired => "No leave: they go regardless."
      :present | :recalled => "Needs no leave."
    }
  }
}

view Details(member: Member) {
  var name = copy member.name
  var problem: Text? = none

  fn rename() {
    var sitting = desk.book.sitting
    sitting.rename_member(member.id, required(@name, "Give the member a name."))
    desk.revise(sitting)
  }

  fn remove() {
    var sitting = desk.book.sitting
    sitting.remove_member(member.id)
    dialogs.close()
    desk.revise(sitting)
  }

  <section>
    <h3>"Details"</h3>
    <form class="rename" on.submit={@problem = attempt(() => rename())}>
      <input aria-label="Name" value={edit @name}/>
      <button disabled={@name == member.name}>"Rename"</button>
    </form>
    <ProblemNote problem={@problem}/>
    <button class="small remove" on.click={remove()}>"Remove member"</button>
    <small class="muted">"Their seat stays with the party, and follows its line."</small>
  </section>
}
