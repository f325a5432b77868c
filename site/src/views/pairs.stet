// The lists beside the board: the pairs that are proposed, confirmed and kept apart, and the leave
// that's proposed.
import ../desk
import ../rules/effects { Effect }
import ../rules/grants { Grant, Leave }
import ../rules/pairings { Agreement, Pair }
import ./consequences { Consequences }
import ./dialogs

pub view Pairs() {
  <aside class="pairs" aria-label="Pairs and leave" tabindex="-1">
    <section class="proposed">
      <header>
        <h2>"Proposed"</h2>
        if desk.proposed.size > 1 {
          <button class="primary small" on.click={desk.confirm(desk.proposed)}>
            "Confirm all {desk.proposed.size}"
          </button>
        }
      </header>
      if desk.proposed.is_empty() { <p class="none">"There's no pair to propose."</p> }
      <ul>
        for agreement in desk.proposed { <Proposal agreement={agreement}/> }
      </ul>
    </section>
    <ProposedLeave/>
    <section class="confirmed">
      <header><h2>"Confirmed"</h2></header>
      if desk.confirmed.is_empty() { <p class="none">"No pair has been confirmed."</p> }
      <ul>
        for agreement in desk.confirmed { <Confirmed agreement={agreement}/> }
      </ul>
    </section>
    if not desk.kept_apart.is_empty() { <KeptApart/> }
    if not desk.book.passed_over.is_empty() { <PassedOver/> }
  </aside>
}

view Proposal(agreement: Agreement) {
  names = desk.names_of(agreement.pair)

  <PairCard agreement={agreement}>
    <Consequences agreement={agreement}/>
    <div class="buttons">
      <button
        class="ghost small"
        aria-label="Decline {names}"
        on.click={desk.decline(agreement.pair)}
      >
        "Decline"
      </button>
      <button class="small" aria-label="Confirm {names}" on.click={desk.confirm([agreement])}>
        "Confirm"
      </button>
    </div>
  </PairCard>
}

view Confirmed(agreement: Agreement) {
  <PairCard agreement={agreement}>
    <div class="buttons">
      <button
        class="ghost small"
        aria-label="Break {desk.names_of(agreement.pair)}"
        on.click={dialogs.open(:breaking(agreement.pair))}
      >
        "Break…"
      </button>
    </div>
  </PairCard>
}

view PairCard(agreement: Agreement, children: view()) {
  pair = agreement.pair

  <li
    class="pair"
    class.lit={desk.spotlight == pair}
    on.pointerenter={desk.shine_on(pair)}
    on.pointerleave={desk.shine_on(none)}
    on.focusin={desk.shine_on(pair)}
    on.focusout={desk.shine_on(none)}
  >
    <div class="names">
      <b class="government">{desk.name_of(pair.government)}</b>
      " & "
      <b class="opposition">{desk.name_of(pair.opposition)}</b>
    </div>
    <div class="times">{desk.times_of(agreement.votes)}</div>
    children()
  </li>
}

view KeptApart() {
  <section class="kept-apart">
    <header><h2>"Kept apart"</h2></header>
    <p class="none">"These were broken or declined, and won't be proposed."</p>
    <ul>
      for pair in desk.kept_apart key pair {
        <li>
          <span>{desk.names_of(pair)}</span>
          <button
            class="ghost small"
            aria-label="Allow {desk.names_of(pair)}"
            on.click={desk.allow(pair)}
          >
            "Allow"
          </button>
        </li>
      }
    </ul>
  </section>
}

view ProposedLeave() {
  <section class="proposed-leave">
    <header>
      <h2>"Proposed leave"</h2>
      if desk.proposed_leave.size > 1 {
        <button class="primary small" on.click={desk.grant(desk.proposed_grants)}>
          "Grant all {desk.proposed_leave.size}"
        </button>
      }
    </header>
    <p class="none">
      if desk.proposed_leave.is_empty() { "There's none to propose. " }
      <button class="link" on.click={dialogs.open(:safety_margin)}>
        if desk.book.sitting.safety_margin is some(margin) {
          "The day's safety margin is {margin}"
        } else {
          "Set a safety margin"
        }
      </button>
    </p>
    <ul>
      for leave in desk.proposed_leave { <LeaveCard leave={leave}/> }
    </ul>
  </section>
}

view LeaveCard(leave: Leave) {
  member = desk.book.sitting.member(leave.member) else return
  grants = leave.votes.map(vote => Grant { member: member.id, vote })

  <li class="leave">
    <div class="names"><b class={member.side.name}>{member.name}</b></div>
    <div class="times">{desk.times_of(leave.votes)}</div>
    <div class="buttons">
      <button
        class="ghost small"
        aria-label="Decline leave for {member.name}"
        on.click={desk.decline_leave(member.id)}
      >
        "Decline"
      </button>
      <button class="small" aria-label="Grant leave to {member.name}" on.click={desk.grant(grants)}>
        "Grant"
      </button>
    </div>
  </li>
}

view PassedOver() {
  <section class="passed-over">
    <header><h2>"Passed over"</h2></header>
    <p class="none">"Their leave was declined or withdrawn, and none will be proposed."</p>
    <ul>
      for id in desk.book.passed_over key id {
        <li>
          <span>{desk.name_of(id)}</span>
          <button
            class="ghost small"
            aria-label="Allow leave for {desk.name_of(id)}"
            on.click={desk.allow_leave(id)}
          >
            "Allow"
          </button>
        </li>
      }
    </ul>
  </section>
}
