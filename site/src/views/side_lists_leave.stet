// The leave that's proposed, and the members who are passed over for it.
part of side_lists

view ProposedLeave() {
  <section class="proposed-leave">
    <header>
      <h2>"Proposed leave"</h2>
      if desk.proposed_leave.size > 1 {
        <button class="primary small" on.click={desk.grant(desk.proposed_grants)}>
          "Grant all {desk.proposed_leave.size}"
        </button>
      }
    </header>
    <p class="none">
      if desk.proposed_leave.is_empty() { "There's none to propose. " }
      <button class="link" on.click={dialogs.open(:safety_margin)}>
        if desk.book.sitting.safety_margin is some(margin) {
          "The day's safety margin is {margin}"
        } else {
          "Set a safety margin"
        }
      </button>
    </p>
    <ul>
      for leave in desk.proposed_leave { <LeaveCard leave={leave}/> }
    </ul>
  </section>
}

view LeaveCard(leave: Leave) {
  member = desk.book.sitting.member(leave.member) else return
  grants = leave.votes.map(vote => Grant { member: member.id, vote })

  <li class="leave">
    <div class="names"><b class={member.side.name}>{member.name}</b></div>
    <div class="times">{desk.times_of(leave.votes)}</div>
    <div class="buttons">
      <button
        class="ghost small"
        aria-label="Decline leave for {member.name}"
        on.click={desk.decline_leave(member.id)}
      >
        "Decline"
      </button>
      <button class="small" aria-label="Grant leave to {member.name}" on.click={desk.grant(grants)}>
        "Grant"
      </button>
    </div>
  </li>
}

view PassedOver() {
  <section class="passed-over">
    <header><h2>"Passed over"</h2></header>
    <p class="none">"Their leave was declined or withdrawn, and none will be proposed."</p>
    <ul>
      for id in desk.book.passed_over key id {
        <li>
          <span>{desk.name_of(id)}</span>
          <button
            class="ghost small"
            aria-label="Allow leave for {desk.name_of(id)}"
            on.click={desk.allow_leave(id)}
          >
            "Allow"
          </button>
        </li>
      }
    </ul>
  </section>
}
