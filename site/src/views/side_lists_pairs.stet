// The pairs that are proposed, confirmed and kept apart.
part of side_lists

view ProposedPairs() {
  <section class="proposed">
    <header>
      <h2>"Proposed"</h2>
      if desk.proposed.size > 1 {
        <button class="primary small" on.click={desk.confirm(desk.proposed)}>
          "Confirm all {desk.proposed.size}"
        </button>
      }
    </header>
    if desk.proposed.is_empty() { <p class="none">"There's no pair to propose."</p> }
    <ul>
      for agreement in desk.proposed { <Proposal agreement={agreement}/> }
    </ul>
  </section>
}

view Proposal(agreement: Agreement) {
  names = desk.names_of(agreement.pair)

  <PairCard agreement={agreement}>
    <Consequences agreement={agreement}/>
    <div class="buttons">
      <button
        class="ghost small"
        aria-label="Decline {names}"
        on.click={desk.decline(agreement.pair)}
      >
        "Decline"
      </button>
      <button class="small" aria-label="Confirm {names}" on.click={desk.confirm([agreement])}>
        "Confirm"
      </button>
    </div>
  </PairCard>
}

view ConfirmedPairs() {
  <section class="confirmed">
    <header><h2>"Confirmed"</h2></header>
    if desk.confirmed.is_empty() { <p class="none">"No pair has been confirmed."</p> }
    <ul>
      for agreement in desk.confirmed { <Confirmed agreement={agreement}/> }
    </ul>
  </section>
}

view Confirmed(agreement: Agreement) {
  <PairCard agreement={agreement}>
    <div class="buttons">
      <button
        class="ghost small"
        aria-label="Break {desk.names_of(agreement.pair)}"
        on.click={dialogs.open(:breaking(agreement.pair))}
      >
        "Break…"
      </button>
    </div>
  </PairCard>
}

view PairCard(agreement: Agreement, children: view()) {
  pair = agreement.pair

  <li
    class="pair"
    class.lit={desk.spotlight == pair}
    on.pointerenter={desk.shine_on(pair)}
    on.pointerleave={desk.shine_on(none)}
    on.focusin={desk.shine_on(pair)}
    on.focusout={desk.shine_on(none)}
  >
    <div class="names">
      <b class="government">{desk.name_of(pair.government)}</b>
      " & "
      <b class="opposition">{desk.name_of(pair.opposition)}</b>
    </div>
    <div class="times">{desk.times_of(agreement.votes)}</div>
    children()
  </li>
}

view KeptApart() {
  <section class="kept-apart">
    <header><h2>"Kept apart"</h2></header>
    <p class="none">"These were broken or declined, and won't be proposed."</p>
    <ul>
      for pair in desk.kept_apart key pair {
        <li>
          <span>{desk.names_of(pair)}</span>
          <button
            class="ghost small"
            aria-label="Allow {desk.names_of(pair)}"
            on.click={desk.allow(pair)}
          >
            "Allow"
          </button>
        </li>
      }
    </ul>
  </section>
}
