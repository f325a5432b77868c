// Offers the colleagues who could take over one member's place in a pair.
import widgets/dialog
import ../desk
import ../rules/book { Handover, Pair }
import ../rules/effects
import ../rules/handover
import ../rules/house { MemberId, Side }
import ./dialogs
import ./pairs { ChangedResults }

pub view HandoverDialog(pair: Pair, side: Side) {
  var colleague: MemberId? = none

  // These follow the book, so what's handed over is what's shown, whatever another tab has done.
  live offers = handover.offers(desk.book, pair, side)
  live chosen = copy @offers.first_where(offer => offer.colleague == @colleague)
  live name = desk.name_of(pair.on(side))
  live partner = desk.name_of(pair.other_than(pair.on(side)))

  fn hand_over() {
    desk.hand_over(@chosen else return)
    dialogs.close()
  }

  <dialog.Dialog aria-label="Hand over a place" on.close={dialogs.close()}>
    <form on.submit={hand_over()}>
      if not desk.confirmed.any(agreement => agreement.pair == pair) {
        <h2>"This pair has ended"</h2>
        <p class="muted">"It has just been changed in another tab."</p>
      } else {
        <h2>"Hand over {@name}'s place with {@partner}"</h2>
        if @offers.is_empty() {
          <p class="muted">
            "There's nobody to offer. A colleague has to have asked to miss one of the pair's "
            "votes, have no pair for it, and vote the other way from {@partner}."
          </p>
        } else {
          <p class="muted">"Choose who takes over. {@name} keeps the pair for any other votes."</p>
          <div class="offers" role="radiogroup" aria-label="Colleague">
            for i, offer in @offers {
              <label>
                <input
                  type="radio"
                  name="colleague"
                  autofocus={i == 0}
                  checked={offer.colleague == @colleague}
                  on.change={@colleague = offer.colleague}
                />
                <span>
                  <b>{desk.name_of(offer.colleague)}</b>
                  " "
                  <small>{desk.times_of(offer.votes)}</small>
                </span>
              </label>
            }
          </div>
          <div class="warnings" role="status">
            if @chosen is some(offer) { <Warnings offer={offer}/> }
          </div>
        }
      }
      <footer>
        <button type="button" on.click={dialogs.close()}>"Cancel"</button>
        if not @offers.is_empty() {
          <button class="primary" disabled={@chosen is none}>"Hand over"</button>
        }
      </footer>
    </form>
  </dialog.Dialog>
}

// A handover can change a result, or end others' leave, if one of the two members goes regardless.
view Warnings(offer: Handover) {
  live ended = effects.after_handing_over(desk.book, offer)
      .map(after => effects.ended_leave(desk.book, after))
    else []

  <ChangedResults affected={effects.of_handing_over(desk.book, offer)}/>
  if not @ended.is_empty() {
    <p class="ended">
      "Leave would end for {@ended.map(it => desk.name_of(it.member)).join(", ")}."
    </p>
  }
}
