// Offers the colleagues who could take over one member's place in a pair, and shows what that
// would do before it's done.
import widgets/dialog
import ../desk
import ../rules/effects
import ../rules/handover
import ../rules/house { MemberId, Side }
import ../rules/pairings { Pair }
import ./consequences { AffectedVotes, ChangedResults, EndedLeave }
import ./dialogs

pub view HandoverDialog(pair: Pair, side: Side) {
  var colleague: MemberId? = none

  // These follow the book, so what's handed over is what's shown, whatever another tab has done.
  live offers = handover.offers(desk.book, pair, side)
  live chosen = copy @offers.first_where(offer => offer.colleague == @colleague)
  live preview = if @chosen is some(offer) {
    effects.preview_handover(desk.book, offer)
  } else {
    none
  }

  live name = desk.name_of(pair.on(side))
  live partner = desk.name_of(pair.other_than(pair.on(side)))

  task show_warnings {
    restart on @colleague

    await next_draw()
    if @colleague is not none { Window.scroll_into_view("handover-warnings") }
  }

  fn hand_over() {
    desk.hand_over(@chosen else return)
    dialogs.close()
  }

  <dialog.Dialog class="wide question" aria-label="Hand over a place" on.close={dialogs.close()}>
    <form on.submit={hand_over()}>
      if not desk.confirmed.any(agreement => agreement.pair == pair) {
        <h2>"This pair has ended"</h2>
        <p class="muted">"It has just been changed in another tab."</p>
      } else {
        <h2>"Hand over {@name}'s place with {@partner}"</h2>
        if @offers.is_empty() {
          <p class="muted">
            "There's nobody to offer. A colleague has to have asked to miss one of the pair's "
            "votes, have no pair for it, and vote the other way from {@partner}."
          </p>
        } else {
          <p class="muted">"Choose who takes over. {@name} keeps the pair for any other votes."</p>
          <div class="offers" role="radiogroup" aria-label="Colleague">
            for i, offer in @offers {
              <label>
                <input
                  type="radio"
                  name="colleague"
                  autofocus={i == 0}
                  checked={offer.colleague == @colleague}
                  on.change={@colleague = offer.colleague}
                />
                <span>
                  <b>{desk.name_of(offer.colleague)}</b>
                  " "
                  <small>{desk.times_of(offer.votes)}</small>
                </span>
              </label>
            }
          </div>
          // A result can change, or others' leave end, if one of the two members goes regardless.
          <div id="handover-warnings" class="warnings" role="status">
            if @preview is some(preview) {
              <ChangedResults affected={preview.affected}/>
              <EndedLeave preview={preview}/>
            }
          </div>
          if @preview is some(preview) {
            <AffectedVotes
              preview={preview}
              unpaired={[pair.on(side)]}
              after_label="If handed over"
            />
          }
        }
      }
      <footer>
        <button type="button" on.click={dialogs.close()}>"Cancel"</button>
        if not @offers.is_empty() {
          <button class="primary" disabled={@chosen is none}>"Hand over"</button>
        }
      </footer>
    </form>
  </dialog.Dialog>
}
