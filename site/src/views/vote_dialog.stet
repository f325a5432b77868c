// The form for adding a vote, or changing one.
import widgets/dialog
import ../desk
import ../rules/clock
import ../rules/house { Position, Side, Vote, VoteId }
import ./dialogs
import ./problems { Problem, ProblemNote, attempt, check_unchanged, read_safety_margin, required }

pub view VoteDialog(existing: Vote?) {
  var title = existing?.title else ""
  var time = if existing is some(vote) { clock.show(vote.time) } else { "" }
  var government_line = existing?.government_line else Position.aye
  var opposition_line = existing?.opposition_line else Position.no
  var is_barred = existing?.is_barred else false
  var safety_margin = existing?.safety_margin.map(margin => "{margin}") else ""
  var problem: Text? = none

  live heading = if existing is none { "Add a vote" } else { "Edit the vote" }

  fn entered() -> Vote {
    Vote {
      id: existing?.id else VoteId(0),
      title: required(@title, "Give the vote a title."),
      time: clock.parse(@time) else fail Problem { message: "Give the vote a time." },
      government_line: @government_line,
      opposition_line: @opposition_line,
      is_barred: @is_barred,
      safety_margin: read_safety_margin(@safety_margin),
    }
  }

  fn save() {
    vote = entered()
    var sitting = desk.book.sitting
    if existing is some(shown) {
      check_unchanged(shown, copy sitting.vote(shown.id))
      sitting.replace_vote(vote)
    } else {
      _ = sitting.add_vote(vote)
    }

    desk.revise(sitting)
    dialogs.close()
  }

  fn remove(shown: Vote) {
    var sitting = desk.book.sitting
    check_unchanged(shown, copy sitting.vote(shown.id))
    sitting.remove_vote(shown.id)
    desk.revise(sitting)
    dialogs.close()
  }

  <dialog.AlertDialog aria-label={@heading} on.close={dialogs.close()}>
    <form on.submit={@problem = attempt(() => save())}>
      <h2>{@heading}</h2>
      <div class="fields">
        <label class="long">"Title" <input autofocus value={edit @title}/></label>
        <label>"Time" <input type="time" value={edit @time}/></label>
      </div>
      <div class="fields">
        <LineField side={:government} line={edit @government_line}/>
        <LineField side={:opposition} line={edit @opposition_line}/>
      </div>
      <label>
        "Own safety margin"
        <input inputmode="numeric" aria-label="Own safety margin" value={edit @safety_margin}/>
        <small>
          if desk.book.sitting.safety_margin is some(margin) {
            "Blank to use the day's, which is {margin}"
          } else {
            "Blank for no leave, while the day has no safety margin"
          }
        </small>
      </label>
      <label><input type="checkbox" checked={edit @is_barred}/>"Pairing is barred"</label>
      <ProblemNote problem={@problem}/>
      <footer>
        if existing is some(vote) {
          <button
            type="button"
            class="ghost remove"
            on.click={@problem = attempt(() => remove(vote))}
          >
            "Remove vote"
          </button>
        }
        <button type="button" on.click={dialogs.close()}>"Cancel"</button>
        <button class="primary">"Save"</button>
      </footer>
    </form>
  </dialog.AlertDialog>
}

view LineField(side: Side, edit line: Position) {
  <label>
    "{desk.book.sitting.party(side).name} line"
    <select value={edit @line}>
      for position in Position.all { <option value={position.name}>{position.label}</option> }
    </select>
  </label>
}
