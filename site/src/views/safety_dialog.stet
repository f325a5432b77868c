// The form for the day's safety margin.
import widgets/dialog
import ../desk
import ./dialogs
import ./problems { ProblemNote, attempt, check_unchanged, read_safety_margin }

pub view SafetyDialog() {
  var shown = desk.book.sitting.safety_margin
  var typed = desk.book.sitting.safety_margin.map(margin => "{margin}") else ""
  var problem: Text? = none

  fn save() {
    var sitting = desk.book.sitting
    check_unchanged(@shown, some(sitting.safety_margin))
    sitting.set_safety_margin(read_safety_margin(@typed))
    desk.revise(sitting)
    dialogs.close()
  }

  <dialog.AlertDialog aria-label="The day's safety margin" on.close={dialogs.close()}>
    <form on.submit={@problem = attempt(() => save())}>
      <h2>"The day's safety margin"</h2>
      <p class="muted">
        "Members can have leave without a pair, so long as the vote keeps its result by this much."
      </p>
      <label>
        "Safety margin"
        <input autofocus inputmode="numeric" aria-label="Safety margin" value={edit @typed}/>
        <small>"Blank for no leave, except on a vote that has its own margin"</small>
      </label>
      <ProblemNote problem={@problem}/>
      <footer>
        <button type="button" on.click={dialogs.close()}>"Cancel"</button>
        <button class="primary">"Save"</button>
      </footer>
    </form>
  </dialog.AlertDialog>
}
