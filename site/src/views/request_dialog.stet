// The form for a request to be away.
import text_search
import unicode
import widgets/combobox
import widgets/dialog
import ../desk
import ../rules/clock { Span }
import ../rules/house { Member, Request, RequestId, Side }
import ../rules/sitting { Refusal, Sitting }
import ./dialogs
import ./problems { Problem, ProblemNote, attempt, check_unchanged, required }

// With no `member`, the form asks who it's for, and a name that's new adds a member.
pub view RequestDialog(member: Member?, existing: Request?) {
  var name = ""
  var side: Side? = none
  var leaves = if existing is some(it) and it.span.leaves > 0 {
    clock.show(it.span.leaves)
  } else {
    ""
  }

  var returns = existing?.span.returns.map(clock.show) else ""
  var reason = existing?.reason else ""
  var is_firm = existing?.is_firm else false
  var problem: Text? = none

  live heading = if member is some(it) { "{it.name}'s request" } else { "Add a request" }
  live span = Span.between(clock.parse(@leaves) else 0, clock.parse(@returns))

  fn save() {
    var sitting = desk.book.sitting
    if member is some(shown) { check_still_there(shown, existing, sitting) }
    id = member?.id
      else sitting.member_called(@name)?.id
      else sitting.add_member(required(@name, "Say who is asking."), @side
        else fail Problem { message: "Choose their party." })

    if existing is some(replaced) { sitting.withdraw_request(id, replaced.id) }
    sitting.add_request(id, Request {
      id: RequestId(0),
      span: @span else fail Problem { message: "They have to be back later than they leave." },
      reason: unicode.trim(@reason),
      is_firm: @is_firm,
    })

    desk.revise(sitting)
    dialogs.close()
  }

  <dialog.AlertDialog aria-label={@heading} on.close={dialogs.close()}>
    <form on.submit={@problem = attempt(() => save())}>
      <h2>{@heading}</h2>
      if member is none { <WhoFields name={edit @name} side={edit @side}/> }
      <div class="fields">
        <label>
          "Leaves at" <input type="time" aria-label="Leaves at" value={edit @leaves}/>
          <small>"Blank if away from the start"</small>
        </label>
        <label>
          "Back at" <input type="time" aria-label="Back at" value={edit @returns}/>
          <small>"Blank if not back today"</small>
        </label>
      </div>
      if @span is some(away) { <p class="alert misses">{describe_missed(away)}</p> }
      <label>"Reason" <input value={edit @reason}/></label>
      <label>
        <input type="checkbox" checked={edit @is_firm}/>
        "Goes even without a pair, and can't be recalled"
      </label>
      <ProblemNote problem={@problem}/>
      <footer>
        <button type="button" on.click={dialogs.close()}>"Cancel"</button>
        <button class="primary">"Save"</button>
      </footer>
    </form>
  </dialog.AlertDialog>
}

fn check_still_there(member: Member, request: Request?, sitting: Sitting) {
  current = sitting.member(member.id) else fail Refusal.gone
  check_unchanged((member.name, member.side), (current.name, current.side))
  if request is some(shown) {
    check_unchanged(shown, copy current.requests.first_where(it => it.id == shown.id))
  }
}

view WhoFields(edit name: Text, edit side: Side?) {
  live known = copy desk.book.sitting.member_called(@name)
  live matches =
    desk.book.sitting.members.map(it => it.name).filter(it => text_search.contains(it, @name))

  <div class="fields">
    <label class="long">
      "Member"
      <combobox.Combobox
        autofocus
        text={@name}
        options={@matches}
        no_options=""
        on.input={@name = value}
        on.pick={@name = value}
      >
        view row(option) { {option} }
      </combobox.Combobox>
    </label>
    <label>
      "Party"
      if @known is some(member) {
        <input readonly value={desk.book.sitting.party(member.side).name}/>
      } else {
        <select value={edit @side}>
          <option value="">"Choose…"</option>
          for choice in Side.all {
            <option value={choice.name}>{desk.book.sitting.party(choice).name}</option>
          }
        </select>
      }
    </label>
  </div>
}

fn describe_missed(span: Span) -> Text {
  missed = desk.timetable.filter(vote => span.covers(vote.time)).map(vote => vote.id)
  if missed.is_empty() { return "Would miss no votes." }
  "Would miss {missed.size.with_noun("vote", "votes")}: {desk.times_of(missed)}."
}
