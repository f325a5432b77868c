// The form for the day's title and its parties, which also starts a new day.
import widgets/dialog
import ../desk
import ../rules/book { Book }
import ../rules/house { Side }
import ../rules/sitting { Party, Seats, Sitting, max_seats }
import ./dialogs
import ./problems { Problem, ProblemNote, attempt, check_unchanged, required }

data PartyDraft { name: Text, seats: Int? }

fn draft_of(side: Side) -> PartyDraft {
  party = desk.book.sitting.party(side)
  PartyDraft { name: party.name, seats: party.seats }
}

fn PartyDraft.party(self) -> Party {
  Party {
    name: required(@name, "Give each party a name."),
    seats: Seats.of(@seats else 0)
      else fail Problem { message: "A party has 1 to {max_seats} seats." },
  }
}

fn entries_of(day: Sitting) -> (Text, Party, Party) { (day.title, day.government, day.opposition) }

pub view DayDialog(is_new: Bool) {
  var shown = entries_of(desk.book.sitting)
  var title = if is_new { "" } else { copy desk.book.sitting.title }
  var government = draft_of(:government)
  var opposition = draft_of(:opposition)
  var keeps_members = false
  var problem: Text? = none

  live heading = if is_new { "Start a new day" } else { "The day and its parties" }

  fn start(named: Str) {
    var sitting = Sitting(named, @government.party(), @opposition.party())
    if @keeps_members {
      for member in desk.book.sitting.members {
        // A saved day may have two spellings of one name, and the new day keeps the first.
        if sitting.member_called(member.name) is not none { continue }
        _ = sitting.add_member(member.name, member.side)
      }
    }

    desk.open_book(Book(sitting))
  }

  fn amend(named: Str) {
    var sitting = desk.book.sitting
    check_unchanged(@shown, entries_of(sitting))
    sitting.set_title(named)
    sitting.set_party(:government, @government.party())
    sitting.set_party(:opposition, @opposition.party())
    desk.revise(sitting)
  }

  fn save() {
    named = required(@title, "Give the day a title.")
    if is_new { start(named) } else { amend(named) }
    dialogs.close()
  }

  <dialog.AlertDialog aria-label={@heading} on.close={dialogs.close()}>
    <form on.submit={@problem = attempt(() => save())}>
      <h2>{@heading}</h2>
      <label>"Title" <input autofocus placeholder="Thursday's sitting" value={edit @title}/></label>
      <PartyFields side={:government} draft={edit @government}/>
      <PartyFields side={:opposition} draft={edit @opposition}/>
      if is_new {
        <label>
          <input type="checkbox" checked={edit @keeps_members}/>"Keep the members' names"
        </label>
        <p class="muted">
          "This replaces the day that's open. To keep that one, download it first."
        </p>
      }
      <ProblemNote problem={@problem}/>
      <footer>
        <button type="button" on.click={dialogs.close()}>"Cancel"</button>
        <button class="primary">
          if is_new { "Start" } else { "Save" }
        </button>
      </footer>
    </form>
  </dialog.AlertDialog>
}

view PartyFields(side: Side, edit draft: PartyDraft) {
  <div class="fields">
    <label class="long">{side.label} <input value={edit @draft.name}/></label>
    <label>
      "Seats" <input inputmode="numeric" aria-label="{side.label} seats" value={edit @draft.seats}/>
    </label>
  </div>
}
