// The warning that a saved day couldn't be read, and the offer of its text.
import browser
import widgets/dialog
import ../desk

pub view UnreadDay() {
  text = desk.unread else return

  <div
    class="alert warning unread"
    class.screen-only={not desk.is_example_standing_in}
    role="alert"
  >
    <p>
      if desk.is_example_standing_in {
        "The saved day couldn't be read, so this is the example."
      } else {
        "A saved day couldn't be read. Its text has been kept, so that it can be repaired and opened."
      }
    </p>
    <div class="row screen-only">
      <button class="small" on.click={Files.download(File([text], "Unreadable day.json"))}>
        "Download its text"
      </button>
      <button class="ghost small" on.click={ask_to_discard(text)}>"Discard…"</button>
    </div>
  </div>
}

action ask_to_discard(text: Text) {
  skip if running

  is_sure = await dialog.confirm(
    "Discard the day that couldn't be read?",
    detail: "Undo won't bring it back.",
    accept: "Discard",
    is_destructive: true,
  )
  if is_sure { desk.discard_unread(text) }
}
