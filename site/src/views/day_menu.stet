// The controls for the day as a whole: its details, a fresh start, and its file.
import browser
import icons { Icon }
import json
import uploads
import widgets/dialog
import widgets/menus
import widgets/toasts
import ../desk
import ../rules/book { Book }
import ../rules/example
import ./dialogs

pub view DayMenu() {
  <menus.Menu id="day-menu" class="ghost day-menu" aria-label="Day">
    view label() {
      <span>{desk.book.sitting.title}</span><Icon name={icons.chevron_down}/>
    }
    <menus.MenuItem on.click={dialogs.open(:day)}>"Title and parties…"</menus.MenuItem>
    <menus.MenuItem on.click={dialogs.open(:safety_margin)}>"Safety margin…"</menus.MenuItem>
    <menus.MenuItem on.click={dialogs.open(:new_day)}>"Start a new day…"</menus.MenuItem>
    <menus.MenuItem on.click={offer(example.day())}>"Load the example…"</menus.MenuItem>
  </menus.Menu>
  <button
    class="ghost icon"
    aria-label="Download this day"
    data-tip="Download this day"
    on.click={download()}
  >
    <Icon name={icons.download}/>
  </button>
  <uploads.FileButton
    class="ghost icon"
    aria-label="Open a day"
    data-tip="Open a day"
    accept=".json"
    multiple={false}
    on.files={for file in value { open_file(file) }}
  >
    <Icon name={icons.folder_open}/>
  </uploads.FileButton>
}

fn download() {
  Files.download(File([json.encode(desk.book)], "{desk.book.sitting.title}.json"))
}

action open_file(file: File) {
  queue if running

  if await Files.read_text(file) is some(text) and json.try_decode<Book>(text) is some(opened) {
    offer(opened)
  } else {
    toasts.show(
      "That file isn't a saved day, or it breaks the rules of pairing or leave.",
      kind: :error,
    )
  }
}

// Undo doesn't outlast a reload, so replacing a whole day is worth a question.
action offer(other: Book) {
  skip if running

  question = "Replace the day that's open with “{other.sitting.title}”?"
  if await dialog.confirm(question, accept: "Replace") { desk.open_book(other) }
}
