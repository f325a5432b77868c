// A form holds a copy of what it edits, and another tab may change the day while it's open.
import json
import test_tabs { BrowserTab, css, open_tab }
import ../rules/example

with test_tabs

// Each form that opens with entries from the day, and one field to retype in it.
table Form | opener: Str       | then: Str?           | field: Str | text: Str {
  vote     | "The Salt Budget" | none                 | "Title"    | "The Salt Budget"
  request  | "Felix Marsh"     | "Edit from 20:00"    | "Reason"   | "Son's recital"
  day      | "Day"             | "Title and parties…" | "Title"    | "Assembly of Varrow, day 41"
}

// What the other tab does, as a change to the saved text, and the form whose entries it changes.
table Change    | form: Form | from: Str                  | to: Str {
  unbar         | :vote      | `"is_barred":true`         | `"is_barred":false`
  move          | :vote      | `"time":960`               | `"time":970`
  other_vote    | :vote      | "The Salt Budget"          | "Goat Census"
  other_hours   | :request   | `"leaves":1200`            | `"leaves":1210`
  go_regardless | :request   | `recital","is_firm":false` | `recital","is_firm":true`
  other_member  | :request   | "Felix Marsh"              | "Petra Sol"
  other_seats   | :day       | `"seats":29`               | `"seats":30`
  other_party   | :day       | "Lantern Party"            | "Owls"
  other_day     | :day       | "day 41"                   | "day 42"
}

// Returns the day as the other tab saved it.
fn change_elsewhere(tab: BrowserTab, change: Change) -> Text {
  saved = json.encode(example.day())
  expect saved.contains(change.from)
  changed = saved.replace(change.from, change.to)
  tab.store(:local, "book", changed)
  changed
}

test "a form saves just what was retyped, or is refused if another tab changed its entries" {
  set_time_limit(120s)
  (form, change) = (each(Form.all), each(Change.all))
  tab = open_tab("/")
  tab.click(form.opener)
  if form.then is some(button) { tab.click(button) }
  theirs = change_elsewhere(tab, change)
  tab.type(form.field, "Retyped")
  tab.click("Save")
  if change.form == form {
    expect tab.stored(:local, "book") == theirs
    expect tab.count(css("dialog .alert.danger")) == 1 and tab.value(form.field) == "Retyped"
  } else {
    var expected = theirs.replace(form.text, "Retyped")

    // A request that's edited is given the next id.
    if form == :request {
      expected = expected.replace(`"id":18`, `"id":29`).replace(`"last_id":28`, `"last_id":29`)
    }

    expect tab.stored(:local, "book") == expected
  }
}

test "a new request isn't given to someone who has taken its member's place" {
  tab = open_tab("/")
  tab.click("Felix Marsh")
  tab.click("Add a request")
  theirs = change_elsewhere(tab, :other_member)
  tab.type("Back at", "11:00")
  tab.click("Save")
  expect tab.stored(:local, "book") == theirs and tab.count(css("dialog .alert.danger")) == 1
}
