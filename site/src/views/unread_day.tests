import json
import test_tabs { BrowserTab, css, open_tab }
import ../helpers { bar_vote, open_saved, pairs }
import ../rules/example

with test_tabs

const is_example = "The saved day couldn't be read, so this is the example."

fn cut_day() -> Text {
  saved = json.encode(example.day())
  saved.first_bytes(saved.size - 20)
}

// Takes up the offer, if there is one, and returns what was downloaded.
fn offered(tab: BrowserTab) -> Text? {
  if not tab.is_visible("Download its text") { return none }
  earlier = tab.downloads().size
  tab.click("Download its text")
  expect test_tabs.becomes_true(5s, () => tab.downloads().size > earlier)
  tab.downloads()[earlier].text()
}

fn discard(tab: BrowserTab) {
  tab.click("Discard…")
  tab.click("Discard")
}

test "a day that can't be read is offered through changes and reloads, until it's discarded" {
  tab = open_saved(cut_day())
  expect tab.is_visible(is_example) and pairs(tab, "confirmed").size == 2
  expect offered(tab) == cut_day()

  tab.click("Confirm all 4")
  tab.reload()
  expect not tab.has_text(css("main"), "example")
  expect offered(tab) == cut_day()

  discard(tab)
  tab.reload()
  expect offered(tab) is none and pairs(tab, "confirmed").size == 6
}

// The first two are writes to the browser's storage, from outside the page.
type Step = damage(Text) | store_good_day | change | reload | discard

test "every tab offers the last day that couldn't be read, unless it was discarded" (
  steps: [(Bool, Step); 6],
) {
  set_time_limit(120s)
  tabs = [open_tab("/"), open_tab("/")]
  var owed: Text? = none
  for (is_first, step) in steps {
    tab = tabs[if is_first { 0 } else { 1 }]
    match step {
      :damage(text) => {
        tab.store(:local, "book", text)
        owed = text
      }
      :store_good_day => tab.store(:local, "book", json.encode(example.day()))
      :change => bar_vote(tab, "The Salt Budget")
      :reload => tab.reload()
      :discard => if owed.take() is not none {
        board = tab.texts(css(".pairing"))
        discard(tab)
        expect tab.texts(css(".pairing")) == board
      }
    }

    for each_tab in tabs { expect offered(each_tab) == owed }
  }
}
