import json
import test_tabs { BrowserTab, css, open_tab }
import ../helpers/actions { bar_vote }
import ../helpers/days { open_day, open_saved }
import ../helpers/readers { pairs }
import ../rules/example

with test_tabs

const is_example = "The saved day couldn't be read, so this is the example."

fn cut_day() -> Text {
  saved = json.encode(example.day())
  saved.first_bytes(saved.size - 20)
}

// Takes up the offer, if there is one, and returns what was downloaded.
fn offered(tab: BrowserTab) -> Text? {
  if not tab.is_visible("Download its text") { return none }
  earlier = tab.downloads().size
  tab.click("Download its text")
  expect test_tabs.becomes_true(5s, () => tab.downloads().size > earlier)
  tab.downloads()[earlier].text()
}

fn discard(tab: BrowserTab) {
  tab.click("Discard…")
  tab.click("Discard")
}

test "a day that can't be read is offered through changes and reloads, until it's discarded" {
  tab = open_saved(cut_day())
  expect tab.is_visible(is_example) and pairs(tab, "confirmed").size == 2
  expect offered(tab) == cut_day()

  tab.click("Confirm all 4")
  tab.reload()
  expect not tab.has_text(css("main"), "example")
  expect offered(tab) == cut_day()

  discard(tab)
  tab.reload()
  expect offered(tab) is none and pairs(tab, "confirmed").size == 6
}

test "the text is downloaded exactly as it was stored" {
  text = each("", " \u{feff}\{\"title\": \"Åse 🗳\"\r\n\t", "\u{feff}null\u{0}")
  expect offered(open_saved(text)) == text
}

test "a day that an earlier release set aside is offered, but not on paper" {
  tab = open_day(example.day())
  tab.store(:local, "book.unread", cut_day())
  tab.reload()
  expect offered(tab) == cut_day() and tab.count(css(".unread")) == 1
  tab.set_printing(true)
  expect tab.texts(css(".unread")).is_empty()
}

test "the offer stays if the whip thinks better of discarding it, or replaces the day" {
  tab = open_saved(cut_day())
  tab.click("Discard…")
  tab.click("Cancel")
  tab.click("Day")
  tab.click("Start a new day…")
  tab.type("Title", "Friday")
  tab.click("Start")
  expect offered(tab) == cut_day()
}

test "a day that turns unreadable while she's asked about another isn't discarded" {
  tab = open_saved("first")
  tab.click("Discard…")
  tab.store(:local, "book", "second", is_heard: each(true, false))
  tab.click("Discard")
  expect offered(tab) == "second"
}

test "discarding doesn't erase a good day that this tab hasn't heard of" {
  tab = open_saved(cut_day())
  good = json.encode(example.day()).replace("day 41", "day 42")
  tab.store(:local, "book", good, is_heard: false)
  discard(tab)
  expect tab.stored(:local, "book") == good and offered(tab) is none
}

test "damage that this tab hadn't heard of is offered once it saves" {
  tab = open_tab("/")
  tab.store(:local, "book", cut_day(), is_heard: false)
  tab.click("Confirm all 4")
  expect offered(tab) == cut_day()
}

test "a day that's still open when its saved text is damaged isn't called the example" {
  tab = open_tab("/")
  tab.click("Confirm all 4")
  tab.store(:local, "book", cut_day())
  expect not tab.is_visible(is_example) and offered(tab) == cut_day()
  discard(tab)
  tab.reload()
  expect pairs(tab, "confirmed").size == 6
}

test "with no room for a copy, the text is still offered, and can still be discarded" {
  tab = open_tab("/")
  tab.store(:local, "book", cut_day(), is_heard: false)
  tab.set_storage_full(true)
  tab.reload()
  tab.click("Confirm all 4")
  tab.reload()
  expect offered(tab) == cut_day() and tab.stored(:local, "book.unread") is none
  discard(tab)
  tab.reload()
  expect offered(tab) is none
}

// The first two are writes to the browser's storage, from outside the page.
type Step = damage(Text) | store_good_day | change | reload | discard

test "every tab offers the last day that couldn't be read, unless it was discarded" (
  steps: [(Bool, Step); 6],
) {
  set_time_limit(120s)
  tabs = [open_tab("/"), open_tab("/")]
  var owed: Text? = none
  for (is_first, step) in steps {
    tab = tabs[if is_first { 0 } else { 1 }]
    match step {
      :damage(text) => {
        tab.store(:local, "book", text)
        owed = text
      }
      :store_good_day => tab.store(:local, "book", json.encode(example.day()))
      :change => bar_vote(tab, "The Salt Budget")
      :reload => tab.reload()
      :discard => if owed.take() is not none {
        board = tab.texts(css(".pairing"))
        discard(tab)
        expect tab.texts(css(".pairing")) == board
      }
    }

    for each_tab in tabs { expect offered(each_tab) == owed }
  }
}
