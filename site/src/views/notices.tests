import test_tabs { BrowserTab, css, open_tab, wait }
import ../helpers { bar_vote, notices, open_twenty_pairs }

with test_tabs

const okafor_and_ruiz: List<Text> = [
  "1 pair ended",
  "Bram Okafor and Hana Ruiz are no longer paired at 10:30.",
]

fn tallies(tab: BrowserTab) -> List<Text> { tab.texts(css(".vote-card .tally")) }

// Whether all of the target is in the window, and in the part of the notices that shows.
fn is_in_reach(tab: BrowserTab, target: Str, width: Int, height: Int) -> Bool {
  (box, frame) = (tab.bounding_box(target), tab.bounding_box(css(".notices")))
  box.x >= 0.0
    and box.x + box.width <= F64(width)
    and box.y >= max(0.0, frame.y)
    and box.y + box.height <= min(F64(height), frame.y + frame.height)
}

test "twenty pairs that end get a line each, and all can be reached on a laptop or a phone" {
  (width, height) = each((1366, 680), (390, 800))
  tab = open_twenty_pairs()
  tab.resize(width, height)
  bar_vote(tab, "Third Reading")
  expect notices(tab).map(line => copy line.cut_text(" are no longer paired at 22:00").0)
    == ["20 pairs ended"] + List.filled_by(20, i => "Red {i + 1} and Blue {i + 1}")
  expect tallies(tab) == ["Aye 310 300 No", "Aye 310 300 No", "Aye 330 320 No"]

  expect is_in_reach(tab, css(".notice li:first-child"), width, height)
  tab.scroll_by(css(".notices"), 0.0, 5000.0)
  wait(1s)
  expect is_in_reach(tab, css(".notice li:last-child"), width, height)
  expect is_in_reach(tab, "Dismiss", width, height)
  tab.click("Dismiss")
  expect notices(tab).is_empty()
}

test "a notice stays on any screen, isn't printed, and goes when its edit is undone" {
  tab = open_twenty_pairs()
  bar_vote(tab, "Third Reading")
  wait(1m)
  tab.click("Recall list")
  expect notices(tab).size == 21
  tab.set_printing(true)
  expect notices(tab).is_empty() and tab.count(css(".tick-box")) == 40
  tab.set_printing(false)
  tab.click("Undo")
  expect notices(tab).is_empty()
  tab.click("Pairing")
  expect tallies(tab) == List.filled(3, "Aye 310 300 No")
}

test "a later edit's notice leaves an earlier one, and dismissing changes nothing in the day" {
  tab = open_tab("/")
  bar_vote(tab, "Ferry Subsidies Bill")
  tab.click("Night Trains Bill")
  tab.click("Remove vote")
  expect notices(tab)
    == ["1 pair ended", "Tobias Wren and Marisol Quill are no longer paired at 18:30."]
      + okafor_and_ruiz
  tab.click("Undo")
  expect notices(tab) == okafor_and_ruiz
  day = tab.stored(:local, "book")
  tab.click("Dismiss")
  expect notices(tab).is_empty() and tab.stored(:local, "book") == day and tab.is_enabled("Redo")
}

test "the pairs that an edit ended can still be read a minute later" {
  tab = open_tab("/")
  bar_vote(tab, "Ferry Subsidies Bill")
  expect tab.is_visible(okafor_and_ruiz[1])
  wait(1m)
  expect tab.is_visible(okafor_and_ruiz[1])
}
