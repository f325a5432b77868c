// What the page tests read back from the board.
import test_tabs { BrowserTab, css }

// A member's cells, for the votes that they've asked to miss or will rebel on.
pub fn cells(tab: BrowserTab, name: Str) -> List<Text> {
  tab.texts(css("tr[data-member='{name}'] .cell"))
}

pub fn with_verdict(tab: BrowserTab, verdict: Str) -> List<Text> {
  tab.texts(css("tr.member:has(.{verdict}) b"))
}

pub fn results(tab: BrowserTab) -> List<Text> { tab.texts(css(".vote-card .result")) }

// The pairs in one section of the list, each with the times of its votes.
pub fn pairs(tab: BrowserTab, section: Str) -> List<Text> {
  names = tab.texts(css("section.{section} .names"))
  times = tab.texts(css("section.{section} .times"))
  List.filled_by(names.size, i => "{names[i]}: {times[i]}")
}
