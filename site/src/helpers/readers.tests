// What the page tests read back from the page.
import test_tabs { BrowserTab, css }
import ../rules/book { Book }
import ../rules/clock
import ../rules/house { VoteId }

// Each vote's count, as "20–15".
pub fn counts(tab: BrowserTab) -> List<Text> {
  tab.texts(css(".vote-card .tally"))
    .map(it => it.replace("Aye ", "").replace(" No", "").replace(" ", "–"))
}

pub fn results(tab: BrowserTab) -> List<Text> { tab.texts(css(".vote-card .result")) }

// The time and the spare of each vote that shows one.
pub fn spares(tab: BrowserTab) -> List<Text> {
  times = tab.texts(css(".vote-card:has(.spare) time"))
  shown = tab.texts(css(".vote-card .spare"))
  List.filled_by(shown.size, i => "{times[i]} {shown[i]}")
}

// A member's cells, for the votes that they've asked to miss or will rebel on.
pub fn cells(tab: BrowserTab, name: Str) -> List<Text> {
  tab.texts(css("tr[data-member='{name}'] .cell"))
}

pub fn with_verdict(tab: BrowserTab, verdict: Str) -> List<Text> {
  tab.texts(css("tr.member:has(.{verdict}) b"))
}

pub fn on_leave(tab: BrowserTab) -> List<Text> { tab.texts(css("tr.member:has(.on-leave) b")) }

// The pairs in one section of the list, each with the times of its votes.
pub fn pairs(tab: BrowserTab, section: Str) -> List<Text> {
  names = tab.texts(css("section.{section} .names"))
  times = tab.texts(css("section.{section} .times"))
  List.filled_by(names.size, i => "{names[i]}: {times[i]}")
}

// The heading and the lines of each notice of ended pairs.
pub fn notices(tab: BrowserTab) -> List<Text> { tab.texts(css(".notice :is(h2, li)")) }

// What the page should call these votes, in order of time.
pub fn names_owed(book: Book, votes: [VoteId]) -> Text {
  var names = List<Text>()
  for vote in book.sitting.timetable() {
    if not votes.has(vote.id) { continue }
    is_alone = book.sitting.votes.count(other => other.time == vote.time) == 1
    names.push(
      if is_alone { clock.show(vote.time) } else { "{clock.show(vote.time)} {vote.title}" }
    )
  }

  names.join(", ")
}
