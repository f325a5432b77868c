// What the page tests read back from the page.
import test_tabs { BrowserTab, css }
import ../rules/book { Book }
import ../rules/clock
import ../rules/house { VoteId }

// Each vote's count, as "20–15".
pub fn counts(tab: BrowserTab) -> List<Text> {
  tab.texts(css(".vote-card .tally")).map(tally => {
    ["Aye", ayes, noes, "No"] = tally.split(' ').list() else panic("{tally} isn't a count")
    "{ayes}–{noes}"
  })
}

pub fn results(tab: BrowserTab) -> List<Text> { tab.texts(css(".vote-card .result")) }

// The time and the spare of each vote that shows one.
pub fn spares(tab: BrowserTab) -> List<Text> {
  times = tab.texts(css(".vote-card:has(.spare) time"))
  shown = tab.texts(css(".vote-card .spare"))
  List.filled_by(shown.size, i => "{times[i]} {shown[i]}")
}

// A member's cells, for the votes that they've asked to miss or will rebel on.
pub fn cells(tab: BrowserTab, name: Str) -> List<Text> {
  tab.texts(css("tr[data-member='{name}'] .cell"))
}

pub fn with_verdict(tab: BrowserTab, verdict: Str) -> List<Text> {
  tab.texts(css("tr.member:has(.{verdict}) b"))
}

pub fn on_leave(tab: BrowserTab) -> List<Text> { tab.texts(css("tr.member:has(.on-leave) b")) }

// The pairs in one section of the list, each with the times of its votes.
pub fn pairs(tab: BrowserTab, section: Str) -> List<Text> {
  names = tab.texts(css("section.{section} .names"))
  times = tab.texts(css("section.{section} .times"))
  List.filled_by(names.size, i => "{names[i]}: {times[i]}")
}

// The four cells of each vote in the question before a break or a handover.
pub fn shown_votes(tab: BrowserTab) -> List<Text> { tab.texts(css("dialog .effect")) }

// The heading and the lines of each notice.
pub fn notices(tab: BrowserTab) -> List<Text> { tab.texts(css(".notice :is(h2, li)")) }

pub data RecallLine {
  vote: Text,
  member: Text,
  party: Text,
  position: Text,
  why: Text,
  margin: Text,
}

pub fn RecallLine.time(self) -> Str { @vote.cut(' ').0 }

pub fn RecallLine.title(self) -> Str { @vote.cut(' ').1 else "" }

// The lines that the Recall list screen has drawn. A long list is only drawn whole for printing.
pub fn recall_lines(tab: BrowserTab) -> List<RecallLine> {
  tab.texts(css(".recall .entry")).chunks(6).map(entries => {
    [vote, member, party, position, why, margin] = entries else panic("a line has six columns")
    RecallLine { vote, member, party, position, why, margin }
  })
}

// What the page should call these votes, in order of time.
pub fn names_owed(book: Book, votes: [VoteId]) -> Text {
  var names = List<Text>()
  for vote in book.sitting.timetable() {
    if not votes.has(vote.id) { continue }
    is_alone = book.sitting.votes.count(other => other.time == vote.time) == 1
    names.push(
      if is_alone { clock.show(vote.time) } else { "{clock.show(vote.time)} {vote.title}" }
    )
  }

  names.join(", ")
}
