import json
import test_tabs { BrowserTab, css, open_tab, wait }
import ../helpers/actions { add_vote, bar_vote, move_vote, on_sheet, set_safety_margin }
import ../helpers/boxes { holds, window_of }
import ../helpers/days { open_day, open_full_day, open_plain_day, open_twenty_pairs }
import ../helpers/readers { counts, names_owed, notices, on_leave, spares, with_verdict }
import ../rules/book { Book }
import ../rules/clock
import ../rules/house { VoteId }
import ../rules/pairings { Pair }
import ../rules/papers
import ../rules/propose
import ../rules/worlds { Hour, World }

with test_tabs

const okafor_and_ruiz: List<Text> = [
  "1 pair ended",
  "Bram Okafor and Hana Ruiz are no longer paired at 10:30.",
]

// Whether all of the target is in the window, and in the part of the notices that shows.
fn is_in_reach(tab: BrowserTab, target: Str, width: Int, height: Int) -> Bool {
  box = tab.bounding_box(target)
  holds(window_of(width, height), box) and holds(tab.bounding_box(css(".notices")), box)
}

test "twenty pairs that end get a line each, and all can be reached on a laptop or a phone" {
  (width, height) = each((1366, 680), (390, 800))
  tab = open_twenty_pairs()
  tab.resize(width, height)
  bar_vote(tab, "Third Reading")
  expect notices(tab).map(line => copy line.cut_text(" are no longer paired at 22:00").0)
    == ["20 pairs ended"] + List.filled_by(20, i => "Red {i + 1} and Blue {i + 1}")
  expect counts(tab) == ["310–300", "310–300", "330–320"]

  expect is_in_reach(tab, css(".notice li:first-child"), width, height)
  tab.scroll_by(css(".notices"), 0.0, 5000.0)
  wait(1s)
  expect is_in_reach(tab, css(".notice li:last-child"), width, height)
  expect is_in_reach(tab, "Dismiss", width, height)
  tab.click("Dismiss")
  expect notices(tab).is_empty()
}

test "a notice stays on any screen, isn't printed, and goes when its edit is undone" {
  tab = open_twenty_pairs()
  bar_vote(tab, "Third Reading")
  wait(1m)
  tab.click("Recall list")
  expect notices(tab).size == 21
  tab.set_printing(true)
  expect notices(tab).is_empty() and tab.count(css(".tick-box")) == 40
  tab.set_printing(false)
  tab.click("Undo")
  expect notices(tab).is_empty()
  tab.click("Pairing")
  expect counts(tab) == List.filled(3, "310–300")
}

test "a later edit's notice leaves an earlier one, and dismissing changes nothing in the day" {
  tab = open_tab("/")
  bar_vote(tab, "Ferry Subsidies Bill")
  tab.click("Night Trains Bill")
  tab.click("Remove vote")
  expect notices(tab)
    == ["1 pair ended", "Tobias Wren and Marisol Quill are no longer paired at 18:30."]
      + okafor_and_ruiz
  tab.click("Undo")
  expect notices(tab) == okafor_and_ruiz
  day = tab.stored(:local, "book")
  tab.click("Dismiss")
  expect notices(tab).is_empty() and tab.stored(:local, "book") == day and tab.is_enabled("Redo")
}

test "the pairs that an edit ended can still be read a minute later" {
  tab = open_tab("/")
  bar_vote(tab, "Ferry Subsidies Bill")
  expect tab.is_visible(okafor_and_ruiz[1])
  wait(1m)
  expect tab.is_visible(okafor_and_ruiz[1])
}

test "a new notice is in view, though the last was scrolled to its end" {
  tab = open_twenty_pairs()
  tab.resize(1366, 680)
  bar_vote(tab, "Third Reading")
  tab.scroll_by(css(".notices"), 0.0, 5000.0)
  wait(1s)
  bar_vote(tab, "Ferry Bill")
  expect is_in_reach(tab, css(".notice:first-child li:first-child"), 1366, 680)
}

test "a notice is in view on a phone, however far down its edit was made" {
  tab = open_twenty_pairs()
  tab.resize(390, 800)
  tab.click("Blue 20")
  tab.click("Remove member")
  expect tab.bounding_box(css(".bar")).y < -800.0
  expect is_in_reach(tab, css(".notice"), 390, 800)
}

test "a member's sheet shows the notices of the edits that are made in it" {
  tab = open_tab("/")
  bar_vote(tab, "Ferry Subsidies Bill")
  tab.click("Marisol Quill")
  tab.click("Withdraw from 17:30")
  expect tab.texts(css("dialog .notice li"))
    == ["Tobias Wren and Marisol Quill are no longer paired at 18:30, 21:00."]
  tab.click(css("dialog .notice button"))
  tab.click("Close")
  expect notices(tab) == okafor_and_ruiz
}

test "a notice outlasts another tab's change, and the undoing of a later one" {
  (first, second) = (open_tab("/"), open_tab("/"))
  bar_vote(first, "Ferry Subsidies Bill")
  second.click("Felix Marsh")
  second.click("Pair with Ivo Castell")
  bar_vote(first, "Night Trains Bill")
  first.click("Undo")
  expect first.is_disabled("Undo") and notices(first) == okafor_and_ruiz
  expect notices(second).is_empty()
}

test "starting a new day clears the notices, and so does redoing that" {
  tab = open_tab("/")
  bar_vote(tab, "Ferry Subsidies Bill")
  tab.click("Day")
  tab.click("Start a new day…")
  tab.type("Title", "Friday")
  tab.click("Start")
  expect notices(tab).is_empty()
  for button in ["Undo", "Undo", "Redo"] { tab.click(button) }
  expect notices(tab) == okafor_and_ruiz
  tab.click("Redo")
  expect notices(tab).is_empty()
}

// Who loses their leave when the full day is changed, and how 19:00 then stands.
table Change | losers: Str  | count: Str | spare: Str? {
  margin_4   | "Cy"         | "19–14"    | "Spare 0"
  margin_5   | "Bob Cy"     | "20–14"    | "Spare 0"
  margin_6   | "Eve Bob Cy" | "20–15"    | "1 short"
  no_margin  | "Eve Bob Cy" | "20–15"    | none
  bar        | "Eve Bob Cy" | "20–15"    | none
  di_goes    | "Cy"         | "18–14"    | "Spare 0"
  di_rebels  | "Bob Cy"     | "19–15"    | "Spare 0"
  eve_rebels | ""           | "18–14"    | "Spare 1"
  move       | "Eve Cy"     | "19–15"    | "Spare 1"
  remove_bob | "Bob"        | "19–14"    | "Spare 1"
}

fn make(tab: BrowserTab, change: Change) {
  match change {
    :margin_4 => set_safety_margin(tab, "4")
    :margin_5 => set_safety_margin(tab, "5")
    :margin_6 => set_safety_margin(tab, "6")
    :no_margin => set_safety_margin(tab, "")
    :bar => bar_vote(tab, "Canals Bill")
    :di_goes => {
      tab.click("Di")
      tab.click("Edit from 18:30")
      tab.click("Goes even without a pair, and can't be recalled")
      tab.click("Save")
    }
    :di_rebels => mark_on_canals(tab, "Di", "Rebel No")
    :eve_rebels => mark_on_canals(tab, "Eve", "Rebel Aye")
    :move => move_vote(tab, "Canals Bill", "17:30")
    :remove_bob => {
      tab.click("Bob")
      tab.click("Remove member")
    }
  }
}

fn mark_on_canals(tab: BrowserTab, name: Str, position: Str) {
  tab.click("Positions")
  tab.type("{name} on Canals Bill", position)
  tab.click("Pairing")
}

test "a change ends the leave that it must, says whose, and can be undone" {
  set_time_limit(120s)
  tab = open_full_day()
  for change in Change.all {
    make(tab, change)
    losers = change.losers.words().list()
    expect tab.texts(css(".notice li")) == losers.map(it => "{it} is no longer on leave at 19:00.")
    expect on_leave(tab)
      == ["Bob", "Cy", "Eve"].filter(name => not losers.has(name)).map(it => copy it)
    expect counts(tab)[1] == change.count
    expect tab.texts(css("th:nth-child(3) .spare")).first() == change.spare
    tab.click("Undo")
    expect on_leave(tab) == ["Bob", "Cy", "Eve"] and notices(tab).is_empty()
    expect counts(tab)[1] == "18–14" and spares(tab)[1] == "19:00 Spare 0"
  }
}

test "one notice has the pairs and the leave that an edit ended" {
  tab = open_full_day()
  on_sheet(tab, "Di", "Pair with Eve")
  tab.click("Canals Bill")
  tab.click("Remove vote")
  expect notices(tab) == [
    "1 pair ended, and leave for 2 members",
    "Di and Eve are no longer paired at 19:00.",
    "Bob is no longer on leave at 19:00.",
    "Cy is no longer on leave at 19:00.",
  ]
}

test "a member who loses leave for several votes has one line, which their sheet repeats" {
  tab = open_full_day()
  on_sheet(tab, "Cy", "Withdraw leave for 19:00")
  tab.click("Ann")
  for button in ["Grant leave for 19:00", "Grant leave for 14:00", "Withdraw all day"] {
    tab.click(button)
  }

  expect tab.texts(css("dialog .notice li")) == ["Ann is no longer on leave at 14:00, 19:00."]
}

test "moving or adding a vote says whose slip is out of date" {
  tab = open_plain_day()
  move_vote(tab, "Roads Bill", "11:00")
  expect notices(tab) == ["1 slip out of date", "Di's slip is out of date: now recalled for 11:00."]
  tab.click("Undo")
  expect notices(tab).is_empty()

  // Bob, Cy and Flo are recalled for it too, but had no slip.
  add_vote(tab, "Docks Bill", "20:00")
  expect notices(tab) == [
    "2 slips out of date",
    "Ann's slip is out of date: now recalled for 20:00.",
    "Eve's slip is out of date: now recalled for 20:00.",
  ]
  tab.click("Undo")
  bar_vote(tab, "Roads Bill")
  expect notices(tab) == ["1 pair ended", "Ann and Eve are no longer paired at 14:00."]
}

test "a slip is out of date once its member would no longer abstain" {
  tab = open_tab("/")
  tab.click("Positions")
  tab.type("Edda Lind on Night Trains Bill", "Aye")
  expect notices(tab)
    == ["1 slip out of date", "Edda Lind's slip is out of date: now recalled for 18:30."]
  tab.click("Dismiss")
  tab.type("Edda Lind on Night Trains Bill", "Abstain")
  expect notices(tab).is_empty()
}

test "one notice has a pair by its vote's old time, and a slip by the new one" {
  tab = open_plain_day()
  tab.click("Confirm Bob and Flo")
  move_vote(tab, "Canals Bill", "11:00")
  expect notices(tab) == [
    "1 pair ended; 1 slip out of date",
    "Bob and Flo are no longer paired at 19:00.",
    "Di's slip is out of date: now recalled for 11:00.",
  ]
}

test "a member's own longer request leaves no notice, though it recalls them" {
  tab = open_plain_day()
  tab.click("Di")
  tab.click("Edit until 12:00")
  tab.type("Back at", "15:00")
  tab.click("Save")
  expect with_verdict(tab, "must_stay").has("Di") and notices(tab).is_empty()
}

test "a notice has the pairs first, then the leave, and then the slips" {
  tab = open_plain_day()
  set_safety_margin(tab, "3")
  on_sheet(tab, "Bob", "Grant leave for 19:00")
  move_vote(tab, "Canals Bill", "11:00")
  expect notices(tab)[0] == "Leave ended for 1 member; 1 slip out of date"
  tab.click("Undo")
  on_sheet(tab, "Cy", "Pair with Flo")
  move_vote(tab, "Canals Bill", "11:00")
  expect notices(tab) == [
    "1 pair ended, and leave for 1 member; 1 slip out of date",
    "Cy and Flo are no longer paired at 19:00.",
    "Bob is no longer on leave at 19:00.",
    "Di's slip is out of date: now recalled for 11:00.",
  ]
}

fn set_reds_line(tab: BrowserTab, title: Str, line: Str) {
  tab.click(title)
  tab.type("Reds line", line)
  tab.click("Save")
}

test "a line that's changed back puts slips out of date, but not for someone already recalled" {
  tab = open_plain_day()
  set_reds_line(tab, "Roads Bill", "Abstain")
  expect notices(tab) == ["1 pair ended", "Ann and Eve are no longer paired at 14:00."]
  tab.click("Dismiss")
  set_reds_line(tab, "Roads Bill", "Aye")
  expect notices(tab) == [
    "2 slips out of date",
    "Ann's slip is out of date: now recalled for 14:00.",
    "Cy's slip is out of date: now recalled for 14:00.",
  ]
}

test "moving a vote that members were already recalled for leaves no notice" {
  tab = open_tab("/")
  tab.click("Confirm all 4")
  move_vote(tab, "The Salt Budget", "16:30")
  expect notices(tab).is_empty()
  tab.click("Slips")
  for name in ["Cecily Vane", "Ivo Castell"] {
    expect tab.texts(css(".slip[data-member='{name}'] .withheld"))
      == ["16:30 The Salt Budget You must attend"]
  }
}

// What the whip does next. A number picks one of the day's votes, or of the members on the board.
type Step =
  | bar(Hour)
  | move(Hour, Hour)
  | add(Hour)
  | remove_vote(Hour)
  | remove_member(Hour)
  | undo
  | redo
  | dismiss
  | replace_day

// Returns false if there's nothing to take the step on.
fn take_step(tab: BrowserTab, day: Book, at: Int, step: Step) -> Bool {
  titles = day.sitting.votes.map(vote => vote.title)
  match step {
    :bar(i) => bar_vote(tab, titles.get(i) else return false)
    :move(i, hour) => move_vote(tab, titles.get(i) else return false, clock.show(hour * 60))
    :add(hour) => add_vote(tab, "Added {at}", clock.show(hour * 60))
    :remove_vote(i) => {
      tab.click(titles.get(i) else return false)
      tab.click("Remove vote")
    }
    :remove_member(i) => {
      names = tab.texts(css(".member .name"))
      tab.click(names.get(i) else return false)
      tab.click("Remove member")
    }
    :undo => tab.press("ctrl+z")
    :redo => tab.press("ctrl+shift+z")
    :dismiss => {
      if notices(tab).is_empty() { return false }
      tab.click(css(".notice:first-child button"))
    }
    :replace_day => {
      tab.click("Day")
      tab.click("Load the example…")
      tab.click("Replace")
    }
  }

  true
}

// The notice that's owed, worked out from what was saved before an edit and after it.
fn notice_owed(before: Book, after: Book) -> List<Text> {
  var lost = Map<Pair, List<VoteId>>()
  for vote in before.sitting.timetable() {
    for pairing in before.pairings {
      if pairing.vote == vote.id and not after.pairings.has(pairing) {
        lost.get_or_insert(pairing.pair, []).push(vote.id)
      }
    }
  }

  slips = slip_lines_owed(before, after)
  var headings = List<Text>()
  if not lost.is_empty() {
    headings.push("{lost.size.with_noun("pair", "pairs")} ended")
  }

  if not slips.is_empty() {
    headings.push("{slips.size.with_noun("slip", "slips")} out of date")
  }

  if headings.is_empty() { return [] }
  var lines: List<Text> = [headings.join("; ")]
  for pair, votes in lost {
    names = [pair.government, pair.opposition].map(id => before.sitting.member(id)?.name else "")
    lines.push("{names.join(" and ")} are no longer paired at {names_owed(before, votes)}.")
  }

  lines + slips
}

fn slip_lines_owed(before: Book, after: Book) -> List<Text> {
  var lines = List<Text>()
  for slip in papers.slips(before) {
    id = slip.member.id
    votes = papers.recalls(after)
      .filter(recall => recall.members.any(it => it.id == id))
      .map(recall => recall.vote.id)
      .filter(vote => not slip.recalled.any(it => it.id == vote) and not before.is_paired(id, vote))
    if votes.is_empty() { continue }
    lines.push(
      "{slip.member.name}'s slip is out of date: now recalled for {names_owed(after, votes)}."
    )
  }

  lines
}

data Done { at: Int, notice: List<Text>, is_replacement: Bool }

test "whatever the whip does, she can read just the notices that she's still owed" (
  world: World,
  steps: [Step; 8],
) {
  set_time_limit(120s)
  var day = world.book()
  expect day.confirm_all(propose.proposals(day)) is none
  tab = open_day(day)

  var done = List<Done>(), undone = List<Done>(), owed = List<Done>()
  for at, step in steps {
    if not take_step(tab, day, at, step) { continue }
    next = json.decode<Book>(tab.stored(:local, "book") else "")
    var made: Done? = none
    match step {
      :dismiss => _ = owed.pop()
      :undo => if done.pop() is some(last) {
        owed.retain(it => it.at != last.at)
        undone.push(last)
      }
      :redo => made = undone.pop()
      :replace_day => made = Done { at, notice: [], is_replacement: true }
      else => made = Done { at, notice: notice_owed(day, next), is_replacement: false }
    }

    if made is some(change) {
      if change.is_replacement { owed.clear() }
      if not change.notice.is_empty() { owed.push(change) }
      if next != day { done.push(change) }
      if next != day and step != :redo { undone.clear() }
    }

    day = next
    wait(1m)
    expect notices(tab) == owed.reversed().flat_map(it => it.notice)
  }
}
