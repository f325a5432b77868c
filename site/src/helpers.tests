// The days that the page tests open, and what they read back.
import json
import test_tabs { BrowserTab, css, open_blank_tab, wait }
import ./rules/book { Book, Pair }
import ./rules/clock { Minute, Span }
import ./rules/house { MemberId, Request, RequestId, Side, Vote, VoteId }
import ./rules/sitting { Party, Seats, Sitting }
import ./rules/worlds { id_of }

pub fn open_saved(text: Str) -> BrowserTab {
  tab = open_blank_tab()
  tab.store(:local, "book", text)
  tab.visit("/")
  tab
}

// Two of the three votes are at 22:00. "Red 1" is paired with "Blue 1" for all three, and so on up
// to 20.
pub fn open_twenty_pairs() -> BrowserTab {
  var day = Sitting("Busy", Party { name: "Reds", seats: 330 }, Party { name: "Blues", seats: 320 })
  for (hour, title) in [(15, "Ferry Bill"), (22, "Amendment 4"), (22, "Third Reading")] {
    _ = day.add_vote(Vote {
      id: VoteId(0),
      title,
      time: hour * 60,
      government_line: :aye,
      opposition_line: :no,
    })
  }

  var twenty = List<Pair>()
  for i in 1..=20 {
    twenty.push(Pair {
      government: add_absentee(edit day, "Red {i}", :government),
      opposition: add_absentee(edit day, "Blue {i}", :opposition),
    })
  }

  var book = Book(day)
  for pair in twenty { expect book.confirm(book.possible_agreement(pair)) }
  open_saved(json.encode(book))
}

pub fn add_absentee(
  edit day: Sitting,
  name: Str,
  side: Side,
  span: Span = Span {},
  is_firm: Bool = false,
) -> MemberId {
  id = day.add_member(name, side)
  day.add_request(id, Request { id: RequestId(0), span, is_firm })
  id
}

// The Reds vote Aye and the Blues No, on Bill 1, Bill 2 and so on, at these minutes.
pub fn day_of_bills(reds: Seats, blues: Seats, times: [Int]) -> Sitting {
  var day =
    Sitting("Bills", Party { name: "Reds", seats: reds }, Party { name: "Blues", seats: blues })
  for i, time in times {
    _ = day.add_vote(Vote {
      id: VoteId(0),
      title: "Bill {i + 1}",
      time,
      government_line: :aye,
      opposition_line: :no,
    })
  }

  day
}

// Ann goes regardless, and is paired with Eve for every vote. Cy goes regardless too, until
// `cy_returns`, and without that pair the votes that he misses would be tied.
pub fn long_pair_day(times: [Int], cy_returns: Minute?) -> Book {
  var day = day_of_bills(17, 15, times)
  government = add_absentee(edit day, "Ann", :government, is_firm: true)
  _ = add_absentee(edit day, "Cy", :government, Span { returns: cy_returns }, is_firm: true)
  opposition = add_absentee(edit day, "Eve", :opposition)
  var book = Book(day)
  expect book.confirm(book.possible_agreement(Pair { government, opposition }))
  book
}

pub fn hourly_from_ten(votes: Int) -> List<Int> { List.filled_by(votes, i => (10 + i) * 60) }

// Whether all of each match shows in the dialog, clear of its buttons. The browser scrolls by whole
// pixels, so a fraction of one doesn't count.
pub fn shows_in_dialog(tab: BrowserTab, target: Str) -> Bool {
  (frame, footer) = (tab.bounding_box(css("dialog")), tab.bounding_box(css("dialog footer")))
  foot = min(frame.y + frame.height, footer.y)
  boxes = tab.bounding_boxes(target)
  not boxes.is_empty()
    and boxes.all(box => box.y > frame.y - 1.0 and box.y + box.height < foot + 1.0)
}

// Presses Down until each vote's row has shown in the dialog, in turn.
pub fn read_down_the_votes(tab: BrowserTab, book: Book) {
  for vote in book.sitting.timetable() {
    row = css("dialog .effect", text: "{clock.show(vote.time)} {vote.title}")
    for _ in 0..20 {
      if shows_in_dialog(tab, row) { break }
      tab.press("down")
      wait(300ms)
    }

    expect shows_in_dialog(tab, row)
  }
}

// The Reds have 20 seats and vote Aye, and the Blues have 15 and vote No.
fn roads_and_canals(name: Str) -> Sitting {
  var day = Sitting(name, Party { name: "Reds", seats: 20 }, Party { name: "Blues", seats: 15 })
  for (hour, title) in [(14, "Roads Bill"), (19, "Canals Bill")] {
    _ = day.add_vote(Vote {
      id: VoteId(0),
      title,
      time: hour * 60,
      government_line: :aye,
      opposition_line: :no,
    })
  }

  day
}

// Ann and Eve are paired for both votes.
pub fn plain_day() -> Book {
  var day = roads_and_canals("Plain")
  for (name, side, span) in [
    ("Ann", Side.government, Span {}),
    ("Bob", Side.government, Span { leaves: 17 * 60 }),
    ("Cy", Side.government, Span {}),
    ("Di", Side.government, Span { returns: 12 * 60 }),
    ("Eve", Side.opposition, Span {}),
    ("Flo", Side.opposition, Span { leaves: 18 * 60 }),
  ] {
    day.add_request(day.add_member(name, side), Request { id: RequestId(0), span })
  }

  var book = Book(day)
  pair = Pair { government: id_of(book, "Ann"), opposition: id_of(book, "Eve") }
  expect book.confirm(book.possible_agreement(pair))
  book
}

pub fn open_plain_day() -> BrowserTab { open_saved(json.encode(plain_day())) }

fn roomy_day() -> Sitting {
  var day = roads_and_canals("Roomy")
  day.set_safety_margin(3)
  for (name, leaves) in [("Ann", 0), ("Bob", 17 * 60), ("Cy", 18 * 60), ("Di", 18 * 60 + 30)] {
    id = day.add_member(name, :government)
    day.add_request(id, Request { id: RequestId(0), span: Span { leaves } })
  }

  day
}

pub fn open_roomy_day() -> BrowserTab { open_saved(json.encode(Book(roomy_day()))) }

pub fn add_eve(tab: BrowserTab) {
  tab.click("Add request")
  tab.type("Member", "Eve")
  tab.type("Party", "Blues")
  tab.type("Leaves at", "18:00")
  tab.click("Save")
}

// Presses one button on a member's sheet.
pub fn on_sheet(tab: BrowserTab, name: Str, button: Str) {
  tab.click(name)
  tab.click(button)
  tab.click("Close")
}

// The roomy day, with Eve, Bob and Cy on leave at 19:00, in that order.
pub fn open_full_day() -> BrowserTab {
  tab = open_roomy_day()
  add_eve(tab)
  for name in ["Eve", "Bob", "Cy"] { on_sheet(tab, name, "Grant leave for 19:00") }
  tab
}

// Each vote's count, as "20–15".
pub fn counts(tab: BrowserTab) -> List<Text> {
  tab.texts(css(".vote-card .tally"))
    .map(it => it.replace("Aye ", "").replace(" No", "").replace(" ", "–"))
}

pub fn on_leave(tab: BrowserTab) -> List<Text> { tab.texts(css("tr.member:has(.on-leave) b")) }

pub fn bar_vote(tab: BrowserTab, title: Str) {
  tab.click(title)
  tab.click("Pairing is barred")
  tab.click("Save")
}

pub fn set_safety_margin(tab: BrowserTab, text: Str) {
  tab.click("Day")
  tab.click("Safety margin…")
  tab.type("Safety margin", text)
  tab.click("Save")
}

pub fn set_own_margin(tab: BrowserTab, title: Str, text: Str) {
  tab.click(title)
  tab.type("Own safety margin", text)
  tab.click("Save")
}

// The time and the spare of each vote that shows one.
pub fn spares(tab: BrowserTab) -> List<Text> {
  times = tab.texts(css(".vote-card:has(.spare) time"))
  shown = tab.texts(css(".vote-card .spare"))
  List.filled_by(shown.size, i => "{times[i]} {shown[i]}")
}

// What the page should call these votes, in order of time.
pub fn names_owed(book: Book, votes: [VoteId]) -> Text {
  var names = List<Text>()
  for vote in book.sitting.timetable() {
    if not votes.has(vote.id) { continue }
    is_alone = book.sitting.votes.count(other => other.time == vote.time) == 1
    names.push(
      if is_alone { clock.show(vote.time) } else { "{clock.show(vote.time)} {vote.title}" }
    )
  }

  names.join(", ")
}

// The heading and the lines of each notice of ended pairs.
pub fn notices(tab: BrowserTab) -> List<Text> { tab.texts(css(".notice :is(h2, li)")) }

// A member's cells, for the votes that they've asked to miss or will rebel on.
pub fn cells(tab: BrowserTab, name: Str) -> List<Text> {
  tab.texts(css("tr[data-member='{name}'] .cell"))
}

pub fn with_verdict(tab: BrowserTab, verdict: Str) -> List<Text> {
  tab.texts(css("tr.member:has(.{verdict}) b"))
}

pub fn results(tab: BrowserTab) -> List<Text> { tab.texts(css(".vote-card .result")) }

// The pairs in one section of the list, each with the times of its votes.
pub fn pairs(tab: BrowserTab, section: Str) -> List<Text> {
  names = tab.texts(css("section.{section} .names"))
  times = tab.texts(css("section.{section} .times"))
  List.filled_by(names.size, i => "{names[i]}: {times[i]}")
}
