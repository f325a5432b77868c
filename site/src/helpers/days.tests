// The days that the page tests open.
import json
import test_tabs { BrowserTab, open_blank_tab }
import ../rules/book { Book, Pair }
import ../rules/clock { Minute, Span }
import ../rules/house { MemberId, Request, RequestId, Side, Vote, VoteId }
import ../rules/sitting { Party, Seats, Sitting }
import ../rules/worlds { id_of }
import ./actions { add_eve, on_sheet }

pub fn open_saved(text: Str) -> BrowserTab {
  tab = open_blank_tab()
  tab.store(:local, "book", text)
  tab.visit("/")
  tab
}

pub fn add_absentee(
  edit day: Sitting,
  name: Str,
  side: Side,
  span: Span = Span {},
  is_firm: Bool = false,
) -> MemberId {
  id = day.add_member(name, side)
  day.add_request(id, Request { id: RequestId(0), span, is_firm })
  id
}

// The Reds vote Aye and the Blues No, on Bill 1, Bill 2 and so on, at these minutes.
pub fn day_of_bills(reds: Seats, blues: Seats, times: [Int]) -> Sitting {
  var day =
    Sitting("Bills", Party { name: "Reds", seats: reds }, Party { name: "Blues", seats: blues })
  for i, time in times {
    _ = day.add_vote(Vote {
      id: VoteId(0),
      title: "Bill {i + 1}",
      time,
      government_line: :aye,
      opposition_line: :no,
    })
  }

  day
}

pub fn hourly_from_ten(votes: Int) -> List<Int> { List.filled_by(votes, i => (10 + i) * 60) }

// Ann goes regardless, and is paired with Eve for every vote. Cy goes regardless too, until
// `cy_returns`, and without that pair the votes that he misses would be tied.
pub fn long_pair_day(times: [Int], cy_returns: Minute?) -> Book {
  var day = day_of_bills(17, 15, times)
  government = add_absentee(edit day, "Ann", :government, is_firm: true)
  _ = add_absentee(edit day, "Cy", :government, Span { returns: cy_returns }, is_firm: true)
  opposition = add_absentee(edit day, "Eve", :opposition)
  var book = Book(day)
  expect book.confirm(book.possible_agreement(Pair { government, opposition }))
  book
}

// Two of the three votes are at 22:00. "Red 1" is paired with "Blue 1" for all three, and so on up
// to 20.
pub fn open_twenty_pairs() -> BrowserTab {
  var day = Sitting("Busy", Party { name: "Reds", seats: 330 }, Party { name: "Blues", seats: 320 })
  for (hour, title) in [(15, "Ferry Bill"), (22, "Amendment 4"), (22, "Third Reading")] {
    _ = day.add_vote(Vote {
      id: VoteId(0),
      title,
      time: hour * 60,
      government_line: :aye,
      opposition_line: :no,
    })
  }

  var twenty = List<Pair>()
  for i in 1..=20 {
    twenty.push(Pair {
      government: add_absentee(edit day, "Red {i}", :government),
      opposition: add_absentee(edit day, "Blue {i}", :opposition),
    })
  }

  var book = Book(day)
  for pair in twenty { expect book.confirm(book.possible_agreement(pair)) }
  open_saved(json.encode(book))
}

// The Reds have 20 seats and vote Aye, and the Blues have 15 and vote No.
fn roads_and_canals(name: Str) -> Sitting {
  var day = Sitting(name, Party { name: "Reds", seats: 20 }, Party { name: "Blues", seats: 15 })
  for (hour, title) in [(14, "Roads Bill"), (19, "Canals Bill")] {
    _ = day.add_vote(Vote {
      id: VoteId(0),
      title,
      time: hour * 60,
      government_line: :aye,
      opposition_line: :no,
    })
  }

  day
}

// Ann and Eve are paired for both votes.
pub fn plain_day() -> Book {
  var day = roads_and_canals("Plain")
  for (name, side, span) in [
    ("Ann", Side.government, Span {}),
    ("Bob", Side.government, Span { leaves: 17 * 60 }),
    ("Cy", Side.government, Span {}),
    ("Di", Side.government, Span { returns: 12 * 60 }),
    ("Eve", Side.opposition, Span {}),
    ("Flo", Side.opposition, Span { leaves: 18 * 60 }),
  ] {
    day.add_request(day.add_member(name, side), Request { id: RequestId(0), span })
  }

  var book = Book(day)
  pair = Pair { government: id_of(book, "Ann"), opposition: id_of(book, "Eve") }
  expect book.confirm(book.possible_agreement(pair))
  book
}

pub fn open_plain_day() -> BrowserTab { open_saved(json.encode(plain_day())) }

fn roomy_day() -> Sitting {
  var day = roads_and_canals("Roomy")
  day.set_safety_margin(3)
  for (name, leaves) in [("Ann", 0), ("Bob", 17 * 60), ("Cy", 18 * 60), ("Di", 18 * 60 + 30)] {
    id = day.add_member(name, :government)
    day.add_request(id, Request { id: RequestId(0), span: Span { leaves } })
  }

  day
}

pub fn open_roomy_day() -> BrowserTab { open_saved(json.encode(Book(roomy_day()))) }

// The roomy day, with Eve, Bob and Cy on leave at 19:00, in that order.
pub fn open_full_day() -> BrowserTab {
  tab = open_roomy_day()
  add_eve(tab)
  for name in ["Eve", "Bob", "Cy"] { on_sheet(tab, name, "Grant leave for 19:00") }
  tab
}
