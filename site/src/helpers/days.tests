// The days that the page tests open.
import json
import test_tabs { BrowserTab, open_blank_tab }
import ../rules/book { Book }
import ../rules/clock { Minute, Span }
import ../rules/house { MemberId, Request, RequestId, Side, Vote, VoteId }
import ../rules/pairings { Pair }
import ../rules/sitting { Party, Seats, Sitting }
import ./actions { add_eve, on_sheet }

// Opens the page with this text as its saved day, which needn't be one that can be read.
pub fn open_saved(text: Str) -> BrowserTab {
  tab = open_blank_tab()
  tab.store(:local, "book", text)
  tab.visit("/")
  tab
}

pub fn open_day(book: Book) -> BrowserTab { open_saved(json.encode(book)) }

// The Reds vote Aye and the Blues No, on votes with these minutes and titles.
pub fn day_of_votes(reds: Seats, blues: Seats, votes: [(Int, Text)]) -> Sitting {
  var day =
    Sitting("Test", Party { name: "Reds", seats: reds }, Party { name: "Blues", seats: blues })
  for (time, title) in votes {
    _ = day.add_vote(Vote {
      id: VoteId(0),
      title,
      time,
      government_line: :aye,
      opposition_line: :no,
    })
  }

  day
}

// The votes are Bill 1, Bill 2 and so on, at these minutes.
pub fn day_of_bills(reds: Seats, blues: Seats, times: [Int]) -> Sitting {
  day_of_votes(reds, blues, List.filled_by(times.size, i => (times[i], "Bill {i + 1}")))
}

pub fn hourly_from_ten(votes: Int) -> List<Int> { List.filled_by(votes, i => (10 + i) * 60) }

pub fn add_absentee(
  edit day: Sitting,
  name: Str,
  side: Side,
  span: Span = Span {},
  is_firm: Bool = false,
) -> MemberId {
  id = day.add_member(name, side)
  day.add_request(id, Request { id: RequestId(0), span, is_firm })
  id
}

// Each pair is confirmed for every vote that it could have.
fn book_with_pairs(day: Sitting, pairs: [Pair]) -> Book {
  var book = Book(day)
  for pair in pairs { expect book.confirm(book.possible_agreement(pair)) }
  book
}

fn roads_and_canals() -> Sitting {
  day_of_votes(20, 15, [(14 * 60, "Roads Bill"), (19 * 60, "Canals Bill")])
}

// Ann and Eve are paired for both votes.
pub fn plain_day() -> Book {
  var day = roads_and_canals()
  ann = add_absentee(edit day, "Ann", :government)
  _ = add_absentee(edit day, "Bob", :government, Span { leaves: 17 * 60 })
  _ = add_absentee(edit day, "Cy", :government)
  _ = add_absentee(edit day, "Di", :government, Span { returns: 12 * 60 })
  eve = add_absentee(edit day, "Eve", :opposition)
  _ = add_absentee(edit day, "Flo", :opposition, Span { leaves: 18 * 60 })
  book_with_pairs(day, [Pair { government: ann, opposition: eve }])
}

pub fn open_plain_day() -> BrowserTab { open_day(plain_day()) }

// Four Reds ask to be away, with nobody to pair with. Each vote has a spare of 2.
pub fn open_roomy_day() -> BrowserTab {
  var day = roads_and_canals()
  day.set_safety_margin(3)
  for (name, leaves) in [("Ann", 0), ("Bob", 17 * 60), ("Cy", 18 * 60), ("Di", 18 * 60 + 30)] {
    _ = add_absentee(edit day, name, :government, Span { leaves })
  }

  open_day(Book(day))
}

// The roomy day, with Eve, Bob and Cy on leave at 19:00, in that order.
pub fn open_full_day() -> BrowserTab {
  tab = open_roomy_day()
  add_eve(tab)
  for name in ["Eve", "Bob", "Cy"] { on_sheet(tab, name, "Grant leave for 19:00") }
  tab
}

// Ann goes regardless, and is paired with Eve for every vote. Cy goes regardless too, until
// `cy_returns`, and without that pair the votes that he misses would be tied.
pub fn long_pair_day(times: [Int], cy_returns: Minute?) -> Book {
  var day = day_of_bills(17, 15, times)
  government = add_absentee(edit day, "Ann", :government, is_firm: true)
  _ = add_absentee(edit day, "Cy", :government, Span { returns: cy_returns }, is_firm: true)
  opposition = add_absentee(edit day, "Eve", :opposition)
  book_with_pairs(day, [Pair { government, opposition }])
}

// Two of the three votes are at 22:00. "Red 1" is paired with "Blue 1" for all three, and so on up
// to 20.
pub fn open_twenty_pairs() -> BrowserTab {
  var day = day_of_votes(330, 320, [
    (15 * 60, "Ferry Bill"),
    (22 * 60, "Amendment 4"),
    (22 * 60, "Third Reading"),
  ])
  var twenty = List<Pair>()
  for i in 1..=20 {
    twenty.push(Pair {
      government: add_absentee(edit day, "Red {i}", :government),
      opposition: add_absentee(edit day, "Blue {i}", :opposition),
    })
  }

  open_day(book_with_pairs(day, twenty))
}

// A House of 650, with twelve votes and forty requests from each side. Each member's twin across
// the floor asks for the same hours, so everyone can be paired.
pub fn busy_day() -> Book {
  var day = day_of_bills(330, 320, List.filled_by(12, i => (9 + i) * 60))
  for side in Side.all {
    for i in 0..40 {
      leaves = (9 + i * 7 % 9) * 60
      span = Span { leaves, returns: leaves + (1 + i % 6) * 60 }
      _ = add_absentee(edit day, "Member {side.label[..1]}{i}", side, span, is_firm: i % 10 == 0)
    }
  }

  Book(day)
}
