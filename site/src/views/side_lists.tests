import test_tabs { BrowserTab, css, open_tab, wait }
import ../helpers/actions { add_vote, on_sheet, set_own_margin, set_safety_margin }
import ../helpers/days {
  add_absentee, day_of_bills, open_day, open_full_day, open_plain_day, open_roomy_day,
}
import ../helpers/readers {
  cells, counts, notices, on_leave, pairs, recall_lines, results, spares, with_verdict,
}
import ../rules/book { Book }
import ../rules/clock { Span }
import ../rules/pairings { Pair }

with test_tabs

const first_proposals: List<Text> = [
  "Ada Thorne & Gideon Pike: 10:30, 12:15, 14:30",
  "Cecily Vane & Noor Haddad: 12:15",
  "Cecily Vane & Ivo Castell: 14:30",
  "Ada Thorne & Ivo Castell: 18:30, 21:00",
]

test "confirming a proposal restores the result that it promised, and leaves the others be" {
  tab = open_tab("/")
  expect pairs(tab, "proposed") == first_proposals
  expect tab.texts(css(".consequence")) == ["Restores the 14:30 result"]
  expect tab.is_visible("5 of 11 members may leave")
  expect tab.is_visible("The 14:30 vote would be tied, not carried. Away unpaired: Ada Thorne.")

  tab.click("Confirm Ada Thorne and Gideon Pike")
  expect results(tab)[..3] == ["Carried by 3", "Defeated by 3", "Carried by 1"]
  expect tab.is_visible("6 of 11 members may leave")
    and tab.is_visible("Every result is as expected.")
  expect pairs(tab, "proposed") == first_proposals[1..]
  expect pairs(tab, "confirmed").has(first_proposals[0])
}

test "with everything confirmed, only the barred vote's margin is short" {
  tab = open_tab("/")
  tab.click("Confirm all 4")
  expect tab.texts(css(".vote-card .tally")) == [
    "Aye 30 27 No", "Aye 26 29 No", "Aye 29 28 No", "Aye 31 29 No", "Aye 29 27 No", "Aye 30 27 No",
  ]
  expect tab.texts(css(".vote-card .expected")).filter(it => it != "Margin holds")
    == ["Full House 32–29"]
  expect with_verdict(tab, "in_part") == ["Cecily Vane", "Ivo Castell"]
  expect with_verdict(tab, "must_stay") == ["Felix Marsh"]
  expect tab.is_visible("There's no pair to propose.")
}

test "a declined pair gives way to others, until it's allowed again" {
  tab = open_tab("/")
  tab.click("Decline Ada Thorne and Gideon Pike")
  expect pairs(tab, "proposed") == [
    "Ada Thorne & Noor Haddad: 12:15",
    "Cecily Vane & Gideon Pike: 12:15, 14:30",
    "Ada Thorne & Ivo Castell: 14:30, 18:30, 21:00",
  ]
  tab.click("Allow Ada Thorne and Gideon Pike")
  expect pairs(tab, "proposed") == first_proposals
}

test "a double click confirms one pair, and not the one that takes its place" {
  tab = open_tab("/")
  tab.resize(1440, 900)
  tab.double_click("Confirm Cecily Vane and Noor Haddad")
  expect pairs(tab, "confirmed").size == 3
}

const first_release: Str = embed "../rules/samples/first_release.json"

test "a pair that was kept apart isn't listed once one of its members has gone" {
  tab = open_tab("/")
  tab.store(:local, "book", first_release)
  expect tab.count(css(".kept-apart")) == 0
  tab.click("Decline Ada Thorne and Gideon Pike")
  expect tab.texts(css(".kept-apart li span")) == ["Ada Thorne and Gideon Pike"]
}

fn leave(tab: BrowserTab) -> List<Text> { pairs(tab, "proposed-leave") }

test "on the example day, a safety margin of 2 lets one more member leave" {
  tab = open_tab("/")
  tab.click("Confirm all 4")
  expect leave(tab).is_empty()
  tab.click("Set a safety margin")
  tab.type("Safety margin", "2")
  tab.click("Save")
  expect leave(tab) == ["Felix Marsh: 21:00"] and counts(tab)[5] == "30–27"
  tab.click("Slips")
  expect tab.is_visible(
    "Only confirmed pairs and granted leave count here. 1 proposal is still waiting."
  )
  tab.click("Pairing")
  tab.click("Grant leave to Felix Marsh")
  expect counts(tab)[5] == "29–27" and spares(tab).last() == "21:00 Spare 0"
  expect tab.is_visible("8 of 11 members may leave") and leave(tab).is_empty()
  tab.click("Slips")
  expect tab.texts(css(".slip[data-member='Felix Marsh'] :is(.stamp, li)"))
    == ["Granted", "21:00 Bell-Ringing Hours Order Leave without a pair"]
  tab.click("Recall list")
  expect recall_lines(tab).map(it => "{it.vote}: {it.member}")
    == ["16:00 The Salt Budget: Cecily Vane", "16:00 The Salt Budget: Ivo Castell"]
}

test "leave is proposed in order, and not for anyone whose leave was declined or withdrawn" {
  tab = open_roomy_day()
  expect leave(tab) == ["Bob: 19:00", "Cy: 19:00", "Ann: 14:00"]
  tab.click("Decline leave for Bob")
  expect leave(tab) == ["Cy: 19:00", "Di: 19:00", "Ann: 14:00"]
  tab.click("Grant all 3")
  expect counts(tab) == ["19–15", "18–15"] and spares(tab) == ["14:00 Spare 1", "19:00 Spare 0"]
  expect with_verdict(tab, "in_part") == ["Ann"] and with_verdict(tab, "must_stay") == ["Bob"]
  on_sheet(tab, "Cy", "Withdraw leave for 19:00")
  expect counts(tab)[1] == "19–15" and notices(tab).is_empty() and leave(tab) == ["Ann: 19:00"]
  tab.reload()
  expect tab.texts(css(".passed-over li span")) == ["Bob", "Cy"]
  tab.click("Allow leave for Bob")
  expect leave(tab) == ["Ann: 19:00"]
  tab.click("Decline leave for Ann")
  expect cells(tab, "Ann") == ["On leave Aye", "Recalled Aye"] and leave(tab) == ["Bob: 19:00"]
}

test "granting all goes in the order listed, and leave that ends is only proposed again" {
  tab = open_roomy_day()
  set_own_margin(tab, "Canals Bill", "1")
  expect leave(tab) == ["Bob: 19:00", "Cy: 19:00", "Di: 19:00", "Ann: 14:00, 19:00"]
  tab.click("Grant all 4")
  expect counts(tab) == ["19–15", "16–15"] and tab.is_visible("4 of 4 members may leave")
  tab.reload()
  set_own_margin(tab, "Canals Bill", "")
  expect notices(tab) == [
    "Leave ended for 2 members",
    "Di is no longer on leave at 19:00.",
    "Ann is no longer on leave at 19:00.",
  ]
  expect counts(tab) == ["19–15", "18–15"]
  set_own_margin(tab, "Canals Bill", "1")
  expect leave(tab) == ["Ann: 19:00", "Di: 19:00"]
  expect cells(tab, "Ann") == ["On leave Aye", "Recalled Aye"] and counts(tab)[1] == "18–15"
}

test "nobody with a proposed pair is proposed for leave, on any vote" {
  tab = open_full_day()
  for name in ["Bob", "Cy", "Di"] {
    tab.click(name)
    tab.click("Remove member")
  }

  expect pairs(tab, "proposed") == ["Ann & Eve: 19:00"] and leave(tab).is_empty()
  tab.click("Confirm Ann and Eve")
  expect leave(tab) == ["Ann: 14:00"] and on_leave(tab).is_empty()
}

test "confirming all replaces just its own members' leave, as one step for Undo" {
  tab = open_plain_day()
  set_safety_margin(tab, "3")
  for name in ["Bob", "Cy"] { on_sheet(tab, name, "Grant leave for 19:00") }
  add_vote(tab, "Docks Bill", "20:00")
  tab.click("Dismiss")
  expect counts(tab) == ["19–14", "17–14", "20–15"]
  tab.click("Confirm all 2")
  expect counts(tab) == ["19–14", "17–13", "18–13"] and notices(tab).is_empty()
  expect on_leave(tab) == ["Cy"] and cells(tab, "Bob")[0] == "with Flo Aye"
  tab.click("Undo")
  expect on_leave(tab) == ["Cy", "Bob"] and counts(tab) == ["19–14", "17–14", "20–15"]
}

test "a member who was passed over is forgotten once they're removed" {
  tab = open_roomy_day()
  tab.click("Decline leave for Bob")
  expect tab.count(css(".passed-over")) == 1
  tab.click(css(".name", text: "Bob"))
  tab.click("Remove member")
  expect tab.count(css(".passed-over")) == 0
}

// These are the answers that the release before leave gave for this day.
test "an older saved day has no safety margin, and its counts, proposals and recalls are as before" {
  tab = open_tab("/")
  tab.store(:local, "book", first_release)
  expect tab.is_visible("Set a safety margin") and spares(tab).is_empty() and leave(tab).is_empty()
  expect counts(tab) == ["31–29", "29–31", "30–30", "31–29", "30–28"]
  expect pairs(tab, "proposed") == [
    "Ada Thorne & Gideon Pike: 10:30, 12:15, 14:30",
    "Bram Okafor & Noor Haddad: 12:15",
    "Cecily Vane & Ivo Castell: 14:30",
    "Ada Thorne & Ivo Castell: 21:00",
  ]
  tab.click("Recall list")
  expect recall_lines(tab).map(it => "{it.time()} {it.member}") == [
    "10:30 Bram Okafor", "10:30 Gideon Pike", "12:15 Bram Okafor", "12:15 Cecily Vane",
    "12:15 Gideon Pike", "12:15 Noor Haddad", "14:30 Cecily Vane", "14:30 Gideon Pike",
    "14:30 Ivo Castell", "16:00 Cecily Vane", "16:00 Ivo Castell", "21:00 Felix Marsh",
    "21:00 Ivo Castell",
  ]
}

// Ann, Eve and the rebel Gus go regardless, which ties 14:00. A full House would carry it.
fn open_close_day() -> BrowserTab {
  var day = day_of_bills(15, 16, [10 * 60, 14 * 60, 19 * 60])
  _ = add_absentee(edit day, "Ann", :government, is_firm: true)
  _ = add_absentee(edit day, "Bob", :government, Span { returns: 15 * 60 })
  _ = add_absentee(edit day, "Eve", :opposition, Span { leaves: 13 * 60 }, is_firm: true)
  _ = add_absentee(edit day, "Flo", :opposition, Span { returns: 15 * 60 })
  lunch = Span { leaves: 13 * 60, returns: 15 * 60 }
  gus = add_absentee(edit day, "Gus", :opposition, lunch, is_firm: true)
  day.set_position(gus, copy day.votes[1], :aye)
  open_day(Book(day))
}

test "the pair that saves a vote is still proposed once a pair for another is confirmed" {
  tab = open_close_day()
  expect counts(tab)[1] == "14–14"
  if each(true, false) {
    tab.click("Confirm Ann and Eve")
    expect pairs(tab, "confirmed") == ["Ann & Eve: 19:00"]
    expect pairs(tab, "proposed") == ["Ann & Flo: 10:00, 14:00"]
    expect tab.texts(css(".consequence")) == ["Restores the 14:00 result"]
    wait(1s)
    tab.click("Confirm Ann and Flo")
  } else {
    tab.click("Confirm all 2")
  }

  expect counts(tab) == ["14–15", "14–13", "14–15"]
}

test "a pair that saves a vote comes before a pair of two who go regardless" {
  tab = open_close_day()
  for button in ["Bill 1", "Remove vote", "Bill 3", "Remove vote", "Bob", "Remove member"] {
    tab.click(button)
  }

  expect pairs(tab, "proposed") == ["Ann & Flo: 14:00"]
  tab.click("Confirm Ann and Flo")
  expect counts(tab) == ["14–13"]
}

test "a vote is saved though one who goes regardless is kept apart from everyone" {
  var day = day_of_bills(16, 15, [14 * 60])
  _ = add_absentee(edit day, "Ann", :government, is_firm: true)
  bob = add_absentee(edit day, "Bob", :government, is_firm: true)
  eve = add_absentee(edit day, "Eve", :opposition, is_firm: true)
  flo = add_absentee(edit day, "Flo", :opposition)
  var book = Book(day)
  for opposition in [eve, flo] { book.keep_apart(Pair { government: bob, opposition }) }
  tab = open_day(book)
  expect pairs(tab, "proposed") == ["Ann & Flo: 14:00"] and counts(tab) == ["14–14"]
  tab.click("Confirm Ann and Flo")
  expect counts(tab) == ["14–13"]
}
