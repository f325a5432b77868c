import json
import test_tabs { css, open_tab }
import ./helpers/actions { bar_vote, set_safety_margin }
import ./helpers/days { open_plain_day, open_twenty_pairs }
import ./helpers/readers { notices, pairs }

with test_tabs

test "the day is still there after a reload" {
  tab = open_tab("/")
  tab.click("Confirm Ada Thorne and Gideon Pike")
  tab.click("Decline Cecily Vane and Noor Haddad")
  before = tab.texts(css("main"))
  tab.reload()
  expect tab.texts(css("main")) == before and pairs(tab, "confirmed").size == 3
}

test "each change is one step for Undo and Redo" {
  tab = open_tab("/")
  expect tab.is_disabled("Undo") and tab.is_disabled("Redo")
  tab.click("Confirm all 4")
  tab.click("Break Bram Okafor and Hana Ruiz")
  tab.click("Break the pair")
  expect pairs(tab, "confirmed").size == 5
  tab.click("Undo")
  expect pairs(tab, "confirmed").size == 6
  tab.press("ctrl+z")
  expect pairs(tab, "confirmed").size == 2 and tab.is_disabled("Undo")
  tab.press("ctrl+shift+z")
  expect pairs(tab, "confirmed").size == 6
}

test "declining, allowing, granting and withdrawing are each one step for Undo" {
  tab = open_plain_day()
  set_safety_margin(tab, "3")
  var screens = List<List<Text>>()
  for buttons in [
    "Decline Bob and Flo",
    "Decline leave for Bob",
    "Allow leave for Bob",
    "Grant leave to Bob",
    "Bob, Withdraw leave for 19:00, Close",
    "Allow Bob and Flo",
  ] {
    screens.push(tab.texts(css("main")))
    for button in buttons.split_text(", ") { tab.click(button) }
    expect tab.texts(css("main")) != screens.last()
  }

  for screen in screens.reversed() {
    tab.click("Undo")
    expect tab.texts(css("main")) == screen
  }
}

test "just the last 200 changes can be undone" {
  set_time_limit(120s)
  tab = open_plain_day()
  tab.click("Positions")
  for i in 0..201 {
    tab.type("Di on Canals Bill", if i % 2 == 0 { "Abstain" } else { "Aye" })
  }

  for _ in 0..200 {
    expect tab.is_enabled("Undo")
    tab.click("Undo")
  }

  expect tab.is_disabled("Undo") and tab.value("Di on Canals Bill") == "abstain"
}

test "two tabs share the day, and neither can undo the other's work" {
  (first, second) = (open_tab("/"), open_tab("/"))
  first.click("Confirm Ada Thorne and Gideon Pike")
  second.click("Confirm Cecily Vane and Noor Haddad")
  expect pairs(first, "confirmed").size == 4 and pairs(second, "confirmed").size == 4
  expect first.is_disabled("Undo")
}

test "a saved day that breaks a rule isn't loaded" {
  saved = json.encode(example.day())
  first = copy example.day().pairings[0]
  first_pairing = json.fill(
    `{"pair":{"government":?,"opposition":?},"vote":?}`,
    Int(first.pair.government),
    Int(first.pair.opposition),
    Int(first.vote),
  )
  damaged = each(
    saved.replace(first_pairing, "{first_pairing},{first_pairing}"),
    saved.replace(`"opposition_line":"no"`, `"opposition_line":"aye"`),
    saved.replace(`"is_barred":false`, `"is_barred":true`),
    saved.replace(`"seats":32`, `"seats":2`),
    saved.replace("Edda Lind", "Ada Thorne"),
  )

  tab = open_tab("/")
  tab.store(:local, "book", damaged)
  tab.reload()
  expect tab.is_visible("The saved day couldn't be read, so this is the example.")
}

fn twenty_lines(votes: Str) -> List<Text> {
  ["20 pairs ended"]
    + List.filled_by(20, i => "Red {i + 1} and Blue {i + 1} are no longer paired at {votes}.")
}

test "two votes at one minute are named with their titles, on the cards and in a notice" {
  tab = open_twenty_pairs()
  expect tab.texts(css(".pair .times"))
    == List<Text>.filled(20, "15:00, 22:00 Amendment 4, 22:00 Third Reading")
  bar_vote(tab, "Third Reading")
  expect notices(tab) == twenty_lines("22:00 Third Reading")
}

test "a notice names a vote as it stood before the edit" {
  tab = open_twenty_pairs()
  tab.click("Third Reading")
  tab.click("Remove vote")
  expect notices(tab) == twenty_lines("22:00 Third Reading")
  expect tab.texts(css(".pair .times")) == List<Text>.filled(20, "15:00, 22:00")
}

test "a vote gains its title everywhere once another is moved to its minute" {
  tab = open_tab("/")
  tab.click("The Salt Budget")
  tab.type("Time", "14:30")
  tab.click("Save")
  expect notices(tab).is_empty()
  expect tab.texts(css(".outlook"))
    == ["The 14:30 Eel Fisheries Bill vote would be tied, not carried. Away unpaired: Ada Thorne."]
  expect pairs(tab, "proposed")[0]
    == "Ada Thorne & Gideon Pike: 10:30, 12:15, 14:30 Eel Fisheries Bill"
  expect tab.texts(css(".consequence")) == ["Restores the 14:30 Eel Fisheries Bill result"]
  tab.click("Recall list")
  expect tab.texts(css(".beyond-recall li"))
    == ["Ada Thorne: 10:30, 12:15, 14:30 Eel Fisheries Bill, 14:30 The Salt Budget, 18:30, 21:00"]
}

test "two votes with one title are told apart for a screen reader" {
  tab = open_tab("/")
  tab.click("The Salt Budget")
  tab.type("Title", each("Night Trains Bill", "Night  Trains Bill"))
  tab.click("Save")
  expect tab.name_of(css("th:nth-child(6) .title")) == "18:30 Night Trains Bill"
  tab.click("Positions")
  expect tab.value("Tobias Wren on 18:30 Night Trains Bill")
    != tab.value("Tobias Wren on Ferry Subsidies Bill")
}

test "a long title that's added to a time still fits a phone" {
  tab = open_tab("/")
  tab.resize(360, 740)
  tab.click("Eel Fisheries Bill")
  tab.type("Title", "Eel".repeat(30))
  tab.type("Time", "16:00")
  tab.click("Save")
  expect not tab.overflows_horizontally(css("html"))
  tab.click("Add request")
  expect not tab.overflows_horizontally(css(".misses"))
  tab.click("Cancel")
  tab.click("Recall list")
  expect not tab.overflows_horizontally(css(".beyond-recall"))
}
