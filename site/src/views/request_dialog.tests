import json
import test_tabs { BrowserTab, css, open_tab }
import ../helpers/days { open_plain_day, open_saved, plain_day }
import ../helpers/readers { cells, pairs, results, with_verdict }

with test_tabs

test "a new member's request finds a partner" {
  tab = open_tab("/")
  tab.click("Add request")
  tab.type("Member", "Petra Sol")
  tab.type("Party", "Harbor League")
  tab.type("Leaves at", "21:00")
  expect tab.texts(css(".misses")) == ["Would miss 1 vote: 21:00."]
  tab.click("Save")
  tab.click("Confirm all 5")
  expect with_verdict(tab, "may_leave").has("Felix Marsh")
  expect with_verdict(tab, "may_leave").has("Petra Sol")

  // Petra Sol has one of the party's 29 seats, and doesn't add a thirtieth.
  expect tab.texts(css(".vote-card .tally"))[5] == "Aye 29 26 No"
}

test "a member who's already named keeps their party, and can ask twice" {
  tab = open_tab("/")
  tab.click("Add request")
  tab.type("Member", "noor haddad ")
  expect tab.value("Party") == "Harbor League"
  tab.type("Leaves at", "16:00")
  tab.type("Back at", "18:30")
  tab.click("Goes even without a pair, and can't be recalled")
  tab.click("Save")
  expect cells(tab, "Noor Haddad") == ["Recalled pair Vane?", "Unpaired No"]
  expect results(tab)[3] == "Carried by 3"
}

test "each mistake is explained, and leaves nothing behind" {
  tab = open_tab("/")
  tab.click("Add request")
  tab.click("Save")
  expect tab.is_visible("Say who is asking.")
  tab.type("Member", "Petra Sol")
  tab.click("Save")
  expect tab.is_visible("Choose their party.")
  tab.type("Party", "Lantern Party")
  tab.type("Leaves at", "12:30")
  tab.type("Back at", "12:30")
  tab.click("Save")
  expect tab.is_visible("They have to be back later than they leave.")
  tab.type("Member", "Hana Ruiz")
  tab.type("Back at", "14:00")
  expect tab.texts(css(".misses")) == ["Would miss no votes."]
  tab.click("Save")
  expect tab.is_visible("They've already asked to be away until 13:00.")
  tab.click("Cancel")
  expect tab.is_disabled("Undo") and pairs(tab, "confirmed").size == 2
}

test "a name with a stray space in it is still that member's" {
  tab = open_tab("/")
  tab.click("Add request")
  tab.type("Member", "Hana  Ruiz")
  expect tab.value("Party") == "Harbor League"
  tab.click("Save")
  expect tab.is_visible("They've already asked to be away until 13:00.")
}

test "a name that shows nothing is blank" {
  tab = open_tab("/")
  tab.click("Add request")
  tab.type("Member", "\u{200b}")
  tab.type("Party", "Harbor League")
  tab.click("Save")
  expect tab.is_visible("Say who is asking.")
}

fn add_red(tab: BrowserTab, name: Str) {
  tab.click("Add request")
  tab.type("Member", name)
  tab.type("Party", "Reds")
  tab.click("Save")
}

test "a curly apostrophe or a Turkish capital doesn't make a second member" {
  (first, again) = each(("Pat O'Neil", "Pat O’Neil"), ("Ali Yılmaz", "ALİ YILMAZ"))
  tab = open_plain_day()
  add_red(tab, first)
  tab.click("Add request")
  tab.type("Member", again)
  tab.click("Save")
  expect tab.is_visible("They've already asked to be away all day.")
  tab.click("Cancel")
  add_red(tab, "Pat O'Neill")
  expect with_verdict(tab, "must_stay") == ["Cy", first, "Pat O'Neill", "Bob", "Flo"]

  tab.click("Positions")
  tab.type("New member", again)
  tab.click("Add member")
  expect tab.is_visible("Another member already has that name.")
}

test "a saved day that has both spellings opens, can be changed, and can start a new day" {
  (first, second) = each(("Pat O'Neil", "Pat O’Neil"), ("Ali Yılmaz", "ALİ YILMAZ"))
  tab = open_saved(json.encode(plain_day()).replace("Cy", first).replace("Di", second))
  tab.click("Add request")
  tab.type("Member", second)
  tab.type("Leaves at", "18:00")
  tab.click("Save")
  expect with_verdict(tab, "must_stay") == [first, second, "Bob", "Flo"]

  tab.click("Day")
  tab.click("Start a new day…")
  tab.type("Title", "Friday")
  tab.click("Keep the members' names")
  tab.click("Start")
  tab.click("Positions")
  expect Set.of(tab.texts(css(".positions button.link")))
    == Set.of(["Ann", "Bob", first, "Eve", "Flo"].map(it => copy it))
}
