import test_tabs { css, open_tab }
import ../helpers/readers { cells, pairs, results }

with test_tabs

test "a rebel moves the margin by two, and loses their pair for that vote" {
  tab = open_tab("/")
  tab.click("Positions")
  expect tab.count(css("select.rebel")) == 4
  tab.type("Bram Okafor on Ferry Subsidies Bill", "Rebel No")
  expect tab.is_visible("Bram Okafor and Hana Ruiz are no longer paired at 10:30.")
  tab.click("Pairing")
  expect tab.texts(css(".vote-card .tally"))[0] == "Aye 30 30 No"
  expect tab.texts(css(".vote-card .expected"))[0] == "Full House 31–30"
  expect cells(tab, "Bram Okafor") == ["Recalled Rebel No", "with Ruiz No"]
  expect tab.is_visible("Unpaired absences change 2 results, at 10:30, 14:30.")
}

test "a rebel who hasn't asked to be away can be named, and is counted" {
  tab = open_tab("/")
  tab.click("Positions")
  expect tab.has_text(css(".unnamed"), "other 26 Lantern Party and 24 Harbor League members")
  tab.type("New member", "Petra Sol")
  tab.type("New member's party", "Harbor League")
  tab.click("Add member")
  expect tab.has_text(css(".unnamed"), "other 26 Lantern Party and 23 Harbor League members")
  tab.type("Petra Sol on The Salt Budget", "Abstain")
  tab.click("Pairing")
  expect results(tab)[3] == "Carried by 3" and pairs(tab, "confirmed").size == 2
}

test "adding a member twice adds them once" {
  tab = open_tab("/")
  tab.click("Positions")
  for _ in 0..2 {
    tab.type("New member", "Petra Sol")
    tab.click("Add member")
  }

  expect tab.is_visible("Another member already has that name.")
  expect tab.count(css("button", text: "Petra Sol")) == 1
}
