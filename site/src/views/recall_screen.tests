import test_tabs { BrowserTab, css, open_tab }
import ../helpers/readers { recall_lines }

with test_tabs

fn lines(tab: BrowserTab) -> List<Text> {
  recall_lines(tab)
    .map(it => [it.vote, it.member, it.party, it.position, it.why, it.margin].join(" | "))
}

test "the list has everyone who must come to a vote that they asked to miss" {
  tab = open_tab("/")
  tab.click("Confirm all 4")
  tab.click("Recall list")
  expect lines(tab) == [
    "16:00 The Salt Budget | Cecily Vane | Lantern Party | Aye | Pairing is barred | Carried by 2",
    "16:00 The Salt Budget | Ivo Castell | Harbor League | No | Pairing is barred | Carried by 2",
    "21:00 Bell-Ringing Hours Order | Felix Marsh | Lantern Party | Aye | No pair | Carried by 3",
  ]
  expect tab.texts(css(".beyond-recall li")) == ["Ada Thorne: 16:00"]
}

test "a member whose pair is only proposed is still recalled" {
  tab = open_tab("/")
  tab.click("Recall list")
  expect tab.is_visible("12 recalls")
  expect lines(tab)[0]
    == "10:30 Ferry Subsidies Bill | Gideon Pike | Harbor League | No | Pair not confirmed | Carried by 2"
}

test "breaking a pair recalls both its members" {
  tab = open_tab("/")
  tab.click("Confirm all 4")
  tab.click("Break Cecily Vane and Noor Haddad")
  tab.click("Break the pair")
  tab.click("Recall list")
  expect recall_lines(tab).filter(it => it.time() == "12:15").map(it => it.member)
    == ["Cecily Vane", "Noor Haddad"]
}

test "the printed list fits the width of the paper" {
  tab = open_tab("/")
  tab.click("Recall list")
  tab.resize(700, 1000)
  tab.set_printing(true)
  expect not tab.overflows_horizontally(css("html"))
}

test "a recalled rebel is listed with their own position" {
  tab = open_tab("/")
  tab.click("Break Tobias Wren and Marisol Quill")
  tab.click("Break the pair")
  tab.click("Recall list")
  expect lines(tab)
    .has("18:30 Night Trains Bill | Tobias Wren | Lantern Party | No | No pair | Carried by 1")
}

test "the printed list warns of an upset result, for as long as there is one" {
  warning = "The 14:30 vote would be tied, not carried. Away unpaired: Ada Thorne."
  tab = open_tab("/")
  tab.click("Recall list")
  expect tab.texts(css(".outlook")) == [warning]
  tab.set_printing(true)
  expect tab.texts(css(".outlook")) == [warning]
  tab.set_printing(false)
  tab.click("Pairing")
  tab.click("Confirm all 4")
  tab.click("Recall list")
  tab.set_printing(true)
  expect tab.texts(css(".outlook")).is_empty()
}
