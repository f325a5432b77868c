import json
import test_tabs { css, open_tab }
import ./helpers { pairs }

with test_tabs

test "the day is still there after a reload" {
  tab = open_tab("/")
  tab.click("Confirm Ada Thorne and Gideon Pike")
  tab.click("Decline Cecily Vane and Noor Haddad")
  before = tab.texts(css("main"))
  tab.reload()
  expect tab.texts(css("main")) == before and pairs(tab, "confirmed").size == 3
}

test "each change is one step for Undo and Redo" {
  tab = open_tab("/")
  expect tab.is_disabled("Undo") and tab.is_disabled("Redo")
  tab.click("Confirm all 4")
  tab.click("Break Bram Okafor and Hana Ruiz")
  tab.click("Break the pair")
  expect pairs(tab, "confirmed").size == 5
  tab.click("Undo")
  expect pairs(tab, "confirmed").size == 6
  tab.press("ctrl+z")
  expect pairs(tab, "confirmed").size == 2 and tab.is_disabled("Undo")
  tab.press("ctrl+shift+z")
  expect pairs(tab, "confirmed").size == 6
}

test "two tabs share the day, and neither can undo the other's work" {
  (first, second) = (open_tab("/"), open_tab("/"))
  first.click("Confirm Ada Thorne and Gideon Pike")
  second.click("Confirm Cecily Vane and Noor Haddad")
  expect pairs(first, "confirmed").size == 4 and pairs(second, "confirmed").size == 4
  expect first.is_disabled("Undo")
}

test "a saved day that breaks a rule isn't loaded" {
  saved = json.encode(example.day())
  first = copy example.day().pairings[0]
  first_pairing = json.fill(
    `{"pair":{"government":?,"opposition":?},"vote":?}`,
    Int(first.pair.government),
    Int(first.pair.opposition),
    Int(first.vote),
  )
  damaged = each(
    saved.replace(first_pairing, "{first_pairing},{first_pairing}"),
    saved.replace(`"opposition_line":"no"`, `"opposition_line":"aye"`),
    saved.replace(`"is_barred":false`, `"is_barred":true`),
    saved.replace(`"seats":32`, `"seats":2`),
    saved.replace("Edda Lind", "Ada Thorne"),
  )

  tab = open_tab("/")
  tab.store(:local, "book", damaged)
  tab.reload()
  expect tab.is_visible("The saved day couldn't be read, so this is the example.")
}
