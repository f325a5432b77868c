import test_tabs { BrowserTab, css, open_tab }
import ../helpers/actions { set_safety_margin }
import ../helpers/days { open_full_day }
import ../helpers/readers { counts, notices, on_leave, pairs, results, with_verdict }

with test_tabs

fn choose(tab: BrowserTab, item: Str) {
  tab.click("Day")
  tab.click(item)
}

fn ask(tab: BrowserTab, name: Str, party: Str) {
  tab.click("Add request")
  tab.type("Member", name)
  tab.type("Party", party)
  tab.click("Save")
}

test "a day can be entered from nothing" {
  tab = open_tab("/")
  choose(tab, "Start a new day…")
  tab.type("Title", "Friday")
  tab.type("Government", "Owls")
  tab.type("Government seats", "2")
  tab.type("Opposition seats", "1")
  tab.click("Start")
  expect tab.is_visible("Nobody has asked to be away")
  tab.click("Add the first vote")
  tab.type("Title", "Goat Census")
  tab.type("Time", "00:00")
  tab.click("Save")
  ask(tab, "Ann", "Owls")
  ask(tab, "Bo", "Harbor League")
  tab.click("Confirm Ann and Bo")
  expect tab.texts(css(".tally")) == ["Aye 1 0 No"]
    and with_verdict(tab, "may_leave") == ["Ann", "Bo"]
  ask(tab, "Cy", "Harbor League")
  expect tab.is_visible("Harbor League has 1 named member already, and each member needs a seat.")
}

test "a new day can keep the members, and every screen says that it's empty" {
  tab = open_tab("/")
  choose(tab, "Start a new day…")
  tab.type("Title", "Friday")
  tab.click("Keep the members' names")
  tab.click("Start")
  expect pairs(tab, "confirmed").is_empty()
  tab.click("Positions")
  expect tab.is_visible("Ada Thorne")
  tab.click("Slips")
  expect tab.is_visible("0 permission slips") and tab.is_disabled("Print slips")
  tab.click("Recall list")
  expect tab.is_visible("Nobody needs to be recalled.")
}

test "the seats can change, but not to fewer than the members who are named" {
  tab = open_tab("/")
  choose(tab, "Title and parties…")
  tab.type("Government seats", "0")
  tab.click("Save")
  expect tab.is_visible("A party has 1 to 999 seats.")
  tab.type("Government seats", "5")
  tab.click("Save")
  expect tab.is_visible("Lantern Party has 6 named members already, and each member needs a seat.")
  tab.type("Government seats", "40")
  tab.click("Save")
  expect results(tab)[0] == "Carried by 10" and pairs(tab, "confirmed").size == 2
}

test "a day that was downloaded can be opened again" {
  tab = open_tab("/")
  tab.click("Confirm all 4")
  tab.click("Download this day")
  [saved] = tab.downloads() else panic("one file should have been downloaded")
  choose(tab, "Load the example…")
  tab.click("Cancel")
  expect pairs(tab, "confirmed").size == 6
  choose(tab, "Load the example…")
  tab.click("Replace")
  expect pairs(tab, "confirmed").size == 2
  tab.add_file("day.json", "application/json", saved.body)
  tab.type(css("input[type=file]"), "day.json")
  tab.click("Replace")
  expect pairs(tab, "confirmed").size == 6
}

test "a file that isn't a day is turned away" {
  tab = open_tab("/")
  tab.add_file("notes.json", "application/json", "[1, 2]".bytes)
  tab.type(css("input[type=file]"), "notes.json")
  expect tab.is_visible("That file isn't a saved day, or it breaks the rules of pairing or leave.")
  expect tab.is_disabled("Undo")
}

test "a day's file keeps its leave in order, and is refused if that leave isn't safe" {
  tab = open_full_day()
  tab.click("Download this day")
  [saved] = tab.downloads() else panic("one file should have been downloaded")
  choose(tab, "Start a new day…")
  tab.type("Title", "Friday")
  tab.click("Start")
  tab.add_file("day.json", "application/json", saved.body)
  tab.type(css("input[type=file]"), "day.json")
  tab.click("Replace")
  expect counts(tab)[1] == "18–14" and notices(tab).is_empty()
  set_safety_margin(tab, "4")
  expect notices(tab) == ["Leave ended for 1 member", "Cy is no longer on leave at 19:00."]

  open = tab.stored(:local, "book")
  unsafe = saved.body.replace(`"safety_margin":3`, `"safety_margin":4`)
  tab.add_file("unsafe.json", "application/json", unsafe)
  tab.type(css("input[type=file]"), "unsafe.json")
  expect tab.is_visible("That file isn't a saved day, or it breaks the rules of pairing or leave.")
  expect tab.stored(:local, "book") == open and on_leave(tab) == ["Bob", "Eve"]
}
