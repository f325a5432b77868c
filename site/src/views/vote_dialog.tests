import test_tabs { css, open_tab }
import ../helpers/readers { cells, pairs, results }

with test_tabs

test "a new vote takes its place by time, and a confirmed pair doesn't cover it unasked" {
  tab = open_tab("/")
  tab.click("Add vote")
  tab.type("Title", " Goat Census ")
  tab.type("Time", "09:00")
  tab.type("Lantern Party line", "No")
  tab.type("Harbor League line", "Aye")
  tab.click("Save")
  expect tab.texts(css(".vote-card .title"))[..2] == ["Goat Census", "Ferry Subsidies Bill"]
  expect results(tab)[0] == "Defeated by 2"
  expect cells(tab, "Bram Okafor")[0] == "Recalled pair Ruiz?"
}

test "a vote needs a title and a time" {
  tab = open_tab("/")
  tab.click("Add vote")
  tab.type("Title", "  ")
  tab.click("Save")
  expect tab.is_visible("Give the vote a title.")
  tab.type("Title", "Goat Census")
  tab.click("Save")
  expect tab.is_visible("Give the vote a time.")
  tab.click("Cancel")
  expect results(tab).size == 6 and tab.is_disabled("Undo")
}

test "a pair ends for a vote that's barred, moved, agreed on or removed, and the whip is told" {
  tab = open_tab("/")
  tab.click("Ferry Subsidies Bill")
  change = each("bar", "move", "agree", "remove")
  if change == "bar" { tab.click("Pairing is barred") }
  if change == "move" { tab.type("Time", "13:00") }
  if change == "agree" { tab.type("Harbor League line", "Aye") }
  tab.click(if change == "remove" { "Remove vote" } else { "Save" })
  expect tab.is_visible("Bram Okafor and Hana Ruiz are no longer paired at 10:30.")
  expect pairs(tab, "confirmed")[0] == "Bram Okafor & Hana Ruiz: 12:15"
  tab.click("Undo")
  expect pairs(tab, "confirmed")[0] == "Bram Okafor & Hana Ruiz: 10:30, 12:15"
}

test "saving a vote as it was changes nothing" {
  tab = open_tab("/")
  tab.click(each("The Salt Budget", "Motion to Save the Lighthouses"))
  tab.click("Save")
  expect tab.count(css("dialog")) == 0 and tab.is_disabled("Undo")
}

test "a vote that another tab has removed can't be saved" {
  (first, second) = (open_tab("/"), open_tab("/"))
  first.click("The Salt Budget")
  second.click("The Salt Budget")
  second.click("Remove vote")
  first.click("Save")
  expect first.is_visible("That has just been removed in another tab.")
}

test "a form that was left open doesn't lift another tab's bar" {
  (first, second) = (open_tab("/"), open_tab("/"))
  first.click("Night Trains Bill")
  second.click("Night Trains Bill")
  second.click("Pairing is barred")
  second.click("Save")
  first.type("Title", "Night Trains Act")
  first.click("Save")
  expect second.texts(css(".vote-card .when")).has("18:30 No pairs")
}

test "a form that was left open doesn't replace a vote of the next day" {
  (first, second) = (open_tab("/"), open_tab("/"))
  first.click("Ferry Subsidies Bill")
  second.click("Day")
  second.click("Start a new day…")
  second.type("Title", "Friday")
  second.click("Start")
  second.click("Add the first vote")
  second.type("Title", "Goat Census")
  second.type("Time", "09:00")
  second.click("Save")
  first.click(each("Save", "Remove vote"))
  expect second.texts(css(".vote-card .title")) == ["Goat Census"]
}
