import test_tabs { css, open_tab }
import ../helpers/actions { set_own_margin, set_safety_margin }
import ../helpers/readers { spares }

with test_tabs

test "each unbarred vote shows its spare, once the day has a safety margin" {
  tab = open_tab("/")
  tab.click("Confirm all 4")
  expect spares(tab).is_empty()
  set_safety_margin(tab, "2")
  expect spares(tab)
    == ["10:30 Spare 1", "12:15 Spare 1", "14:30 1 short", "18:30 Spare 0", "21:00 Spare 1"]
  tab.click("Undo")
  expect spares(tab).is_empty()
}

// Ada Thorne goes regardless with no pair, and her lobby wins every vote.
test "a vote's own safety margin takes the place of the day's, and outlasts it" {
  tab = open_tab("/")
  set_own_margin(tab, "Ferry Subsidies Bill", "1")
  expect spares(tab) == ["10:30 Spare 1"]
  set_safety_margin(tab, " 999 ")
  expect spares(tab)[..2] == ["10:30 Spare 1", "12:15 997 short"]
  tab.reload()
  tab.click("Ferry Subsidies Bill")
  expect tab.value("Own safety margin") == "1"
  tab.click("Save")
  set_safety_margin(tab, "")
  expect spares(tab) == ["10:30 Spare 1"]
}

test "a safety margin is a whole number from 1 to 999" {
  tab = open_tab("/")
  typed = each("0", "1000", "2.5", "-1", "two", "99999999999999999999")
  if each(true, false) {
    set_safety_margin(tab, typed)
  } else {
    set_own_margin(tab, "Night Trains Bill", typed)
  }

  expect tab.is_visible("A safety margin is a whole number from 1 to 999.")
  tab.click("Cancel")
  expect spares(tab).is_empty() and tab.is_disabled("Undo")
}

test "a new day has no safety margin" {
  tab = open_tab("/")
  set_safety_margin(tab, "2")
  tab.click("Day")
  tab.click("Start a new day…")
  tab.type("Title", "Friday")
  tab.click("Start")
  tab.click("Day")
  tab.click("Safety margin…")
  expect tab.value("Safety margin") == ""
}

test "a safety margin isn't saved over another tab's" {
  (first, second) = (open_tab("/"), open_tab("/"))
  first.click("Day")
  first.click("Safety margin…")
  set_safety_margin(second, "2")
  first.type("Safety margin", "1")
  first.click("Save")
  expect first.count(css("dialog .alert.danger")) == 1 and spares(second)[0] == "10:30 Spare 0"
}
