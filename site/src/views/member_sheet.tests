import test_tabs { BrowserTab, css, open_tab }
import ../helpers/actions { add_eve, on_sheet, set_safety_margin }
import ../helpers/days { open_full_day, open_roomy_day }
import ../helpers/readers { cells, counts, notices, on_leave, pairs, spares, with_verdict }

with test_tabs

test "a pair can be chosen by hand, from those who are free and on the other side" {
  tab = open_tab("/")
  tab.click("Felix Marsh")
  expect tab.texts(css(".partners b")) == ["Could pair with Ivo Castell"]
  tab.click("Pair with Ivo Castell")
  expect tab.texts(css(".partners b")) == ["Paired with Ivo Castell"]
  tab.click("Close")
  expect with_verdict(tab, "may_leave").has("Felix Marsh")
  expect pairs(tab, "proposed").has("Ada Thorne & Ivo Castell: 18:30")
}

test "shortening a request ends the pair only for the votes that it no longer covers" {
  tab = open_tab("/")
  tab.click("Hana Ruiz")
  tab.click("Edit until 13:00")
  expect tab.value("Reason") == "Late ferry" and tab.value("Leaves at") == ""
  tab.type("Back at", "12:15")
  tab.click("Save")
  expect tab.is_visible("Bram Okafor and Hana Ruiz are no longer paired at 12:15.")
  expect cells(tab, "Hana Ruiz") == ["with Okafor No"]
  expect with_verdict(tab, "in_part") == ["Bram Okafor"]
}

test "a partner is recalled when a request is withdrawn, or its member removed" {
  tab = open_tab("/")
  tab.click("Marisol Quill")
  tab.click(each("Withdraw from 17:30", "Remove member"))
  expect tab.is_visible("Tobias Wren and Marisol Quill are no longer paired at 18:30, 21:00.")
  expect with_verdict(tab, "must_stay").has("Tobias Wren")
  expect cells(tab, "Marisol Quill").is_empty()
}

test "a member keeps their pairs when renamed, but can't take another's name" {
  tab = open_tab("/")
  tab.click("Hana Ruiz")
  tab.type("Name", "Ada Thorne")
  tab.click("Rename")
  expect tab.is_visible("Another member already has that name.")
  tab.type("Name", "Hana Ruiz-Vega")
  tab.click("Rename")
  expect not tab.is_visible("Another member already has that name.")
  expect pairs(tab, "confirmed")[0] == "Bram Okafor & Hana Ruiz-Vega: 10:30, 12:15"
}

test "a request's form opens with all that was entered" {
  tab = open_tab("/")
  tab.click("Ada Thorne")
  tab.click("Edit all day")
  expect tab.is_checked("Goes even without a pair, and can't be recalled")
  tab.click("Cancel")
  tab.click("Cecily Vane")
  tab.click("Edit 12:00–17:00")
  expect tab.value("Leaves at") == "12:00" and tab.value("Back at") == "17:00"
  expect not tab.is_checked("Goes even without a pair, and can't be recalled")
}

// What a member's sheet says of leave, for each vote that they asked to miss.
fn leave_of(tab: BrowserTab, name: Str) -> List<Text> {
  tab.click(name)
  lines = tab.texts(css("dialog .leave :is(small, button)"))
  tab.click("Close")
  lines
}

test "leave is granted by hand until the spare runs out, and the losers' takes none of it" {
  tab = open_roomy_day()
  expect spares(tab) == ["14:00 Spare 2", "19:00 Spare 2"]
  add_eve(tab)
  on_sheet(tab, "Eve", "Grant leave for 19:00")
  expect counts(tab)[1] == "20–14" and spares(tab)[1] == "19:00 Spare 2"
  for name in ["Bob", "Cy"] { on_sheet(tab, name, "Grant leave for 19:00") }
  expect counts(tab) == ["20–15", "18–14"] and spares(tab)[1] == "19:00 Spare 0"
  expect tab.count(css("th:nth-child(3) circle.away")) == 3
  expect cells(tab, "Cy") == ["On leave Aye"]
    and with_verdict(tab, "may_leave") == ["Bob", "Cy", "Eve"]
  expect leave_of(tab, "Cy") == ["On leave.", "Withdraw"]
  expect leave_of(tab, "Di") == ["No leave: this vote would be 1 short of its safety margin."]
  expect leave_of(tab, "Ann")[..2] == ["Recalled, but can have leave.", "Grant"]

  on_sheet(tab, "Cy", "Withdraw leave for 19:00")
  expect counts(tab)[1] == "19–14" and on_leave(tab) == ["Bob", "Eve"] and notices(tab).is_empty()
}

test "a pair takes the place of its members' leave, and breaking it doesn't bring that back" {
  tab = open_full_day()
  on_sheet(tab, "Bob", "Pair with Eve")
  expect notices(tab).is_empty() and on_leave(tab) == ["Cy"]
  expect counts(tab)[1] == "18–14" and spares(tab)[1] == "19:00 Spare 1"
  tab.click("Break Bob and Eve")
  tab.click("Break the pair")
  expect with_verdict(tab, "must_stay") == ["Ann", "Bob", "Di", "Eve"] and on_leave(tab) == ["Cy"]
  expect counts(tab)[1] == "19–15" and notices(tab).is_empty()
}

test "a member's sheet says why they can't have leave" {
  tab = open_tab("/")
  tab.click("Confirm all 4")
  expect leave_of(tab, "Felix Marsh") == ["No leave: this vote has no safety margin."]
  set_safety_margin(tab, "2")
  paired = "Needs no leave: they're paired."
  expect leave_of(tab, "Cecily Vane") == [paired, paired, "No leave: this vote is barred."]
  expect leave_of(tab, "Edda Lind") == ["Needs no leave: they would abstain."]
  expect leave_of(tab, "Ada Thorne")[3] == "No leave: they go regardless."
}

test "a double click grants leave, and doesn't withdraw it again" {
  tab = open_roomy_day()
  tab.resize(1366, 680)
  tab.click("Bob")
  tab.double_click("Grant leave for 19:00")
  expect tab.is_visible("Withdraw leave for 19:00")
}

test "two tabs can't both use the last of a spare" {
  first = open_roomy_day()
  on_sheet(first, "Bob", "Grant leave for 19:00")
  second = open_tab("/")
  first.click("Cy")
  expect first.is_visible("Grant leave for 19:00")
  on_sheet(second, "Di", "Grant leave for 19:00")
  expect not first.is_visible("Grant leave for 19:00")
  first.click("Close")
  expect on_leave(first) == ["Bob", "Di"] and first.is_disabled("Undo")
}
