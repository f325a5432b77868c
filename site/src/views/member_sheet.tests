import test_tabs { css, open_tab }
import ../helpers { cells, pairs, with_verdict }

with test_tabs

test "a pair can be chosen by hand, from those who are free and on the other side" {
  tab = open_tab("/")
  tab.click("Felix Marsh")
  expect tab.texts(css(".partners b")) == ["Could pair with Ivo Castell"]
  tab.click("Pair with Ivo Castell")
  expect tab.texts(css(".partners b")) == ["Paired with Ivo Castell"]
  tab.click("Close")
  expect with_verdict(tab, "may_leave").has("Felix Marsh")
  expect pairs(tab, "proposed").has("Ada Thorne & Ivo Castell: 18:30")
}

test "shortening a request ends the pair only for the votes that it no longer covers" {
  tab = open_tab("/")
  tab.click("Hana Ruiz")
  tab.click("Edit until 13:00")
  expect tab.value("Reason") == "Late ferry" and tab.value("Leaves at") == ""
  tab.type("Back at", "12:15")
  tab.click("Save")
  expect tab.is_visible("Bram Okafor and Hana Ruiz are no longer paired at 12:15.")
  expect cells(tab, "Hana Ruiz") == ["with Okafor No"]
  expect with_verdict(tab, "in_part") == ["Bram Okafor"]
}

test "a partner is recalled when a request is withdrawn, or its member removed" {
  tab = open_tab("/")
  tab.click("Marisol Quill")
  tab.click(each("Withdraw from 17:30", "Remove member"))
  expect tab.is_visible("Tobias Wren and Marisol Quill are no longer paired at 18:30, 21:00.")
  expect with_verdict(tab, "must_stay").has("Tobias Wren")
  expect cells(tab, "Marisol Quill").is_empty()
}

test "a member keeps their pairs when renamed, but can't take another's name" {
  tab = open_tab("/")
  tab.click("Hana Ruiz")
  tab.type("Name", "Ada Thorne")
  tab.click("Rename")
  expect tab.is_visible("Another member already has that name.")
  tab.type("Name", "Hana Ruiz-Vega")
  tab.click("Rename")
  expect not tab.is_visible("Another member already has that name.")
  expect pairs(tab, "confirmed")[0] == "Bram Okafor & Hana Ruiz-Vega: 10:30, 12:15"
}

test "a request's form opens with all that was entered" {
  tab = open_tab("/")
  tab.click("Ada Thorne")
  tab.click("Edit all day")
  expect tab.is_checked("Goes even without a pair, and can't be recalled")
  tab.click("Cancel")
  tab.click("Cecily Vane")
  tab.click("Edit 12:00–17:00")
  expect tab.value("Leaves at") == "12:00" and tab.value("Back at") == "17:00"
  expect not tab.is_checked("Goes even without a pair, and can't be recalled")
}
