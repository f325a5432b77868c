import test_tabs { css, open_tab }
import ../helpers { cells, counts, notices, on_leave, on_sheet, pairs, results, set_safety_margin }

with test_tabs

test "breaking a pair shows each vote that it affects, and then does what it showed" {
  tab = open_tab("/")
  tab.click("Confirm all 4")
  tab.click("Break Ada Thorne and Gideon Pike")
  expect tab.texts(css(".impact")) == ["This affects 3 votes, and changes 1 result."]
  fates = "Thorne stays away. Pike is recalled."
  expect tab.texts(css("dialog .effect")) == [
    "10:30 Ferry Subsidies Bill", "Carried by 3 (30–27)", "Carried by 2 (30–28)", fates,
    "12:15 Motion to Save the Lighthouses", "Defeated by 3 (26–29)", "Defeated by 2 (27–29)", fates,
    "14:30 Eel Fisheries Bill", "Carried by 1 (29–28)", "Tied (29–29)", fates,
  ]
  expect tab.texts(css("dialog .effect.changed")) == ["Tied (29–29)"]

  tab.click("Break the pair")
  expect results(tab)[..3] == ["Carried by 2", "Defeated by 2", "Tied"]
  expect cells(tab, "Gideon Pike") == ["Recalled No", "Recalled Aye", "Recalled No"]
  expect pairs(tab, "proposed").is_empty() and tab.is_visible("Allow Ada Thorne and Gideon Pike")
}

test "the pair stands if the whip thinks better of it" {
  tab = open_tab("/")
  before = pairs(tab, "confirmed")
  tab.click("Break Bram Okafor and Hana Ruiz")
  expect tab.texts(css(".impact")) == ["This affects 2 votes, and changes no result."]
  tab.click("Keep the pair")
  tab.click("Break Tobias Wren and Marisol Quill")
  tab.press("escape")
  expect tab.count(css("dialog")) == 0 and pairs(tab, "confirmed") == before
}

test "a pair whose member another tab has removed isn't kept apart" {
  (first, second) = (open_tab("/"), open_tab("/"))
  first.click("Break Bram Okafor and Hana Ruiz")
  second.click("Hana Ruiz")
  second.click("Remove member")
  expect first.texts(css(".impact")) == ["This affects 0 votes, and changes no result."]
  first.click("Break the pair")
  expect first.count(css(".kept-apart")) == 0
}

test "a break that would end leave says whose, allows for it in the counts, and leaves a notice" {
  tab = open_tab("/")
  tab.click("Confirm all 4")
  set_safety_margin(tab, "2")
  on_sheet(tab, "Felix Marsh", "Grant leave for 21:00")
  tab.click("Break Ada Thorne and Ivo Castell")
  expect tab.texts(css("dialog .ended")) == ["Leave would end for Felix Marsh."]
  fates = "Thorne stays away. Castell is recalled."
  expect tab.texts(css("dialog .effect")) == [
    "18:30 Night Trains Bill",
    "Carried by 2 (29–27)",
    "Carried by 1 (29–28)",
    fates,
    "21:00 Bell-Ringing Hours Order",
    "Carried by 2 (29–27)",
    "Carried by 2 (30–28)",
    "{fates} Marsh's leave ends.",
  ]

  tab.click("Break the pair")
  expect counts(tab)[4..] == ["29–28", "30–28"]
    and cells(tab, "Felix Marsh")[0].starts_with("Recalled")
  expect notices(tab) == ["Leave ended for 1 member", "Felix Marsh is no longer on leave at 21:00."]
  tab.click("Undo")
  expect pairs(tab, "confirmed").has("Ada Thorne & Ivo Castell: 18:30, 21:00")
  expect on_leave(tab) == ["Felix Marsh"] and notices(tab).is_empty()
  tab.click("Redo")
  expect notices(tab).size == 2
}
