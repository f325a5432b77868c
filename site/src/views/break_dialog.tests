import json
import test_tabs { css, open_blank_tab, open_tab, wait }
import ../helpers/actions { go_regardless, on_sheet, read_down_the_votes, set_safety_margin }
import ../helpers/boxes { holds, shows_in_dialog, window_of }
import ../helpers/days { hourly_from_ten, long_pair_day, open_day, open_plain_day }
import ../helpers/readers { cells, counts, notices, on_leave, pairs, results, shown_votes }

with test_tabs

test "breaking a pair shows each vote that it affects, and then does what it showed" {
  tab = open_tab("/")
  tab.click("Confirm all 4")
  tab.click("Break Ada Thorne and Gideon Pike")
  expect tab.texts(css(".impact")) == ["This affects 3 votes, and changes 1 result."]
  fates = "Thorne stays away. Pike is recalled."
  expect shown_votes(tab) == [
    "10:30 Ferry Subsidies Bill", "Carried by 3 (30–27)", "Carried by 2 (30–28)", fates,
    "12:15 Motion to Save the Lighthouses", "Defeated by 3 (26–29)", "Defeated by 2 (27–29)", fates,
    "14:30 Eel Fisheries Bill", "Carried by 1 (29–28)", "Tied (29–29)", fates,
  ]
  expect tab.texts(css("dialog .effect.changed")) == ["Tied (29–29)"]

  tab.click("Break the pair")
  expect results(tab)[..3] == ["Carried by 2", "Defeated by 2", "Tied"]
  expect cells(tab, "Gideon Pike") == ["Recalled No", "Recalled Aye", "Recalled No"]
  expect pairs(tab, "proposed").is_empty() and tab.is_visible("Allow Ada Thorne and Gideon Pike")
}

test "the pair stands if the whip thinks better of it" {
  tab = open_tab("/")
  before = pairs(tab, "confirmed")
  tab.click("Break Bram Okafor and Hana Ruiz")
  expect tab.texts(css(".impact")) == ["This affects 2 votes, and changes no result."]
  tab.click("Keep the pair")
  tab.click("Break Tobias Wren and Marisol Quill")
  tab.press("escape")
  expect tab.count(css("dialog")) == 0 and pairs(tab, "confirmed") == before
}

test "a pair whose member another tab has removed isn't kept apart" {
  (first, second) = (open_tab("/"), open_tab("/"))
  first.click("Break Bram Okafor and Hana Ruiz")
  second.click("Hana Ruiz")
  second.click("Remove member")
  expect first.texts(css(".impact")) == ["This affects 0 votes, and changes no result."]
  first.click("Break the pair")
  expect first.count(css(".kept-apart")) == 0
}

test "a break that would end leave says whose, allows for it in the counts, and leaves a notice" {
  tab = open_tab("/")
  tab.click("Confirm all 4")
  set_safety_margin(tab, "2")
  on_sheet(tab, "Felix Marsh", "Grant leave for 21:00")
  tab.click("Break Ada Thorne and Ivo Castell")
  expect tab.texts(css("dialog .ended")) == ["Leave would end for Felix Marsh."]
  fates = "Thorne stays away. Castell is recalled."
  expect shown_votes(tab) == [
    "18:30 Night Trains Bill",
    "Carried by 2 (29–27)",
    "Carried by 1 (29–28)",
    fates,
    "21:00 Bell-Ringing Hours Order",
    "Carried by 2 (29–27)",
    "Carried by 2 (30–28)",
    "{fates} Marsh's leave ends.",
  ]

  tab.click("Break the pair")
  expect counts(tab)[4..] == ["29–28", "30–28"]
    and cells(tab, "Felix Marsh")[0].starts_with("Recalled")
  expect notices(tab) == ["Leave ended for 1 member", "Felix Marsh is no longer on leave at 21:00."]
  tab.click("Undo")
  expect pairs(tab, "confirmed").has("Ada Thorne & Ivo Castell: 18:30, 21:00")
  expect on_leave(tab) == ["Felix Marsh"] and notices(tab).is_empty()
  tab.click("Redo")
  expect notices(tab).size == 2
}

test "a break names everyone whose leave would end, and each vote's row says whose" {
  tab = open_plain_day()
  go_regardless(tab, "Ann")
  set_safety_margin(tab, "4")
  on_sheet(tab, "Bob", "Grant leave for 19:00")
  on_sheet(tab, "Cy", "Grant leave for 14:00")
  tab.click("Break Ann and Eve")
  expect tab.texts(css("dialog :is(.impact, .ended)"))
    == ["This affects 2 votes, and changes no result.", "Leave would end for Bob, Cy."]
  (now, broken) = ("Carried by 4 (18–14)", "Carried by 4 (19–15)")
  expect shown_votes(tab) == [
    "14:00 Roads Bill",
    now,
    broken,
    "Ann stays away. Eve is recalled. Cy's leave ends.",
    "19:00 Canals Bill",
    now,
    broken,
    "Ann stays away. Eve is recalled. Bob's leave ends.",
  ]
}

test "the question opens at its warning, and the rest can be reached by touch" {
  set_time_limit(120s)
  (width, height, votes) = each((390, 800, 6), (1366, 680, 14))
  tab = open_blank_tab()
  tab.add_touch_screen()
  tab.resize(width, height)
  tab.store(:local, "book", json.encode(long_pair_day(hourly_from_ten(votes), 10 * 60 + 30)))
  tab.visit("/")
  for button in ["Keep the pair", "Break the pair"] {
    expect counts(tab)[0] == "15–14"
    tab.tap("Break Ann and Eve")
    wait(1s)
    expect tab.texts(css(".impact")) == ["This affects {votes} votes, and changes 1 result."]
    expect shown_votes(tab)[..3] == ["10:00 Bill 1", "Carried by 1 (15–14)", "Tied (15–15)"]
    expect shows_in_dialog(tab, css("dialog :is(.impact, tr:has(.changed))"))

    tab.scroll_by(css("dialog"), 0.0, 5000.0)
    wait(1s)
    expect shows_in_dialog(tab, css("dialog .effect", text: "{9 + votes}:00 Bill {votes}"))
    tab.tap(button)
    wait(1s)
  }

  expect counts(tab)[0] == "15–15"
}

test "in any window, and however many votes follow, the question is read from its top" {
  set_time_limit(120s)
  (width, height) = each((1366, 680), (800, 360), (390, 800), (320, 568))
  book = long_pair_day(hourly_from_ten(each(1, 6, 14)), none)
  tab = open_day(book)
  tab.resize(width, height)
  tab.press_in("Break Ann and Eve", "enter")
  wait(1s)
  tab.press("enter")
  expect tab.count(css("dialog")) == 0 and tab.is_disabled("Undo")

  wait(1s)
  tab.press_in("Break Ann and Eve", "enter")
  wait(1s)
  expect shows_in_dialog(tab, css("dialog :is(h2, .impact)"))
  read_down_the_votes(tab, book)
  tab.press("tab")
  expect holds(window_of(width, height), tab.bounding_box(css(":focus")))
  tab.press("enter")
  expect pairs(tab, "confirmed").is_empty()
}
