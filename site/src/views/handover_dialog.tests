import json
import test_tabs { BrowserTab, css, open_blank_tab, open_tab, wait }
import ../helpers/actions { go_regardless, on_sheet, read_down_the_votes, set_safety_margin }
import ../helpers/boxes { holds, shows_in_dialog, window_of }
import ../helpers/days {
  add_absentee, hourly_from_ten, long_pair_day, open_day, open_plain_day, plain_day,
}
import ../helpers/readers {
  counts, notices, on_leave, pairs, recall_lines, results, shown_votes, spares, with_verdict,
}
import ../rules/clock { Span }

with test_tabs

fn begin(tab: BrowserTab, name: Str, partner: Str) {
  tab.click(name)
  tab.click("Hand over the pair with {partner}")
}

fn choose(tab: BrowserTab, colleague: Str) { tab.click(css(".offers b", text: colleague)) }

fn hand(tab: BrowserTab, name: Str, partner: Str, colleague: Str) {
  begin(tab, name, partner)
  choose(tab, colleague)
  tab.click("Hand over")
}

fn offered(tab: BrowserTab) -> List<Text> { tab.texts(css(".offers label")) }

// The time and the member of each line of the recall list.
fn recalls(tab: BrowserTab) -> List<Text> {
  tab.click("Recall list")
  tab.set_printing(true)
  lines = recall_lines(tab).map(it => "{it.time()} {it.member}")
  tab.set_printing(false)
  tab.click("Pairing")
  lines
}

fn expect_quiet(tab: BrowserTab) {
  expect notices(tab).is_empty() and tab.count(css("dialog, .kept-apart, .toast")) == 0
}

test "Wren hands Marsh the one vote that he asked to miss, and the papers follow" {
  tab = open_tab("/")
  tab.click("Confirm all 4")
  begin(tab, "Tobias Wren", "Marisol Quill")

  // Ada Thorne is paired for both votes, and Edda Lind would abstain.
  expect offered(tab) == ["Felix Marsh 21:00"]
  choose(tab, "Felix Marsh")
  tab.click("Hand over")
  expect pairs(tab, "confirmed").filter(it => it.contains("Quill"))
    == ["Tobias Wren & Marisol Quill: 18:30", "Felix Marsh & Marisol Quill: 21:00"]
  expect with_verdict(tab, "may_leave").has("Felix Marsh")
  expect with_verdict(tab, "in_part").has("Tobias Wren") and counts(tab)[5] == "30–27"
  expect_quiet(tab)
  expect recalls(tab).filter(it => it.starts_with("21:00")) == ["21:00 Tobias Wren"]
  tab.click("Slips")
  expect tab.texts(css(".slip[data-member='Marisol Quill'] li")) == [
    "18:30 Night Trains Bill Paired with Tobias Wren",
    "21:00 Bell-Ringing Hours Order Paired with Felix Marsh",
  ]
}

test "colleagues are offered in the board's order, and canceling changes nothing" {
  tab = open_plain_day()
  begin(tab, "Ann", "Eve")
  expect offered(tab) == ["Cy 14:00, 19:00", "Bob 19:00"] and tab.is_disabled("Hand over")
  expect not tab.has_text(css("dialog"), "There's nobody to offer.")
  choose(tab, "Cy")
  if each(true, false) { tab.click("Cancel") } else { tab.press("escape") }
  expect tab.stored(:local, "book") == json.encode(plain_day()) and tab.is_disabled("Undo")
  expect_quiet(tab)

  for name in ["Bob", "Cy"] {
    tab.click(name)
    tab.click("Remove member")
  }

  begin(tab, "Ann", "Eve")
  expect tab.has_text(css("dialog"), "There's nobody to offer.")
  expect tab.texts(css("dialog :is(label, button)")) == ["Cancel"]
}

test "a whole pair is handed over, as one step for Undo, and is saved" {
  tab = open_plain_day()
  hand(tab, "Ann", "Eve", "Cy")
  expect pairs(tab, "confirmed") == ["Cy & Eve: 14:00, 19:00"] and counts(tab) == ["19–14", "19–14"]
  expect with_verdict(tab, "must_stay") == ["Ann", "Bob", "Flo"]
  expect_quiet(tab)
  expect recalls(tab).filter(it => it.ends_with("Ann")) == ["14:00 Ann", "19:00 Ann"]
  tab.click("Slips")
  expect tab.texts(css(".slip h3")) == ["Cy", "Di", "Eve"]
  tab.click("Pairing")

  tab.click("Undo")
  expect pairs(tab, "confirmed") == ["Ann & Eve: 14:00, 19:00"] and tab.is_disabled("Undo")
  expect tab.stored(:local, "book") == json.encode(plain_day())
  tab.click("Redo")
  tab.reload()
  expect pairs(tab, "confirmed") == ["Cy & Eve: 14:00, 19:00"]
}

fn expect_split_with_bob(tab: BrowserTab) {
  expect pairs(tab, "confirmed") == ["Ann & Eve: 14:00", "Bob & Eve: 19:00"]
  expect with_verdict(tab, "in_part") == ["Ann"]
  expect with_verdict(tab, "may_leave") == ["Di", "Bob", "Eve"]
}

test "votes that are handed back join the pair that those two still have" {
  tab = open_plain_day()
  expect pairs(tab, "proposed") == ["Bob & Flo: 19:00"]
  hand(tab, "Ann", "Eve", "Bob")
  expect_split_with_bob(tab)
  expect pairs(tab, "proposed") == ["Ann & Flo: 19:00"]
  hand(tab, "Bob", "Eve", "Ann")
  expect pairs(tab, "confirmed") == ["Ann & Eve: 14:00, 19:00"]
  expect_quiet(tab)
}

test "a member of the opposition can hand over too" {
  tab = open_plain_day()
  begin(tab, "Eve", "Ann")
  expect tab.is_visible("Hand over Eve's place with Ann") and offered(tab) == ["Flo 19:00"]
  choose(tab, "Flo")
  tab.click("Hand over")
  expect pairs(tab, "confirmed") == ["Ann & Eve: 14:00", "Ann & Flo: 19:00"]
  expect with_verdict(tab, "may_leave").has("Ann") and with_verdict(tab, "in_part") == ["Eve"]
  expect recalls(tab).filter(it => it.ends_with("Eve")) == ["19:00 Eve"]
}

test "the new pair is confirmed even if it was kept apart" {
  tab = open_plain_day()
  tab.click("Break Ann and Eve")
  tab.click("Break the pair")
  on_sheet(tab, "Cy", "Pair with Eve")
  expect tab.texts(css(".kept-apart span")) == ["Ann and Eve"]
  hand(tab, "Cy", "Eve", "Ann")
  expect pairs(tab, "confirmed") == ["Ann & Eve: 14:00, 19:00"]
  expect_quiet(tab)
}

fn warnings(tab: BrowserTab) -> List<Text> { tab.texts(css(".warnings p")) }

test "a handover says first which result it would upset or restore" {
  tab = open_tab("/")
  tab.click("Confirm all 4")
  tab.click("Break Cecily Vane and Ivo Castell")
  tab.click("Break the pair")
  begin(tab, "Ada Thorne", "Gideon Pike")
  expect offered(tab) == ["Cecily Vane 14:30"] and warnings(tab).is_empty()
  choose(tab, "Cecily Vane")
  expect warnings(tab) == ["Leaves the 14:30 vote tied"]
  tab.click("Hand over")
  expect results(tab)[2] == "Tied"

  begin(tab, "Cecily Vane", "Gideon Pike")
  choose(tab, "Ada Thorne")
  expect warnings(tab) == ["Restores the 14:30 result"]
  tab.click("Hand over")
  expect results(tab)[2] == "Carried by 1"
}

test "a handover shows first the count that it would move, though the result stands" {
  tab = open_tab("/")
  tab.click("Confirm all 4")
  set_safety_margin(tab, "3")
  saved = tab.stored(:local, "book")
  begin(tab, "Ada Thorne", "Ivo Castell")
  expect shown_votes(tab).is_empty()
  choose(tab, "Felix Marsh")
  expect shown_votes(tab) == [
    "21:00 Bell-Ringing Hours Order",
    "Carried by 3 (30–27)",
    "Carried by 2 (29–27)",
    "Thorne stays away.",
  ]
  tab.click("Cancel")
  expect tab.stored(:local, "book") == saved
}

test "a handover shows each vote that the chosen colleague would take over" {
  tab = open_plain_day()
  begin(tab, "Ann", "Eve")
  choose(tab, "Cy")
  steady = "Carried by 5 (19–14)"
  expect shown_votes(tab) == [
    "14:00 Roads Bill", steady, steady, "Ann is recalled.",
    "19:00 Canals Bill", steady, steady, "Ann is recalled.",
  ]
  tab.click("Cancel")
  set_safety_margin(tab, "3")
  on_sheet(tab, "Bob", "Grant leave for 19:00")
  begin(tab, "Ann", "Eve")
  choose(tab, "Bob")
  expect shown_votes(tab)
    == ["19:00 Canals Bill", "Carried by 4 (18–14)", steady, "Ann is recalled."]
}

// Bob's leave has used up the spare at 19:00.
fn open_with_bob_on_leave() -> BrowserTab {
  tab = open_plain_day()
  set_safety_margin(tab, "4")
  on_sheet(tab, "Bob", "Grant leave for 19:00")
  expect spares(tab) == ["14:00 Spare 1", "19:00 Spare 0"]
  tab
}

test "the new pair replaces the colleague's leave, with no warning or notice" {
  tab = open_with_bob_on_leave()
  begin(tab, "Ann", "Eve")
  choose(tab, "Bob")
  expect warnings(tab).is_empty()
  tab.click("Hand over")
  expect_split_with_bob(tab)
  expect on_leave(tab).is_empty() and spares(tab)[1] == "19:00 Spare 1"
  expect_quiet(tab)
}

test "a member who goes regardless may end others' leave, with a warning and then a notice" {
  tab = open_with_bob_on_leave()
  go_regardless(tab, "Ann")
  begin(tab, "Ann", "Eve")
  choose(tab, "Cy")
  expect warnings(tab) == ["Leave would end for Bob."]
  choose(tab, "Bob")
  expect warnings(tab).is_empty()
  choose(tab, "Cy")
  tab.click("Hand over")
  expect notices(tab) == ["Leave ended for 1 member", "Bob is no longer on leave at 19:00."]
  expect on_leave(tab).is_empty() and counts(tab) == ["18–14", "18–14"]

  tab.click("Undo")
  expect pairs(tab, "confirmed") == ["Ann & Eve: 14:00, 19:00"] and on_leave(tab) == ["Bob"]
  expect_quiet(tab)
}

test "a handover warns of each result that it would upset, and then of the leave" {
  tab = open_plain_day()
  tab.click("Day")
  tab.click("Title and parties…")
  tab.type("Government seats", "16")
  tab.click("Save")
  go_regardless(tab, "Ann")
  set_safety_margin(tab, "1")
  on_sheet(tab, "Flo", "Grant leave for 19:00")
  begin(tab, "Ann", "Eve")
  choose(tab, "Cy")
  expect warnings(tab)
    == ["Leaves the 14:00 vote tied", "Leaves the 19:00 vote tied", "Leave would end for Flo."]
  expect shown_votes(tab) == [
    "14:00 Roads Bill",
    "Carried by 1 (15–14)",
    "Tied (14–14)",
    "Ann stays away.",
    "19:00 Canals Bill",
    "Carried by 2 (15–13)",
    "Tied (14–14)",
    "Ann stays away. Flo's leave ends.",
  ]
}

test "no leave ends for a partner who goes regardless, since they're never without a pair" {
  tab = open_with_bob_on_leave()
  go_regardless(tab, "Ann")
  hand(tab, "Eve", "Ann", "Flo")
  expect on_leave(tab) == ["Bob"] and spares(tab)[1] == "19:00 Spare 0"
  expect_quiet(tab)
}

test "the offers follow another tab's pairs, and only what's shown is handed over" {
  first = open_plain_day()
  second = open_tab("/")
  begin(first, "Ann", "Eve")
  choose(first, "Bob")
  on_sheet(second, "Bob", "Pair with Flo")
  expect offered(first) == ["Cy 14:00, 19:00"] and first.is_disabled("Hand over")
  choose(first, "Cy")
  hand(second, "Bob", "Flo", "Cy")
  expect offered(first) == ["Cy 14:00", "Bob 19:00"]
  first.click("Hand over")
  expect pairs(second, "confirmed") == ["Cy & Eve: 14:00", "Ann & Eve: 19:00", "Cy & Flo: 19:00"]
}

test "two tabs can't both hand over one place" {
  first = open_plain_day()
  second = open_tab("/")
  begin(first, "Ann", "Eve")
  choose(first, "Bob")
  hand(second, "Ann", "Eve", "Cy")
  expect first.is_visible("This pair has ended")
  expect first.texts(css("dialog :is(label, button)")) == ["Cancel"]
  first.click("Cancel")
  expect pairs(first, "confirmed") == ["Cy & Eve: 14:00, 19:00"]
}

// Presses Tab until the control has the focus.
fn reach(tab: BrowserTab, control: Str) {
  for _ in 0..30 {
    if tab.is_focused(control) { return }
    tab.press("tab")
  }

  expect tab.is_focused(control)
}

fn expect_dialog_fits(tab: BrowserTab, width: Int, height: Int) {
  expect not tab.overflows_horizontally(css("dialog"))
  for box in tab.bounding_boxes(css("dialog :is(h2, .offers, footer), dialog :focus")) {
    expect holds(window_of(width, height), box)
  }
}

test "a place can be handed over and back by keyboard alone" {
  set_time_limit(120s)
  tab = open_plain_day()
  tab.resize(1366, 680)
  for (name, key, colleague) in [("Ann", "down", "Bob 19:00"), ("Bob", "space", "Ann 19:00")] {
    for control in [name, "Hand over the pair with Eve"] {
      reach(tab, control)
      tab.press("enter")
    }

    tab.press(key)
    expect tab.is_focused(colleague) and tab.is_checked(colleague)
    expect_dialog_fits(tab, 1366, 680)
    reach(tab, "Hand over")
    tab.press("enter")
    expect tab.is_focused(name)
    if name == "Ann" { expect_split_with_bob(tab) }
  }

  expect pairs(tab, "confirmed") == ["Ann & Eve: 14:00, 19:00"]
}

test "a place can be handed over and back by touch, on a phone" {
  set_time_limit(120s)
  tab = open_blank_tab()
  tab.add_touch_screen()
  tab.resize(390, 800)
  tab.store(:local, "book", json.encode(plain_day()))
  tab.visit("/")
  for (name, colleague) in [("Ann", "Bob"), ("Bob", "Ann")] {
    tab.tap(name)
    expect not tab.overflows_horizontally(css("dialog"))
    tab.tap("Hand over the pair with Eve")
    tab.tap(css(".offers b", text: colleague))
    expect_dialog_fits(tab, 390, 800)
    tab.tap("Hand over")
    if name == "Ann" { expect_split_with_bob(tab) }
  }

  expect pairs(tab, "confirmed") == ["Ann & Eve: 14:00, 19:00"]
}

test "a long list of colleagues scrolls, and its buttons stay in view" {
  set_time_limit(120s)
  (width, height) = each((1366, 680), (390, 800))
  var book = plain_day()
  var day = copy book.sitting
  for i in 1..=16 {
    name = "The Honourable Member for District {i}"
    _ = add_absentee(edit day, name, :government, Span { leaves: 18 * 60 })
  }

  book.revise(day)
  tab = open_day(book)
  tab.resize(width, height)
  begin(tab, "Ann", "Eve")
  for _ in 0..17 { tab.press("down") }
  expect_dialog_fits(tab, width, height)
  (list, row) = (tab.bounding_box(css(".offers")), tab.bounding_box(css("label:has(:checked)")))
  expect row.y >= list.y and row.y + row.height <= list.y + list.height + 1.0
  tab.press("enter")
  expect pairs(tab, "confirmed")[1] == "The Honourable Member for District 16 & Eve: 19:00"
}

test "a choice's warnings are in view, however many colleagues and votes there are" {
  set_time_limit(120s)
  (width, height, votes) = each((1366, 680, 14), (390, 800, 14), (320, 568, 6), (800, 360, 6))
  var book = long_pair_day(hourly_from_ten(votes), none)
  var day = copy book.sitting
  for i in 1..=each(2, 15) { _ = add_absentee(edit day, "Red {i}", :government) }
  book.revise(day)
  tab = open_day(book)
  tab.resize(width, height)
  begin(tab, "Ann", "Eve")

  // This chooses from the foot of the list. Cy is at its head, and would change no result.
  for _ in 0..2 {
    tab.press("up")
    wait(1s)
    expect warnings(tab).size == votes and shows_in_dialog(tab, css(".warnings p"))
  }

  expect not tab.overflows_horizontally(css("dialog"))
  reach(tab, "Hand over")
  read_down_the_votes(tab, book)
  tab.press("enter")
  expect results(tab) == List.filled(votes, "Tied")
}

test "random clicking and typing breaks nothing, from the offer of a handover" {
  set_time_limit(120s)
  tab = open_with_bob_on_leave()
  go_regardless(tab, "Ann")
  begin(tab, "Ann", "Eve")
  choose(tab, each("Bob", "Cy"))
  tab.run_random_steps(30)
}
