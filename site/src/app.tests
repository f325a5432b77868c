import test_tabs { BoundingBox, BrowserTab, css, open_tab }
import ./helpers/actions { bar_vote, save_from_other_tab, set_safety_margin }
import ./helpers/boxes { holds, window_of }
import ./helpers/days { busy_day, open_full_day, open_twenty_pairs }
import ./helpers/readers { counts, on_leave, recall_lines, results, with_verdict }

with test_tabs

// The parties have 32 and 29 seats. Ada Thorne is away unpaired all day, and two pairs are
// confirmed.
test "each vote shows its head count and its result" {
  tab = open_tab("/")
  expect tab.texts(css(".vote-card time")) == ["10:30", "12:15", "14:30", "16:00", "18:30", "21:00"]
  expect tab.texts(css(".vote-card .tally")) == [
    "Aye 30 28 No", "Aye 28 30 No", "Aye 30 30 No", "Aye 31 29 No", "Aye 29 28 No", "Aye 30 28 No",
  ]
  expect tab.texts(css(".vote-card .result"))
    == ["Carried by 2", "Defeated by 2", "Tied", "Carried by 2", "Carried by 1", "Carried by 2"]
  expect tab.texts(css(".upset .expected")) == ["Full House 31–30"]
  expect tab.texts(css(".vote-card .expected"))[0] == "Full House 32–29"
}

test "the example in README.md runs as shown" {
  tab = open_tab("/")
  expect tab.is_visible("5 of 11 members may leave") and counts(tab)[2] == "30–30"
  expect tab.is_visible("The 14:30 vote would be tied, not carried. Away unpaired: Ada Thorne.")

  tab.click("Confirm all 4")
  expect tab.is_visible("7 of 11 members may leave") and counts(tab)[2] == "29–28"
  expect with_verdict(tab, "must_stay") == ["Felix Marsh"] and counts(tab)[5] == "30–27"

  tab.click("Set a safety margin")
  tab.type("Safety margin", "2")
  tab.click("Save")
  tab.click("Grant leave to Felix Marsh")
  expect tab.is_visible("8 of 11 members may leave") and counts(tab)[5] == "29–27"

  tab.click("Slips")
  expect tab.is_visible("11 permission slips") and tab.is_enabled("Print slips")
  expect tab.texts(css(".slip:has(.partial) h3")) == ["Ada Thorne", "Cecily Vane", "Ivo Castell"]
  expect tab.texts(css(".withheld time")) == ["16:00", "16:00", "16:00"]

  tab.click("Recall list")
  expect tab.is_visible("2 recalls") and tab.is_enabled("Print recall list")
  expect recall_lines(tab).map(it => "{it.time()} {it.member}")
    == ["16:00 Cecily Vane", "16:00 Ivo Castell"]
  expect tab.texts(css(".beyond-recall li")) == ["Ada Thorne: 16:00"]
}

test "the picture of a vote has a dot for each head" {
  tab = open_tab("/")
  expect tab.count(css(".upset circle")) == 61
  expect tab.count(css(".upset circle.government.aye:not(.away)")) == 30
  expect tab.count(css(".upset circle.government.no")) == 1
  expect tab.count(css(".upset circle.opposition.no")) == 29
  expect tab.count(css(".upset circle.away")) == 1
}

test "every screen fits a phone" {
  tab = open_tab("/")
  tab.resize(360, 740)
  for screen in ["Positions", "Slips", "Recall list", "Pairing"] {
    tab.click(screen)
    expect not tab.overflows_horizontally(css("html"))
  }
}

// The browser scrolls by whole pixels, so a fraction of one doesn't count.
fn without_rim(box: BoundingBox) -> BoundingBox {
  BoundingBox { x: box.x + 1.0, y: box.y + 1.0, width: box.width - 2.0, height: box.height - 2.0 }
}

// All of the focused control shows. It's inside whatever scrolls, and clear of whatever stays put.
fn expect_focus_in_view(tab: BrowserTab, width: Int, height: Int) {
  focus = without_rim(tab.bounding_box(css(":focus")))
  expect holds(window_of(width, height), focus)
  frames = tab.bounding_boxes(css(":is(main, .board, .pairs, .sheet):focus-within"))
  expect frames.all(frame => holds(frame, focus))
  covers = tab.bounding_boxes(
    css(":is(.bar, .notices, .board thead tr > *, .positions tr > :first-child):not(:focus-within)")
  )
  expect not covers.any(cover => cover.overlaps(focus))
}

test "the focus is in view at every step, on any size of window and under a notice" {
  set_time_limit(120s)
  (width, height) = each((1366, 680), (1000, 800), (1000, 480), (390, 500))
  (screen, first) =
    each(("Pairing", "Ferry Subsidies Bill"), ("Positions", "Gideon Pike on Ferry Subsidies Bill"))
  tab = open_tab("/")
  tab.resize(width, height)

  // A spare makes the votes' headings as high as they can be.
  set_safety_margin(tab, "2")
  for title in ["Ferry Subsidies Bill", "Night Trains Bill", "Bell-Ringing Hours Order"] {
    bar_vote(tab, title)
  }

  tab.click(screen)
  tab.focus(first)
  for key in ["tab", "shift+tab"] {
    for _ in 0..16 {
      tab.press(key)
      expect_focus_in_view(tab, width, height)
    }
  }
}

test "the focus stays in view when its edit's notice takes some of the window" {
  set_time_limit(120s)
  tab = open_twenty_pairs()
  tab.resize(1366, 680)
  if each(true, false) {
    tab.press_in("Blue 20", "enter")
    tab.press_in("Edit all day", "enter")
    tab.type("Back at", "16:00")
    tab.press_in("Save", "enter")
  } else {
    tab.click("Positions")
    tab.press_in("Red 20 on Amendment 4", "tab")
    tab.press("down")
  }

  expect tab.is_visible("1 pair ended")
  expect_focus_in_view(tab, 1366, 680)
}

test "the spares, the proposals and a member's leave can be read and used on a laptop or a phone" {
  set_time_limit(120s)
  (width, height) = each((1366, 680), (390, 800))
  window = window_of(width, height)
  tab = open_full_day()
  tab.resize(width, height)
  expect not tab.overflows_horizontally(css("html"))
  shown = tab.bounding_boxes(css(".spare"))
  expect shown.size == 2 and shown.all(box => holds(window, box))

  tab.press_in("Decline leave for Ann", "tab")
  expect_focus_in_view(tab, width, height)
  tab.click("Grant leave to Ann")
  tab.click(css(".name", text: "Ann"))
  sheet = tab.bounding_box(css("dialog .requests"))
  for part in tab.bounding_boxes(css("dialog .leave :is(b, small, button)")) {
    expect holds(window, part) and part.x + part.width <= sheet.x + sheet.width + 1.0
  }

  expect counts(tab) == ["19–15", "18–14"]
  tab.click("Withdraw leave for 14:00")
  expect on_leave(tab) == ["Bob", "Cy", "Eve"]
}

test "random clicking and typing breaks nothing on a day with leave" {
  set_time_limit(120s)
  tab = open_full_day()
  tab.click(each("Pairing", "Bob", "Canals Bill"))
  tab.run_random_steps(30)
}

test "random clicking and typing breaks nothing" {
  set_time_limit(120s)
  tab = open_tab("/")
  tab.click(each("Pairing", "Positions", "Add request", "Ada Thorne"))
  tab.run_random_steps(30)
}

test "a busy day in a large House is paired off" {
  set_time_limit(120s)
  tab = open_tab("/")
  save_from_other_tab(tab, busy_day())
  tab.click("Confirm Member G9 and Member O9")
  expect tab.is_visible("2 of 80 members may leave")
  tab.click("Confirm all 39")
  expect tab.is_visible("80 of 80 members may leave")
  expect results(tab) == List.filled(12, "Carried by 10")
}

test "a long recall list is printed whole, though only part of it is drawn on screen" {
  set_time_limit(120s)
  tab = open_tab("/")
  save_from_other_tab(tab, busy_day())
  tab.click("Recall list")
  tab.set_printing(true)

  // Each side asks to miss 132 votes in all, and 10 of those are by members who go regardless.
  expect tab.count(css(".tick-box")) == 2 * (132 - 10)
}
