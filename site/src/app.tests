import test_tabs { css, open_tab }

with test_tabs

// The parties have 32 and 29 seats. Ada Thorne is away unpaired all day, and two pairs are
// confirmed.
test "each vote shows its head count and its result" {
  tab = open_tab("/")
  expect tab.texts(css(".vote-card time")) == ["10:30", "12:15", "14:30", "16:00", "18:30", "21:00"]
  expect tab.texts(css(".vote-card .tally")) == [
    "Aye 30 28 No", "Aye 28 30 No", "Aye 30 30 No", "Aye 31 29 No", "Aye 29 28 No", "Aye 30 28 No",
  ]
  expect tab.texts(css(".vote-card .result"))
    == ["Carried by 2", "Defeated by 2", "Tied", "Carried by 2", "Carried by 1", "Carried by 2"]
  expect tab.texts(css(".upset .expected")) == ["Expected 31–30"]
}

test "the picture of a vote has a dot for each head" {
  tab = open_tab("/")
  expect tab.count(css(".upset circle")) == 61
  expect tab.count(css(".upset circle.government.aye:not(.away)")) == 30
  expect tab.count(css(".upset circle.government.no")) == 1
  expect tab.count(css(".upset circle.opposition.no")) == 29
  expect tab.count(css(".upset circle.away")) == 1
}

test "every screen fits a phone" {
  tab = open_tab("/")
  tab.resize(360, 740)
  for screen in ["Positions", "Slips", "Recall list", "Pairing"] {
    tab.click(screen)
    expect not tab.overflows_horizontally(css("html"))
  }
}
