import test_tabs { BrowserTab, css, open_tab }

with test_tabs

fn slip(tab: BrowserTab, name: Str) -> List<Text> {
  tab.texts(css(".slip[data-member='{name}'] :is(.stamp, li, .no-votes)"))
}

test "a proposal earns no slip until it's confirmed" {
  tab = open_tab("/")
  tab.click("Slips")
  expect tab.texts(css(".slip h3"))
    == ["Bram Okafor", "Tobias Wren", "Edda Lind", "Hana Ruiz", "Marisol Quill"]
  expect tab.is_visible("5 permission slips")
  expect tab.is_visible("Only confirmed pairs count here. 4 proposals are still waiting.")
  expect slip(tab, "Edda Lind")
    == ["Granted", "18:30 Night Trains Bill Excused, since you would abstain"]
}

test "a slip names each partner, and each vote that it doesn't cover" {
  tab = open_tab("/")
  tab.click("Confirm all 4")
  tab.click("Slips")
  expect slip(tab, "Cecily Vane") == [
    "In part",
    "12:15 Motion to Save the Lighthouses Paired with Noor Haddad",
    "14:30 Eel Fisheries Bill Paired with Ivo Castell",
    "16:00 The Salt Budget You must attend",
  ]
  expect slip(tab, "Ada Thorne")[4] == "16:00 The Salt Budget Away without a pair"
  expect slip(tab, "Felix Marsh").is_empty()
}

test "a request that falls between votes is granted" {
  tab = open_tab("/")
  tab.click("Felix Marsh")
  tab.click("Edit from 20:00")
  tab.type("Back at", "21:00")
  tab.click("Save")
  tab.click("Slips")
  expect slip(tab, "Felix Marsh") == ["Granted", "No vote falls in that time."]
}

test "only the slips are printed" {
  tab = open_tab("/")
  tab.click("Slips")
  expect tab.is_visible("Print slips") and tab.is_visible("Paired Off")
  tab.set_printing(true)
  expect not tab.is_visible("Print slips") and not tab.is_visible("Paired Off")
  expect tab.is_visible("Hana Ruiz")
}

test "the whip is warned before printing slips for a pair that has upset a result" {
  tab = open_tab("/")
  tab.click("Gideon Pike")
  tab.click("Edit until 15:30")
  tab.click("Goes even without a pair, and can't be recalled")
  tab.click("Save")
  tab.click("Slips")
  expect tab.is_visible("Every result is as expected.")

  // Thorne's absence and Pike's cancel at 14:30, until only his is paired.
  tab.click("Pairing")
  tab.click("Cecily Vane")
  expect tab.texts(css(".partners .consequence")) == ["Leaves the 14:30 vote tied"]
  tab.click("Pair with Gideon Pike")
  tab.click("Close")
  tab.click("Slips")
  expect tab.is_visible("The 14:30 vote would be tied, not carried. Away unpaired: Ada Thorne.")
}

test "a slip says whose it is, and marks what isn't permitted" {
  tab = open_tab("/")
  tab.click("Confirm all 4")
  tab.click("Slips")
  expect tab.texts(css(".slip[data-member='Noor Haddad'] p"))
    == ["Harbor League", "Asked to be away 12:00–13:00: Dentist"]
  expect tab.texts(css(".withheld small"))
    == ["Away without a pair", "You must attend", "You must attend"]
}
