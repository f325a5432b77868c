import test_tabs { css, open_tab }
import ../helpers { pairs, results, with_verdict }

with test_tabs

const first_proposals: List<Text> = [
  "Ada Thorne & Gideon Pike: 10:30, 12:15, 14:30",
  "Cecily Vane & Noor Haddad: 12:15",
  "Cecily Vane & Ivo Castell: 14:30",
  "Ada Thorne & Ivo Castell: 18:30, 21:00",
]

test "confirming a proposal restores the result that it promised, and leaves the others be" {
  tab = open_tab("/")
  expect pairs(tab, "proposed") == first_proposals
  expect tab.texts(css(".consequence")) == ["Restores the 14:30 result"]
  expect tab.is_visible("5 of 11 members may leave")
  expect tab.is_visible("The 14:30 vote would be tied, not carried. Away unpaired: Ada Thorne.")

  tab.click("Confirm Ada Thorne and Gideon Pike")
  expect results(tab)[..3] == ["Carried by 3", "Defeated by 3", "Carried by 1"]
  expect tab.is_visible("6 of 11 members may leave")
    and tab.is_visible("Every result is as expected.")
  expect pairs(tab, "proposed") == first_proposals[1..]
  expect pairs(tab, "confirmed").has(first_proposals[0])
}

test "with everything confirmed, only the barred vote's margin is short" {
  tab = open_tab("/")
  tab.click("Confirm all 4")
  expect tab.texts(css(".vote-card .tally")) == [
    "Aye 30 27 No", "Aye 26 29 No", "Aye 29 28 No", "Aye 31 29 No", "Aye 29 27 No", "Aye 30 27 No",
  ]
  expect tab.texts(css(".vote-card .expected")).filter(it => it != "Margin holds")
    == ["Full House 32–29"]
  expect with_verdict(tab, "in_part") == ["Cecily Vane", "Ivo Castell"]
  expect with_verdict(tab, "must_stay") == ["Felix Marsh"]
  expect tab.is_visible("There's no pair to propose.")
}

test "a declined pair gives way to others, until it's allowed again" {
  tab = open_tab("/")
  tab.click("Decline Ada Thorne and Gideon Pike")
  expect pairs(tab, "proposed") == [
    "Ada Thorne & Noor Haddad: 12:15",
    "Cecily Vane & Gideon Pike: 12:15, 14:30",
    "Ada Thorne & Ivo Castell: 14:30, 18:30, 21:00",
  ]
  tab.click("Allow Ada Thorne and Gideon Pike")
  expect pairs(tab, "proposed") == first_proposals
}

test "a double click confirms one pair, and not the one that takes its place" {
  tab = open_tab("/")
  tab.resize(1440, 900)
  tab.double_click("Confirm Cecily Vane and Noor Haddad")
  expect pairs(tab, "confirmed").size == 3
}

const first_release: Str = embed "../rules/samples/first_release.json"

test "a pair that was kept apart isn't listed once one of its members has gone" {
  tab = open_tab("/")
  tab.store(:local, "book", first_release)
  expect tab.count(css(".kept-apart")) == 0
  tab.click("Decline Ada Thorne and Gideon Pike")
  expect tab.texts(css(".kept-apart li span")) == ["Ada Thorne and Gideon Pike"]
}
