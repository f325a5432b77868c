import test_tabs { BrowserTab, css, open_tab }
import ../helpers/days { open_twenty_pairs }
import ../helpers/readers { cells, with_verdict }

with test_tabs

test "the board says who may leave" {
  tab = open_tab("/")
  expect with_verdict(tab, "may_leave")
    == ["Bram Okafor", "Tobias Wren", "Edda Lind", "Hana Ruiz", "Marisol Quill"]
  expect with_verdict(tab, "goes_unpaired") == ["Ada Thorne"]
  expect with_verdict(tab, "must_stay")
    == ["Cecily Vane", "Felix Marsh", "Gideon Pike", "Noor Haddad", "Ivo Castell"]
}

test "each cell says where its member will be" {
  tab = open_tab("/")
  expect cells(tab, "Tobias Wren") == ["Rebel No", "with Quill Rebel No", "with Quill Aye"]
  expect cells(tab, "Edda Lind") == ["Excused Abstains"]
  expect cells(tab, "Cecily Vane")
    == ["Recalled pair Haddad?", "Recalled pair Castell?", "Recalled Aye"]
  expect cells(tab, "Felix Marsh") == ["Recalled Aye"]
}

test "a thread runs from one member's dot to their partner's" {
  tab = open_tab("/")
  thread = tab.bounding_box(css("td:nth-child(2) path:not(.proposed)"))
  okafor = tab.bounding_box(css("tr[data-member='Bram Okafor'] td:nth-child(2) .cell"))
  ruiz = tab.bounding_box(css("tr[data-member='Hana Ruiz'] td:nth-child(2) .cell"))
  expect (thread.y - (okafor.y + okafor.height / 2.0)).abs() < 2.0
  expect (thread.y + thread.height - (ruiz.y + ruiz.height / 2.0)).abs() < 2.0
}

test "pointing at a paired cell picks out the pair's votes" {
  tab = open_tab("/")
  expect tab.count(css(".threads path:not(.proposed)")) == 4
    and tab.count(css(".threads path.proposed")) == 7
  tab.hover(css("tr[data-member='Hana Ruiz'] td:nth-child(2) .cell"))
  expect tab.texts(css(".cell.lit .state"))
    == ["with Ruiz", "with Ruiz", "with Okafor", "with Okafor"]
}

test "each party's row gives its own line" {
  tab = open_tab("/")
  expect tab.texts(css(".government .party-line"))[..3] == ["Line: Aye", "Line: No", "Line: Aye"]
  expect tab.texts(css(".opposition .party-line"))[..3] == ["Line: No", "Line: Aye", "Line: No"]
}

test "a seat is hollow for each member who'll be away, whatever the reason" {
  tab = open_tab("/")
  expect tab.texts(css("td:nth-child(6) .cell.away .state"))
    == ["Unpaired", "with Quill", "Excused", "with Wren"]
}

test "the Ayes sit on the left of a vote's picture, and the Noes on the right" {
  tab = open_tab("/")
  chamber = tab.bounding_box(css(".upset .chamber"))
  middle = chamber.x + chamber.width / 2.0
  expect tab.bounding_box(css(".upset circle.aye:first-of-type")).x < middle
  expect tab.bounding_box(css(".upset circle.no:last-of-type")).x > middle
}

test "a name that's reached by Shift+Tab is in view, clear of the votes' headings" {
  set_time_limit(120s)
  tab = open_twenty_pairs()
  tab.resize(1366, 680)
  tab.focus("Red 1")
  for key in ["tab", "shift+tab"] {
    for _ in 0..39 {
      tab.press(key)
      name = tab.bounding_box(css(".name:focus"))
      (headings, frame) = (tab.bounding_box(css(".corner")), tab.bounding_box(css(".board")))
      expect name.y >= headings.y + headings.height
      expect name.y + name.height <= frame.y + frame.height
    }

    expect tab.is_focused(if key == "tab" { "Blue 20" } else { "Red 1" })
  }
}

// The numbers beside the dots in one vote's column, from the top of the board to the bottom.
fn numbers_down(tab: BrowserTab, column: Int) -> List<Text> {
  tags = css("td:nth-child({column}) .threads text")
  (texts, boxes) = (tab.texts(tags), tab.bounding_boxes(tags))
  var places = List.filled_by(texts.size, i => i)
  places.sort_with((a, b) => boxes[a].y < boxes[b].y)
  places.map(i => texts[i])
}

test "twenty pairs are numbered instead of threaded, and any one can be picked out" {
  set_time_limit(120s)
  tab = open_twenty_pairs()
  tab.resize(1366, 680)
  expect tab.count(css(".threads path")) == 0
  twenty = List.filled_by(20, i => "{i + 1}")
  for column in 2..=4 { expect numbers_down(tab, column) == twenty + twenty }

  for i in [1, 13, 20] {
    tab.hover(css("tr[data-member='Blue {i}'] td:nth-child(2) .cell"))
    expect tab.count(css(".threads path")) == 3
    expect tab.texts(css(".threads .lit text")) == List.filled(6, "{i}")
    thread = tab.bounding_box(css("td:nth-child(2) path"))
    red = tab.bounding_box(css("tr[data-member='Red {i}'] td:nth-child(2) .cell"))
    blue = tab.bounding_box(css("tr[data-member='Blue {i}'] td:nth-child(2) .cell"))
    expect (thread.y - (red.y + red.height / 2.0)).abs() < 2.0
    expect (thread.y + thread.height - (blue.y + blue.height / 2.0)).abs() < 2.0
  }

  tab.focus("Break Red 7 and Blue 7")
  expect tab.texts(css(".threads .lit text")) == List.filled(6, "7")
}
