import test_tabs { BrowserTab, css, open_tab }
import ../helpers/days { day_of_votes, open_day }
import ../rules/book { Book }

with test_tabs

fn open_votes(titles: [Text]) -> BrowserTab {
  open_day(Book(day_of_votes(20, 15, titles.map(title => (19 * 60, copy title)))))
}

fn amendments() -> List<Text> {
  [4, 7, 12, 15, 19].map(
    number => "Harbours and Lighthouses (Miscellaneous Provisions) Bill: Amendment {number}"
  )
}

// The browser draws the ellipsis, where the second line's text runs out at the left.
test "a title that doesn't fit has its start on one line, and its end on the next" {
  (width, height) = each((1366, 768), (390, 800))
  tab = open_votes(amendments())
  tab.resize(width, height)
  expect not tab.overflows_horizontally(css("html"))
  for i, title in amendments() {
    column = "th:nth-child({i + 2})"
    heading = tab.bounding_box(css("{column} .title"))
    start = tab.bounding_box(css("{column} .title-start"))
    end = tab.bounding_box(css("{column} .title-end"))
    expect is_near(start.y, heading.y) and is_near(start.height, heading.height / 2.0)
    expect is_near(end.y, start.y + start.height) and is_near(end.height, start.height)

    text = tab.bounding_box(css("{column} .title-end span"))
    expect text.x < heading.x and is_near(text.x + text.width, heading.x + heading.width)
    expect tab.texts(css("{column} .title")) == [title]
    expect tab.attribute(css("{column} .title-end span"), "data-title") == title
    expect tab.name_of(css("{column} .title")) == title
  }
}

fn is_near(a: F64, b: F64) -> Bool { (a - b).abs() < 1.0 }

// For each heading, whether its title takes two lines at most, with no end in view after it.
fn are_whole(tab: BrowserTab) -> List<Bool> {
  headings = tab.bounding_boxes(css(".vote-card .title"))
  (texts, ends) = (tab.bounding_boxes(css(".measure")), tab.bounding_boxes(css(".title-end")))
  List.filled_by(
    headings.size,
    i => texts[i].height < headings[i].height + 1.0
      and is_near(ends[i].y, headings[i].y + headings[i].height),
  )
}

test "the example day's titles are shown whole" {
  tab = open_tab("/")
  tab.resize(1366, 768)
  expect are_whole(tab) == List.filled(6, true)
}

test "a title is cut only while its heading is too narrow for it" {
  tab = open_votes(["Harbours and Lighthouses Bill: Amendment 4", "Roads Bill", "Canals Bill"])
  tab.resize(390, 800)
  expect are_whole(tab) == [false, true, true]
  tab.resize(1366, 768)
  expect are_whole(tab) == [true, true, true]
}
