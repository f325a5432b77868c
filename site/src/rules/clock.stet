// Times within the one day that the House sits.

const minutes_in_day = 24 * 60

// Minutes since midnight.
pub type Minute = Int where 0 <= it < minutes_in_day

pub fn show(minute: Minute) -> Text { "{(minute / 60).zero_pad(2)}:{(minute % 60).zero_pad(2)}" }

// Reads a time such as "09:30", which is how a time field gives it.
pub fn parse(text: Str) -> Minute? {
  (hour_text, some(minute_text)) = text.cut(':') else return none
  hour = try hour_text.to_int()
  minute = try minute_text.to_int()
  if not (0 <= hour < 24 and 0 <= minute < 60) { return none }
  hour * 60 + minute
}

// A time away from the House. With no `returns`, it lasts for the rest of the day.
pub data Span { leaves: Minute = 0, returns: Minute? = none }
  where leaves < (returns else minutes_in_day)

pub fn Span.between(leaves: Minute, returns: Minute?) -> Span? {
  if returns is some(back) and back <= leaves { none } else { Span { leaves, returns } }
}

pub fn Span.end(self) -> Int { @returns else minutes_in_day }

pub fn Span.covers(self, minute: Minute) -> Bool {
  // Someone misses a vote at the minute that they leave, but not at the minute that they're back.
  claim result == (minute >= @leaves and not (@returns is some(back) and back <= minute))

  @leaves <= minute < @end()
}

pub fn Span.overlaps(self, other: Span) -> Bool {
  claim result == any minute: Minute { @covers(minute) and other.covers(minute) }

  @leaves < other.end() and other.leaves < @end()
}

pub fn Span.describe(self) -> Text {
  match (@leaves, @returns) {
    (0, none) => "all day"
    (0, some(back)) => "until {show(back)}"
    (_, none) => "from {show(@leaves)}"
    (_, some(back)) => "{show(@leaves)}–{show(back)}"
  }
}

test "a time reads back as it was shown" (minute: Minute) { expect parse(show(minute)) == minute }

expect show(545) == "09:05"
expect parse("24:00") is none and parse("9:60") is none and parse("") is none
expect Span.between(600, 600) is none and Span.between(600, 599) is none
expect Span {}.covers(0) and Span {}.covers(1439)
expect not Span { leaves: 60, returns: 120 }.overlaps(Span { leaves: 120 })
expect Span { leaves: 60, returns: 121 }.overlaps(Span { leaves: 120 })
expect Span {}.describe() == "all day"
expect Span { returns: 600 }.describe() == "until 10:00"
expect Span { leaves: 600 }.describe() == "from 10:00"
expect Span { leaves: 600, returns: 630 }.describe() == "10:00–10:30"
