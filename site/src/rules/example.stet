// The day that a first visit opens on. It has a little of everything: a member in hospital, a rebel
// on each side, an abstention, a barred vote, and more requests than partners.
import ./book { Book }
import ./clock { Span }
import ./house { MemberId, Position, Request, RequestId, Side, Vote, VoteId }
import ./pairings { Pair }
import ./sitting { Party, Sitting }

pub fn day() -> Book {
  build() catch _ { panic("the example breaks a rule") }
}

fn build() -> Book {
  var day = Sitting(
    "Assembly of Varrow, day 41",
    Party { name: "Lantern Party", seats: 32 },
    Party { name: "Harbor League", seats: 29 },
  )

  _ = call_vote(edit day, "10:30", "Ferry Subsidies Bill", :aye)
  _ = call_vote(edit day, "12:15", "Motion to Save the Lighthouses", :no)
  eels = call_vote(edit day, "14:30", "Eel Fisheries Bill", :aye)
  _ = call_vote(edit day, "16:00", "The Salt Budget", :aye, is_barred: true)
  trains = call_vote(edit day, "18:30", "Night Trains Bill", :aye)
  _ = call_vote(edit day, "21:00", "Bell-Ringing Hours Order", :aye)

  _ = ask(edit day, :government, "Ada Thorne", "", "", "In hospital", is_firm: true)
  okafor = ask(edit day, :government, "Bram Okafor", "", "13:00", "Opening a school")
  _ = ask(edit day, :government, "Cecily Vane", "12:00", "17:00", "Trade talks")
  wren = ask(edit day, :government, "Tobias Wren", "17:00", "", "Town meeting")
  lind = ask(edit day, :government, "Edda Lind", "18:00", "20:00", "Radio interview")
  _ = ask(edit day, :government, "Felix Marsh", "20:00", "", "Son's recital")
  _ = ask(edit day, :opposition, "Gideon Pike", "", "15:30", "Floods at home")
  ruiz = ask(edit day, :opposition, "Hana Ruiz", "", "13:00", "Late ferry")
  _ = ask(edit day, :opposition, "Noor Haddad", "12:00", "13:00", "Dentist")
  _ = ask(edit day, :opposition, "Ivo Castell", "14:00", "", "A wedding")
  quill = ask(edit day, :opposition, "Marisol Quill", "17:30", "", "Giving a lecture")

  day.set_position(wren, eels, :no)
  day.set_position(wren, trains, :no)
  day.set_position(quill, trains, :aye)
  day.set_position(lind, trains, :abstain)

  var book = Book(day)
  for (government, opposition) in [(okafor, ruiz), (wren, quill)] {
    _ = book.confirm(book.possible_agreement(Pair { government, opposition }))
  }

  book
}

fn call_vote(
  edit day: Sitting,
  time: Str,
  title: Str,
  line: Position,
  is_barred: Bool = false,
) -> Vote {
  vote = Vote {
    id: VoteId(0),
    title,
    time: clock.parse(time) else panic("{time} isn't a time"),
    government_line: line,
    opposition_line: if line == :aye { :no } else { :aye },
    is_barred,
  }

  Vote { ..vote, id: day.add_vote(vote) }
}

fn ask(
  edit day: Sitting,
  side: Side,
  name: Str,
  leaves: Str,
  returns: Str,
  reason: Str,
  is_firm: Bool = false,
) -> MemberId {
  // allow(slow-guard): the name is only tested for being blank.
  id = day.add_member(name, side)
  span = Span { leaves: clock.parse(leaves) else 0, returns: clock.parse(returns) }
  day.add_request(id, Request { id: RequestId(0), span, reason, is_firm })
  id
}
