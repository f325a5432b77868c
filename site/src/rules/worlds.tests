// Small generated days, in which members often want the same votes.
import ./book { Book, Pair, Pairing }
import ./clock { Span }
import ./house { MemberId, Position, Request, RequestId, Side, Vote, VoteId }
import ./sitting { Party, Sitting }

pub type Hour = Int where 0 <= it < 4

// One member's day. They leave at one hour's vote, and come back after another's.
pub data Plan { hours: (Hour, Hour), is_firm: Bool = false, dissent: (Hour, Position)? = none }

// Four members on each side, and a vote on each of four hours.
pub data World {
  government: [Plan; 4],
  opposition: [Plan; 4],
  barred: Hour?,
  odd_lines: (Hour, Position, Position)?,
  pairings: List<(Hour, Hour, Hour)>,
  kept_apart: List<(Hour, Hour)>,
}

// The government has six seats and votes Aye, and the opposition has five and votes No.
pub fn sitting_of(government: [Plan], opposition: [Plan]) -> Sitting {
  var sitting = Sitting("Test", Party { name: "Reds", seats: 6 }, Party { name: "Blues", seats: 5 })
  for hour in 0..4 {
    _ = sitting.add_vote(Vote {
      id: VoteId(0),
      title: "Vote {hour}",
      time: hour * 60,
      government_line: :aye,
      opposition_line: :no,
    })
  }

  for i, plan in government { enroll(edit sitting, "G{i}", :government, plan) }
  for i, plan in opposition { enroll(edit sitting, "O{i}", :opposition, plan) }
  sitting
}

fn enroll(edit sitting: Sitting, name: Str, side: Side, plan: Plan) {
  id = sitting.add_member(name, side)
  (a, b) = plan.hours
  span = Span { leaves: min(a, b) * 60, returns: (max(a, b) + 1) * 60 }
  sitting.add_request(id, Request { id: RequestId(0), span, is_firm: plan.is_firm })
  if plan.dissent is some((hour, position)) {
    sitting.set_position(id, copy sitting.votes[hour], position)
  }
}

pub fn id_of(book: Book, name: Str) -> MemberId {
  book.sitting.member_called(name)?.id else panic("nobody is called {name}")
}

pub fn pair_of(book: Book, government: Int, opposition: Int) -> Pair {
  Pair { government: id_of(book, "G{government}"), opposition: id_of(book, "O{opposition}") }
}

pub fn votes_at(book: Book, hours: [Int]) -> List<VoteId> {
  hours.map(hour => book.sitting.votes[hour].id)
}

pub fn World.book(self) -> Book {
  var sitting = sitting_of(@government, @opposition)
  if @barred is some(hour) {
    sitting.replace_vote(Vote { ..sitting.votes[hour], is_barred: true })
  }

  if @odd_lines is some((hour, government_line, opposition_line)) {
    sitting.replace_vote(Vote { ..sitting.votes[hour], government_line, opposition_line })
  }

  var book = Book(sitting)
  for (g, o, hour) in @pairings {
    _ = book.add(Pairing { pair: pair_of(book, g, o), vote: book.sitting.votes[hour].id })
  }

  for (g, o) in @kept_apart { book.keep_apart(pair_of(book, g, o)) }
  book
}
