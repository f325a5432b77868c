// Small generated days, in which members often want the same votes.
import ./book { Book }
import ./clock { Span }
import ./grants { Grant }
import ./house { MemberId, Position, Request, RequestId, Side, Vote, VoteId }
import ./pairings { Pair, Pairing }
import ./sitting { Party, Seats, Sitting }

pub type Hour = Int where 0 <= it < 4

// One member's day. They leave at one hour's vote, and come back after another's.
pub data Plan { hours: (Hour, Hour), is_firm: Bool = false, dissent: (Hour, Position)? = none }

type Wish = stay | ask | go_regardless

// A member who makes a separate request for each hour, and may leave the line on any vote.
data Habits { wishes: [Wish; 4], dissents: [Position?; 4] }

// What makes a day untidy. The votes move to any hours, so they may share a minute or be entered
// out of order, and the members' habits take the place of their plans' requests.
data Tangle { hours: [Hour; 4], habits: [Habits; 8] }

// Four members on each side, and four votes. Unless the day is tangled, there's one on each hour.
pub data World {
  government: [Plan; 4],
  opposition: [Plan; 4],
  barred: Hour?,
  odd_lines: (Hour, Position, Position)?,
  tangle: Tangle?,
  pairings: List<(Hour, Hour, Hour)>,
  kept_apart: List<(Hour, Hour)>,
}

// The government has six seats and votes Aye, and the opposition has five and votes No.
pub fn sitting_of(government: [Plan], opposition: [Plan]) -> Sitting {
  var sitting = Sitting("Test", Party { name: "Reds", seats: 6 }, Party { name: "Blues", seats: 5 })
  for hour in 0..4 {
    _ = sitting.add_vote(Vote {
      id: VoteId(0),
      title: "Vote {hour}",
      time: hour * 60,
      government_line: :aye,
      opposition_line: :no,
    })
  }

  for i, plan in government { enroll(edit sitting, "G{i}", :government, plan) }
  for i, plan in opposition { enroll(edit sitting, "O{i}", :opposition, plan) }
  sitting
}

fn enroll(edit sitting: Sitting, name: Str, side: Side, plan: Plan) {
  id = sitting.add_member(name, side)
  (a, b) = plan.hours
  span = Span { leaves: min(a, b) * 60, returns: (max(a, b) + 1) * 60 }
  sitting.add_request(id, Request { id: RequestId(0), span, is_firm: plan.is_firm })
  if plan.dissent is some((hour, position)) {
    sitting.set_position(id, copy sitting.votes[hour], position)
  }
}

pub fn id_of(book: Book, name: Str) -> MemberId {
  book.sitting.member_called(name)?.id else panic("nobody is called {name}")
}

pub fn pair_of(book: Book, government: Int, opposition: Int) -> Pair {
  Pair { government: id_of(book, "G{government}"), opposition: id_of(book, "O{opposition}") }
}

pub fn votes_at(book: Book, hours: [Int]) -> List<VoteId> {
  hours.map(hour => book.sitting.votes[hour].id)
}

pub fn World.book(self) -> Book {
  var sitting = sitting_of(@government, @opposition)
  if @barred is some(hour) {
    sitting.replace_vote(Vote { ..sitting.votes[hour], is_barred: true })
  }

  if @odd_lines is some((hour, government_line, opposition_line)) {
    sitting.replace_vote(Vote { ..sitting.votes[hour], government_line, opposition_line })
  }

  if @tangle is some(tangle) { tangle.apply(edit sitting) }
  var book = Book(sitting)
  for (g, o, hour) in @pairings {
    _ = book.add(Pairing { pair: pair_of(book, g, o), vote: book.sitting.votes[hour].id })
  }

  for (g, o) in @kept_apart { book.keep_apart(pair_of(book, g, o)) }
  book
}

fn Tangle.apply(self, edit sitting: Sitting) {
  for i, hour in @hours {
    sitting.replace_vote(Vote { ..sitting.votes[i], time: hour * 60 })
  }

  for i, habits in @habits {
    member = copy sitting.members[i]
    sitting.withdraw_request(member.id, member.requests[0].id)
    for hour in reverse 0..4 {
      if habits.dissents[hour] is some(position) {
        sitting.set_position(member.id, copy sitting.votes[hour], position)
      }

      if habits.wishes[hour] == :stay { continue }
      sitting.add_request(member.id, Request {
        id: RequestId(0),
        span: Span { leaves: hour * 60, returns: (hour + 1) * 60 },
        is_firm: habits.wishes[hour] == :go_regardless,
      })
    }
  }
}

// One of the eight named members.
pub type Who = Int where 0 <= it < 8

pub type Lead = Int where 2 <= it <= 7
pub type Cushion = Int where 1 <= it <= 3

// A world in which one party has a lead, the day has a safety margin, and the whip has granted what
// she could of some leave.
pub data RoomyWorld {
  world: World,
  leader: Side,
  lead: Lead,
  safety_margin: Cushion,
  own_margin: (Hour, Cushion)?,
  asked: [(Who, Hour); 12],
}

pub fn grant_of(book: Book, who: Who, hour: Hour) -> Grant {
  Grant { member: book.sitting.members[who].id, vote: book.sitting.votes[hour].id }
}

pub fn RoomyWorld.book(self) -> Book {
  var book = @world.book()
  var sitting = copy book.sitting
  for side in Side.all {
    seats: Seats = if side == @leader { 5 + @lead } else { 5 }
    sitting.set_party(side, Party { ..sitting.party(side), seats })
  }

  sitting.set_safety_margin(@safety_margin)
  if @own_margin is some((hour, own)) {
    sitting.replace_vote(Vote { ..sitting.votes[hour], safety_margin: own })
  }

  book.revise(sitting)
  for (who, hour) in @asked { _ = book.grant(grant_of(book, who, hour)) }
  book
}
