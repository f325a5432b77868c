// The members and the votes, and the rule for when two members' absences cancel.
import ./clock { Minute, Span }
import ./tellers { falls_in, line_of, lobby_of }

pub type MemberId = distinct Int
pub type VoteId = distinct Int
pub type RequestId = distinct Int

pub table Side | label: Str {
  government   | "Government"
  opposition   | "Opposition"
}

// `swing` is what one such vote adds to the Ayes' lead.
pub table Position | label: Str | swing: Int {
  aye              | "Aye"      | 1
  no               | "No"       | -1
  abstain          | "Abstain"  | 0
}

pub const max_safety_margin = 999

// The least that a vote has to be won by, if anyone is to have leave for it.
pub type SafetyMargin = Int where 1 <= it <= max_safety_margin

// Each party has a line, which its members follow unless they're expected to do otherwise. A vote's
// own `safety_margin` takes the place of the day's.
pub data Vote {
  key id: VoteId,
  title: Text,
  time: Minute,
  government_line: Position,
  opposition_line: Position,
  is_barred: Bool = false,
  safety_margin: SafetyMargin? = none,
}

pub fn Vote.line(self, side: Side) -> Position {
  claim result == line_of(side, self)

  if side == :government { @government_line } else { @opposition_line }
}

// A request that `is_firm` is from someone who goes with or without a pair, as to hospital.
pub data Request { key id: RequestId, span: Span, reason: Text = "", is_firm: Bool = false }

// `dissents` has the member's position on each vote where it was set against the party's line.
pub data Member {
  key id: MemberId,
  name: Text,
  side: Side,
  requests: List<Request> = [],
  dissents: Map<VoteId, Position> = Map(),
}

pub fn Member.position(self, vote: Vote) -> Position {
  claim result == lobby_of(self, vote)

  @dissents.get(vote.id) else vote.line(@side)
}

pub fn Member.rebels(self, vote: Vote) -> Bool {
  claim result == (lobby_of(self, vote) != line_of(@side, vote))

  @position(vote) != vote.line(@side)
}

pub fn Member.asks_to_miss(self, vote: Vote) -> Bool {
  claim result == any request in @requests { falls_in(vote, request) }

  @requests.any(request => request.span.covers(vote.time))
}

pub fn Member.goes_regardless(self, vote: Vote) -> Bool {
  claim result == any request in @requests { request.is_firm and falls_in(vote, request) }

  @requests.any(request => request.is_firm and request.span.covers(vote.time))
}

// Whether a pair between these two would count for this vote.
pub fn can_pair(government: Member, opposition: Member, vote: Vote) -> Bool {
  spec positions = (government.position(vote), opposition.position(vote))
  claim result
    == ((positions == (:aye, :no) or positions == (:no, :aye))
      and not vote.is_barred
      and government.side == :government
      and opposition.side == :opposition
      and government.asks_to_miss(vote)
      and opposition.asks_to_miss(vote))

  if vote.is_barred or government.side != :government or opposition.side != :opposition {
    return false
  }

  if not government.asks_to_miss(vote) or not opposition.asks_to_miss(vote) { return false }
  government.position(vote).swing * opposition.position(vote).swing == -1
}
