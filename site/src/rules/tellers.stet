// What "an exact head count" means: each seat is walked into one lobby, or is empty. This is
// written from the entries alone, and calls none of the code that it judges. Nothing in this file
// runs.
import ./book { Book }
import ./grants { Grant }
import ./house { Member, Position, Request, SafetyMargin, Side, Vote }
import ./sitting { Sitting }

pub spec fn line_of(side: Side, vote: Vote) -> Position {
  match side {
    :government => vote.government_line
    :opposition => vote.opposition_line
  }
}

// A member follows their own party's line, unless they're marked otherwise on this vote.
pub spec fn lobby_of(member: Member, vote: Vote) -> Position {
  if member.dissents.has(vote.id) { member.dissents[vote.id] } else { line_of(member.side, vote) }
}

// Someone misses a vote at the minute that they leave, but not at the minute that they're back.
pub spec fn falls_in(vote: Vote, request: Request) -> Bool {
  request.span.leaves <= vote.time
    and not (request.span.returns is some(back) and back <= vote.time)
}

pub spec fn has_pair(book: Book, member: Member, vote: Vote) -> Bool {
  book.pairings.any(
    it => it.vote == vote.id
      and (it.pair.government == member.id or it.pair.opposition == member.id)
  )
}

pub spec fn has_leave(book: Book, member: Member, vote: Vote) -> Bool {
  book.grants.has(Grant { member: member.id, vote: vote.id })
}

// Only a confirmed pair, leave, or going regardless keeps a member out of their lobby.
pub spec fn stays_away(book: Book, member: Member, vote: Vote) -> Bool {
  has_pair(book, member, vote)
    or member.requests.any(request => request.is_firm and falls_in(vote, request))
    or (has_leave(book, member, vote) and member.requests.any(request => falls_in(vote, request)))
}

// The heads that go through one lobby when every seat is filled.
pub spec fn full_lobby(sitting: Sitting, vote: Vote, lobby: Position) -> Int {
  sitting.members.count(member => lobby_of(member, vote) == lobby)
    + unnamed_in(lobby, sitting, vote, :government, sitting.government.seats)
    + unnamed_in(lobby, sitting, vote, :opposition, sitting.opposition.seats)
}

// The heads that are missing from that lobby, as the book stands.
pub spec fn missing_from(book: Book, vote: Vote, lobby: Position) -> Int {
  book.sitting.members.count(
    member => lobby_of(member, vote) == lobby and stays_away(book, member, vote)
  )
}

// Those of them who are away without a pair.
pub spec fn loose_from(book: Book, vote: Vote, lobby: Position) -> Int {
  book.sitting.members.count(
    member => lobby_of(member, vote) == lobby
      and stays_away(book, member, vote)
      and not has_pair(book, member, vote)
  )
}

// The vote's own, or else the day's.
pub spec fn safety_margin_for(sitting: Sitting, vote: Vote) -> SafetyMargin? {
  if vote.safety_margin is none { sitting.safety_margin } else { vote.safety_margin }
}

// Each of a party's seats that no named member holds follows the line.
spec fn unnamed_in(lobby: Position, sitting: Sitting, vote: Vote, side: Side, seats: Int) -> Int {
  if line_of(side, vote) == lobby {
    seats - sitting.members.count(it => it.side == side)
  } else {
    0
  }
}
