// Who could take over a member's place in a pair, and what a handover leaves as it was.
import ./book { Book }
import ./effects { after_handing_over }
import ./house { Member, MemberId, Side, Vote, VoteId }
import ./pairings { Handover, Pair, Pairing }
import ./papers

// The colleagues are in the board's order, and each one's votes in order of time.
pub fn offers(book: Book, pair: Pair, side: Side) -> List<Handover> {
  // No offer would be refused, and nobody is offered twice.
  claim every offer in result {
    offer.pair == pair and offer.side == side and book.can_hand_over(offer)
  }

  claim result.all_distinct(offer => offer.colleague)

  // Each has all of the votes that its colleague could take over, and no such colleague is left
  // out.
  claim every member in book.sitting.members {
    every vote in book.sitting.votes {
      result.any(offer => offer.colleague == member.id and offer.votes.has(vote.id))
        == book.can_take_over(Pairing { pair, vote: vote.id }, side, member.id)
    }
  }

  asking = papers.all_answers(book).map(answer => answer.member)
  prove book.sitting.members.all_distinct(member => member.id)
  prove asking.all_distinct(member => member.id)
  prove every member in book.sitting.members { member.requests.is_empty() or asking.has(member) }
  all = asking.map(member => offer_to(book, pair, side, member.id))
  prove all.all_distinct(offer => offer.colleague)
  all.filter(offer => not offer.votes.is_empty())
}

fn offer_to(book: Book, pair: Pair, side: Side, colleague: MemberId) -> Handover {
  claim result.pair == pair and result.side == side and result.colleague == colleague
  claim every vote: VoteId {
    result.votes.has(vote) == book.can_take_over(Pairing { pair, vote }, side, colleague)
  }

  votes = book.sitting.timetable()
    .map(vote => vote.id)
    .filter(vote => book.can_take_over(Pairing { pair, vote }, side, colleague))
  Handover { pair, side, colleague, votes }
}

// A colleague can take over one of the pair's votes just when they're in the first member's party,
// asked to miss it, would vote as the first member would, and have no pair for it.
pub proof fn who_can_take_over(book: Book, pair: Pair, first: Member, other: Member, vote: Vote) {
  require book.sitting.members.has(first) and book.sitting.members.has(other)
  require book.sitting.votes.has(vote) and pair.on(first.side) == first.id

  spec pairing = Pairing { pair, vote: vote.id }
  claim book.can_take_over(pairing, first.side, other.id)
    == (book.pairings.has(pairing)
      and other.side == first.side
      and other.asks_to_miss(vote)
      and other.position(vote) == first.position(vote)
      and not book.is_paired(other.id, vote.id))

  if not book.pairings.has(pairing) { return }
  partner = book.sitting.member(pair.other_than(first.id)) else return
  taken = Pairing { pair: pair.replacing(first.side, other.id), vote: vote.id }
  prove book.sitting.member(first.id) == first and book.sitting.member(other.id) == other
  prove book.sitting.vote(vote.id) == vote
  if first.side == :government {
    prove house.can_pair(first, partner, vote)
    prove taken.counts(book.sitting) == house.can_pair(other, partner, vote)
  } else {
    prove house.can_pair(partner, first, vote)
    prove taken.counts(book.sitting) == house.can_pair(partner, other, vote)
  }
}

// The colleague is paired with the same partner for the votes that are handed over, and the old
// pair keeps the rest. No other pair gains or loses a vote.
pub proof fn just_those_votes_change_hands(
  book: Book,
  handover: Handover,
  after: Book,
  pair: Pair,
  vote: VoteId,
) {
  require after_handing_over(book, handover) is some(handed) and identical(after, handed)

  spec is_handed = handover.votes.has(vote)
  spec is_new = pair.on(handover.side) == handover.colleague and every side: Side {
    side == handover.side or pair.on(side) == handover.pair.on(side)
  }

  claim after.pairings.has(Pairing { pair, vote })
    == ((is_new and is_handed)
      or (book.pairings.has(Pairing { pair, vote }) and not (pair == handover.pair and is_handed)))
}

// Only the member who hands over can lose a pair. So the partner across the floor stays paired for
// every vote that they were paired for.
pub proof fn nobody_else_loses_a_pair(
  book: Book,
  handover: Handover,
  after: Book,
  member: Member,
  vote: VoteId,
) {
  require after_handing_over(book, handover) is some(handed) and identical(after, handed)
  require book.sitting.members.has(member) and book.is_paired(member.id, vote)
  claim member.side == handover.side or after.is_paired(member.id, vote)
  claim member.id == handover.pair.on(handover.side) or after.is_paired(member.id, vote)
}
