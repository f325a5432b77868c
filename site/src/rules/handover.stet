// Who could take over a member's place in a pair.
import ./book { Book, Handover, Pair, Pairing }
import ./house { MemberId, Side }
import ./papers

// The colleagues are in the board's order, and each one's votes in order of time.
pub fn offers(book: Book, pair: Pair, side: Side) -> List<Handover> {
  papers.all_leave(book)
    .map(leave => offer_to(book, pair, side, leave.member.id))
    .filter(offer => not offer.votes.is_empty())
}

fn offer_to(book: Book, pair: Pair, side: Side, colleague: MemberId) -> Handover {
  votes = book.sitting.timetable()
    .map(vote => vote.id)
    .filter(vote => book.can_take_over(Pairing { pair, vote }, side, colleague))
  Handover { pair, side, colleague, votes }
}
