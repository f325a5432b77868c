import ./board
import ./house { Member }
import ./pairings { Agreement }
import ./propose
import ./worlds { Plan, World, id_of, pair_of, sitting_of, votes_at }

const all_day = Plan { hours: (0, 3) }

// G0 is paired with O0 for all four votes.
fn paired_day(colleagues: [Plan]) -> Book {
  var book = Book(sitting_of([all_day] + colleagues, [all_day, all_day]))
  expect book.confirm(book.possible_agreement(pair_of(book, 0, 0)))
  book
}

fn to_g1(book: Book, hours: [Int]) -> Handover {
  Handover {
    pair: pair_of(book, 0, 0),
    side: :government,
    colleague: id_of(book, "G1"),
    votes: votes_at(book, hours),
  }
}

test "a colleague isn't offered a vote on which they wouldn't oppose the partner" {
  position = each(house.Position.no, house.Position.abstain)
  book = paired_day([
    Plan { hours: (0, 2), dissent: (1, position) },
    Plan { hours: (3, 3), dissent: (3, position) },
  ])
  expect offers(book, pair_of(book, 0, 0), :government) == [to_g1(book, [0, 2])]
}

test "a colleague isn't offered a vote that they're paired for, and keeps that pair" {
  var book = paired_day([all_day])
  theirs = Agreement { pair: pair_of(book, 1, 1), votes: votes_at(book, [1, 2]) }
  expect book.confirm(theirs)
  expect offers(book, pair_of(book, 0, 0), :government) == [to_g1(book, [0, 3])]
  expect book.hand_over(to_g1(book, [0, 3]))
  expect book.agreements() == [
    Agreement { pair: pair_of(book, 1, 0), votes: votes_at(book, [0, 3]) },
    Agreement { pair: pair_of(book, 0, 0), votes: votes_at(book, [1, 2]) },
    theirs,
  ]
}

test "a handover is refused whole if one of its votes can't be taken over, or it has none" {
  before = paired_day([Plan { hours: (0, 2) }])
  var book = copy before
  expect not book.hand_over(to_g1(book, [0, 1, 3])) and not book.hand_over(to_g1(book, []))
  expect not book.hand_over(Handover { ..to_g1(book, [0]), pair: pair_of(book, 0, 1) })
  expect not book.hand_over(Handover { ..to_g1(book, [0]), side: :opposition })
  expect book == before
}

test "a handover allows its new pair, and no other that was kept apart" {
  var book = paired_day([all_day])
  for (g, o) in [(0, 0), (1, 0), (1, 1)] { book.keep_apart(pair_of(book, g, o)) }
  expect book.hand_over(to_g1(book, [2]))
  expect book.kept_apart == [pair_of(book, 0, 0), pair_of(book, 1, 1)]
}

// The ticket's words, and the brief's two rules.
fn offers_by_model(book: Book, agreement: Agreement, first: Member) -> List<Handover> {
  var found = List<Handover>()
  for row in board.rows(book) {
    :member(answer) = row else continue
    colleague = answer.member
    if colleague.side != first.side or colleague.id == first.id { continue }
    votes = book.sitting.timetable().filter(
      vote => agreement.votes.has(vote.id)
        and colleague.requests.any(request => request.span.covers(vote.time))
        and colleague.position(vote) == first.position(vote)
        and not book.pairings.any(it => it.vote == vote.id and it.pair.has(colleague.id))
    )
    if votes.is_empty() { continue }
    found.push(Handover {
      pair: agreement.pair,
      side: first.side,
      colleague: colleague.id,
      votes: votes.map(vote => vote.id),
    })
  }

  found
}

fn expect_handed_over(before: Book, first: Member, offer: Handover) {
  var after = copy before
  expect after.hand_over(offer) and after.sitting == before.sitting
  partner = offer.pair.other_than(first.id)
  for vote in before.sitting.votes {
    for member in before.sitting.members {
      var owed = before.partner(member.id, vote.id)
      if offer.votes.has(vote.id) {
        if member.id == first.id { owed = none }
        if member.id == offer.colleague { owed = partner }
        if member.id == partner { owed = offer.colleague }
      }

      expect after.partner(member.id, vote.id) == owed
    }
  }
}

test "the offers are the model's, and each changes just three members' partners" (world: World) {
  var book = world.book()
  for agreement in propose.proposals(book).chunks(2).map(it => it[0]) {
    expect book.confirm(agreement)
  }

  for agreement in book.agreements() {
    for first in book.sitting.members.filter(member => agreement.pair.has(member.id)) {
      offered = offers(book, agreement.pair, first.side)
      expect offered == offers_by_model(book, agreement, first)
      for offer in offered { expect_handed_over(book, first, offer) }
    }
  }
}
