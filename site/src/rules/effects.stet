// What confirming or breaking a pair would do to each vote, before it's done.
import ./book { Agreement, Book, Pair, Pairing }
import ./count { Tally, attendance, full_house, tally }
import ./house { Vote }

// One vote's count before and after a change, and what's expected of it in a full House.
pub data Effect { vote: Vote, before: Tally, after: Tally, expected: Tally }

pub fn Effect.changes_result(self) -> Bool { @after.outcome() != @before.outcome() }

pub fn Effect.restores_result(self) -> Bool {
  @changes_result() and @after.outcome() == @expected.outcome()
}

pub fn Effect.upsets_result(self) -> Bool {
  @changes_result() and @after.outcome() != @expected.outcome()
}

pub fn after_breaking(book: Book, pair: Pair) -> Book {
  var broken = copy book
  broken.break_pair(pair)
  broken
}

pub fn of_breaking(book: Book, pair: Pair) -> List<Effect> {
  // Just the votes that the pair counts for are listed.
  claim every vote in book.sitting.votes {
    result.any(effect => effect.vote == vote) == book.pairings.has(Pairing { pair, vote: vote.id })
  }

  claim every effect in result {
    effect.before == tally(book, effect.vote)
      and effect.after == tally(after_breaking(book, pair), effect.vote)
  }

  votes =
    book.sitting.timetable().filter(vote => book.pairings.has(Pairing { pair, vote: vote.id }))
  compare(book, after_breaking(book, pair), votes)
}

pub fn of_confirming(book: Book, agreement: Agreement) -> List<Effect> {
  var confirmed = copy book
  if not confirmed.confirm(agreement) { return [] }
  compare(book, confirmed, book.sitting.timetable().filter(vote => agreement.votes.has(vote.id)))
}

fn compare(before: Book, after: Book, votes: [Vote]) -> List<Effect> {
  votes.map(vote => Effect {
    vote,
    before: tally(before, vote),
    after: tally(after, vote),
    expected: full_house(before.sitting, vote),
  })
}

// On a vote that isn't listed, breaking the pair changes neither the count nor anyone's
// whereabouts.
pub proof fn breaking_hides_nothing(book: Book, pair: Pair, vote: Vote) {
  require book.sitting.votes.has(vote)
  require not of_breaking(book, pair).any(effect => effect.vote == vote)

  spec broken = after_breaking(book, pair)
  claim every member in book.sitting.members {
    attendance(broken, member, vote) == attendance(book, member, vote)
  }

  claim tally(broken, vote) == tally(book, vote)

  count.same_attendance_same_tally(broken, book, vote)
}
