// Proposes leave without a pair. As with the pairs, each grant has to be accepted by a trial copy of
// the book, which keeps the rules.
import ./book { Agreement, Book, Grant }
import ./papers { Leave }

// Each member's grants are together, in the order that they're to be made.
pub fn proposals(book: Book, proposed_pairs: [Agreement]) -> List<Grant> {
  if book.sitting.votes.all(vote => book.spare(vote) is none) { return [] }
  waiting = papers.all_leave(book)
    .filter(
      leave => not book.passed_over.has(leave.member.id)
        and not proposed_pairs.any(it => it.pair.has(leave.member.id))
    )
    .sorted_by(leave => leave.recalled.size)
    .map(leave => grants_for(leave))

  // First come those whose recalls can all be lifted, and then whatever still fits.
  var trial = copy book
  for wanted in waiting {
    if wanted.all(grant => trial.obstacle(grant) is none) { grant_what_fits(edit trial, wanted) }
  }

  for wanted in waiting { grant_what_fits(edit trial, wanted) }
  trial.grants[book.grants.size..]
}

fn grants_for(leave: Leave) -> List<Grant> {
  leave.recalled.map(vote => Grant { member: leave.member.id, vote: vote.id })
}

fn grant_what_fits(edit trial: Book, wanted: [Grant]) {
  for grant in wanted { _ = trial.grant(grant) }
}
