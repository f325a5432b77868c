// Proposes leave without a pair. As with the pairs, each grant has to be accepted by a trial copy
// of the book, which keeps the rules.
import ./book { Book }
import ./grants { Grant }
import ./house { MemberId }
import ./pairings { Agreement }
import ./papers { Answer }
import ./safety

// Each member's grants are together, in the order that they're to be made.
pub fn proposals(book: Book, proposed_pairs: [Agreement]) -> List<Grant> {
  // They can all be granted together.
  claim safety.are_allowed(book.sitting, book.pairings, book.grants + result)

  // None is for someone who has a proposed pair, or was passed over.
  claim every grant in result { is_open_to(book, proposed_pairs, grant.member) }

  if book.sitting.votes.all(vote => book.spare(vote) is none) { return [] }
  waiting = papers.all_answers(book)
    .filter(answer => is_open_to(book, proposed_pairs, answer.member.id))
    .sorted_by(answer => answer.recalled.size)
    .map(answer => grants_for(answer))

  prove every wanted in waiting {
    wanted.all(grant => is_open_to(book, proposed_pairs, grant.member))
  }

  // First come those whose recalls can all be lifted, and then whatever still fits.
  var trial = copy book
  for wanted in waiting {
    if wanted.all(grant => trial.obstacle(grant) is none) { grant_what_fits(edit trial, wanted) }
  }

  for wanted in waiting { grant_what_fits(edit trial, wanted) }

  trial.grants[book.grants.size..]
}

fn is_open_to(book: Book, proposed_pairs: [Agreement], id: MemberId) -> Bool {
  claim result
    == (not book.passed_over.has(id)
      and every it in proposed_pairs { it.pair.government != id and it.pair.opposition != id })

  not book.passed_over.has(id) and not proposed_pairs.any(it => it.pair.has(id))
}

fn grants_for(answer: Answer) -> List<Grant> {
  answer.recalled.map(vote => Grant { member: answer.member.id, vote: vote.id })
}

fn grant_what_fits(edit trial: Book, wanted: [Grant]) {
  claim identical(trial.sitting, (old trial).sitting) and trial.pairings == (old trial).pairings
  claim trial.grants.starts_with((old trial).grants)
  claim every grant in trial.grants[(old trial).grants.size..] { wanted.has(grant) }

  for grant in wanted { _ = trial.grant(grant) }
}
