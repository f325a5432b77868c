// Proposes pairs. Nothing here is trusted: each pairing has to be accepted by a trial copy of the
// book, which keeps the rules.
//
// Each vote gets as many pairs as it can have, unless they would upset its result. When there
// aren't enough partners to go round, they go first to those who leave regardless, and then to
// those whose whole request can be met. After that, the same two members are kept together.
import ./book { Agreement, Book, Pair, Pairing, gather }
import ./count
import ./house { Side, Vote, VoteId }
import ./matching { Candidate, cheapest_matching }
import ./needs { Needs, Options }

pub fn proposals(book: Book) -> List<Agreement> {
  needs = Needs(book)
  var trial = copy book
  for vote in book.sitting.timetable() {
    open = needs.options.filter((_, votes) => votes.has(vote.id))
    if add_if_safe(edit trial, vote, open, needs) { continue }

    // Two unpaired absences can cancel by luck, and pairing only one of them spoils that. So take
    // the pairs that can't move the margin, and then the rest if they've become safe.
    steady = open.filter((pair, _) => is_steady(pair, vote.id, needs))
    _ = add_if_safe(edit trial, vote, steady, needs)
    _ = add_if_safe(edit trial, vote, open, needs)
  }

  gather(book.sitting, trial.pairings[book.pairings.size..])
}

// Either both members are away already, or neither is.
fn is_steady(pair: Pair, vote: VoteId, needs: Needs) -> Bool {
  Side.all.count(side => needs.priority(pair.on(side), vote) == :goes_regardless) != 1
}

// Adds the best of these pairs, unless that would give the vote a new result that isn't expected.
fn add_if_safe(edit trial: Book, vote: Vote, options: Options, needs: Needs) -> Bool {
  var next = copy trial
  for pair in best_pairs(trial, vote.id, options, needs) {
    _ = next.add(Pairing { pair, vote: vote.id })
  }

  is_changed = count.tally(next, vote).outcome() != count.tally(trial, vote).outcome()
  if is_changed and count.is_upset(next, vote) { return false }
  trial = next
  true
}

fn best_pairs(book: Book, vote: VoteId, options: Options, needs: Needs) -> List<Pair> {
  partners = Set.of(book.pairings.map(pairing => pairing.pair))
  taken = Set.of(book.pairings
    .filter(it => it.vote == vote)
    .flat_map(it => [it.pair.government, it.pair.opposition]))
  open =
    options.filter((pair, _) => not taken.has(pair.government) and not taken.has(pair.opposition))
  longest = open.values().map(votes => votes.size).max() else return []

  // Being partners already outweighs having more votes in common, and priority outweighs both.
  new_partner_cost = longest
  priority_cost = 2 * longest * open.size
  cheapest_matching(open.map((pair, votes) => {
    ranks = Side.all.sum(side => Int(needs.priority(pair.on(side), vote)))
    strangeness = if partners.has(pair) { 0 } else { new_partner_cost }
    Candidate { pair, cost: (longest - votes.size) + strangeness + ranks * priority_cost }
  }))
}
