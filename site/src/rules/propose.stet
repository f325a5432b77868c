// Proposes pairs. Nothing here is trusted: each pairing has to be accepted by a trial copy of the
// book, which keeps the rules.
//
// A vote's result comes first: it's brought as near to the expected one as any pairs could bring
// it. Within that, it gets as many pairs as it can have. When there aren't enough partners to go
// round, they go first to those who leave regardless, and then to those whose whole request can be
// met. After that, the same two members are kept together.
import ./book { Book }
import ./count { Outcome }
import ./house { Position, Side, Vote, VoteId }
import ./margins
import ./matching { Candidate, Quota, cheapest_matching }
import ./needs { Needs, Options }
import ./pairings { Agreement, Pair, Pairing, by_pair }

pub fn proposals(book: Book) -> List<Agreement> {
  // They can all be confirmed together, and doing that upsets no result.
  claim book.are_fair_together(result)
  claim every after: Book {
    if after.is_result_of(book, result) {
      every vote in book.sitting.votes { not upsets(book, after, vote) }
    }
  }

  // So a vote that has its expected result keeps it.
  claim every after: Book {
    if after.is_result_of(book, result) {
      every vote in book.sitting.votes {
        count.is_upset(book, vote) or not count.is_upset(after, vote)
      }
    }
  }

  // A pair that was broken or declined isn't proposed.
  claim every agreement in result { not book.kept_apart.has(agreement.pair) }

  // Pairs come first, so they're proposed as if nobody had leave.
  bare = book.without_leave()
  trial = pair_off_the_day(bare)
  found = added_to(bare, trial)
  prove every after: Book {
    if after.is_result_of(book, found) {
      every vote in book.sitting.votes { not upsets(book, after, vote) }
    }
  } by {
    order_and_leave_are_ignored(book, [], book, bare)
    order_and_leave_are_ignored(book, found, trial, after)
  }

  found
}

// Returns a trial copy of the book. The votes are taken in order of time, and for each it finds the
// pairs that are still open, prices them, chooses among them and adds the choice.
fn pair_off_the_day(book: Book) -> Book {
  claim extends(book, result)
  claim every vote in book.sitting.votes { not upsets(book, result, vote) }
  claim every pairing in result.pairings {
    book.pairings.has(pairing) or not book.kept_apart.has(pairing.pair)
  }

  needs = Needs(book)
  var trial = copy book
  for vote in book.sitting.timetable() {
    invariant extends(book, trial)
    invariant every other in book.sitting.votes { not upsets(book, trial, other) }

    // Every new pair is one of the options, and none of those is kept apart.
    invariant every pairing in trial.pairings {
      book.pairings.has(pairing) or needs.options.has(pairing.pair)
    }

    open = open_options(trial, vote.id, needs.options)
    add_if_safe(edit trial, vote, choose_by_result(trial, vote, price(trial, vote.id, open, needs)))
  }

  trial
}

// The options for this vote in which neither member is paired for it yet.
fn open_options(book: Book, vote: VoteId, options: Options) -> Options {
  claim every pair, _ in result { options.has(pair) }

  taken = Set.of(book.pairings
    .filter(it => it.vote == vote)
    .flat_map(it => [it.pair.government, it.pair.opposition]))
  options.filter(
    (pair, votes) => votes.has(vote)
      and not taken.has(pair.government)
      and not taken.has(pair.opposition)
  )
}

// Gives each pair a cost, which is lower the more it's preferred. Being partners already outweighs
// having more votes in common, and priority outweighs both.
fn price(book: Book, vote: VoteId, open: Options, needs: Needs) -> List<Candidate> {
  claim every candidate in result { open.has(candidate.pair) }

  longest = open.values().map(votes => votes.size).max() else return []
  partners = Set.of(book.pairings.map(pairing => pairing.pair))

  // Having fewer votes in common costs a pair less than `longest`, and being new costs `longest`.
  // So the two come to less than `2 * longest`, and no choice has more than `open.size` pairs. One
  // step of one member's priority therefore costs more than a whole choice could save on them.
  new_partner_cost = longest
  priority_cost = 2 * longest * open.size
  open.map((pair, votes) => {
    ranks = Side.all.sum(side => Int(needs.priority(pair.on(side), vote)))
    strangeness = if partners.has(pair) { 0 } else { new_partner_cost }
    Candidate { pair, cost: (longest - votes.size) + strangeness + ranks * priority_cost }
  })
}

// The cheapest pairs that give the vote its expected result, or else a tie. If none do, no choice
// changes its result.
fn choose_by_result(book: Book, vote: Vote, candidates: [Candidate]) -> List<Pair> {
  claim every pair in result { candidates.any(candidate => candidate.pair == pair) }

  if candidates.is_empty() { return [] }
  preferred = cheapest_matching(candidates, none)
  with_preferred = after_adding(book, vote, preferred)
  if not count.is_upset(with_preferred, vote) { return preferred }

  margin = count.tally(with_preferred, vote).margin()
  narrowest = count.full_house(book.sitting, vote).margin().clamp(-1, 1)
  for wanted in [narrowest, 0] {
    quota = quota_to_move(wanted - margin, book, vote, preferred) else continue
    pairs = cheapest_matching(candidates, quota)
    if count.tally(after_adding(book, vote, pairs), vote).margin() == wanted { return pairs }
  }

  preferred
}

// What it takes to add `swing` to the Ayes' lead. A lobby gains one for each of its members who
// goes regardless and is paired, and the preferred pairs already have as many of those as can be,
// in both lobbies. So the only way is to pair that many fewer in the lobby that's too far ahead.
fn quota_to_move(swing: Int, book: Book, vote: Vote, preferred: [Pair]) -> Quota? {
  ahead = if swing > 0 { Position.no } else { Position.aye }
  lobby = book.sitting.members.filter(member => member.position(vote) == ahead)
  rationed = lobby.filter(member => member.goes_regardless(vote)).map(member => member.id)
  limit = rationed.count(id => preferred.any(pair => pair.has(id))) - swing.abs()
  if limit < 0 { return none }
  Quota { lobby: Set.of(lobby.map(member => member.id)), rationed: Set.of(rationed), limit }
}

// Adds these pairs, unless that would upset the vote's result. The search should never choose such
// pairs, but it isn't proved, so the claims rest on this check.
fn add_if_safe(edit trial: Book, vote: Vote, pairs: [Pair]) {
  proved require trial.sitting.votes.has(vote)
  claim extends(old trial, trial)
  claim every other in trial.sitting.votes { not upsets(old trial, trial, other) }
  claim every pairing in trial.pairings {
    (old trial).pairings.has(pairing) or pairs.has(pairing.pair)
  }

  next = after_adding(trial, vote, pairs)
  before = count.tally(trial, vote).outcome()
  expected = count.full_house(trial.sitting, vote).outcome()
  if is_between(count.tally(next, vote).outcome(), before, expected) { trial = next }
}

fn is_between(outcome: Outcome, a: Outcome, b: Outcome) -> Bool {
  outcome == a or outcome == b or (outcome == :tied and a != b)
}

// A copy of the book, with these pairs added for this one vote.
fn after_adding(book: Book, vote: Vote, pairs: [Pair]) -> Book {
  claim extends(book, result)
  claim every other in book.sitting.votes {
    other.id == vote.id or count.tally(result, other) == count.tally(book, other)
  }

  claim every pairing in result.pairings { book.pairings.has(pairing) or pairs.has(pairing.pair) }

  var next = copy book
  for pair in pairs {
    invariant every pairing in next.pairings[book.pairings.size..] {
      pairing.vote == vote.id and pairs.has(pairing.pair)
    }

    _ = next.add(Pairing { pair, vote: vote.id })
  }

  prove every other in book.sitting.votes {
    if other.id != vote.id { count.tally(next, other) == count.tally(book, other) }
  } by {
    count.same_pairs_same_tally(next, book, other)
  }

  next
}

// The agreements that would turn the book into the trial copy.
fn added_to(book: Book, trial: Book) -> List<Agreement> {
  proved require extends(book, trial)
  claim book.are_fair_together(result) and trial.is_result_of(book, result)
  claim every agreement in result {
    trial.pairings.any(pairing => pairing.pair == agreement.pair and not book.pairings.has(pairing))
  }

  added = trial.pairings[book.pairings.size..]
  prove added.all_distinct(it => it)
  found = by_pair(book.sitting, added)
  prove every agreement in found {
    added.has(Pairing { pair: agreement.pair, vote: agreement.votes[0] })
  }

  found
}

// The vote has a new result that isn't the expected one, or a tie on the way back to it.
spec fn upsets(before: Book, after: Book, vote: Vote) -> Bool {
  outcome = count.tally(after, vote).outcome()
  count.is_upset(after, vote)
    and outcome != count.tally(before, vote).outcome()
    and not (outcome == :tied and count.is_upset(before, vote))
}

// The later book has the earlier one's pairings, and then perhaps some more.
spec fn extends(earlier: Book, later: Book) -> Bool {
  identical(later.sitting, earlier.sitting)
    and later.pairings.size >= earlier.pairings.size
    and later.pairings[..earlier.pairings.size] == earlier.pairings
}

// Two books that hold the same agreements have the same results, in whatever order they were
// confirmed, and whoever has leave.
proof fn order_and_leave_are_ignored(book: Book, agreements: [Agreement], a: Book, b: Book) {
  require a.is_result_of(book, agreements) and b.is_result_of(book, agreements)
  claim every vote in book.sitting.votes {
    count.tally(a, vote).outcome() == count.tally(b, vote).outcome()
  }

  prove every vote in book.sitting.votes {
    count.tally(a, vote).outcome() == count.tally(b, vote).outcome()
  } by {
    margins.same_pairs_same_outcome(a, b, vote)
  }
}
