// Proposes pairs. Nothing here is trusted: each pairing has to be accepted by a trial copy of the
// book, which keeps the rules.
//
// Each vote gets as many pairs as it can have, unless fewer would keep it nearer to its expected
// result. When there aren't enough partners to go round, they go first to those who leave
// regardless, and then to those whose whole request can be met. After that, the same two members
// are kept together.
import ./book { Agreement, Book, Pair, Pairing, gather }
import ./count { Outcome }
import ./house { Side, Vote, VoteId }
import ./margins
import ./matching { Candidate, cheapest_matching }
import ./needs { Needs, Options }

pub fn proposals(book: Book) -> List<Agreement> {
  // They can all be confirmed together, and doing that upsets no result.
  claim book.are_fair_together(result)
  claim every after: Book {
    if after.is_result_of(book, result) {
      every vote in book.sitting.votes { not upsets(book, after, vote) }
    }
  }

  // So a vote that has its expected result keeps it.
  claim every after: Book {
    if after.is_result_of(book, result) {
      every vote in book.sitting.votes {
        count.is_upset(book, vote) or not count.is_upset(after, vote)
      }
    }
  }

  // A pair that was broken or declined isn't proposed.
  claim every agreement in result { not book.kept_apart.has(agreement.pair) }

  // Pairs come first, so they're proposed as if nobody had leave.
  bare = book.without_leave()
  trial = with_best_pairs(bare)
  found = added_to(bare, trial)
  prove every after: Book {
    if after.is_result_of(book, found) {
      every vote in book.sitting.votes { not upsets(book, after, vote) }
    }
  } by {
    order_is_ignored(book, [], book, bare)
    order_is_ignored(book, found, trial, after)
  }

  found
}

// The vote has a new result that isn't the expected one, or a tie on the way back to it.
spec fn upsets(before: Book, after: Book, vote: Vote) -> Bool {
  outcome = count.tally(after, vote).outcome()
  count.is_upset(after, vote)
    and outcome != count.tally(before, vote).outcome()
    and not (outcome == :tied and count.is_upset(before, vote))
}

// The later book has the earlier one's pairings, and then perhaps some more.
spec fn extends(earlier: Book, later: Book) -> Bool {
  identical(later.sitting, earlier.sitting)
    and later.pairings.size >= earlier.pairings.size
    and later.pairings[..earlier.pairings.size] == earlier.pairings
}

// The agreements that would turn the book into the trial copy.
fn added_to(book: Book, trial: Book) -> List<Agreement> {
  proved require extends(book, trial)
  claim book.are_fair_together(result) and trial.is_result_of(book, result)
  claim every agreement in result {
    trial.pairings.any(pairing => pairing.pair == agreement.pair and not book.pairings.has(pairing))
  }

  added = trial.pairings[book.pairings.size..]
  prove every pairing in added {
    trial.pairings.has(pairing) and not book.pairings.has(pairing)
  }

  prove added.all_distinct(it => it)
  found = gather(book.sitting, added)
  prove every agreement in found {
    added.has(Pairing { pair: agreement.pair, vote: agreement.votes[0] })
  }

  found
}

fn with_best_pairs(book: Book) -> Book {
  claim extends(book, result)
  claim every vote in book.sitting.votes { not upsets(book, result, vote) }
  claim every pairing in result.pairings {
    book.pairings.has(pairing) or not book.kept_apart.has(pairing.pair)
  }

  needs = Needs(book)
  var trial = copy book
  for vote in book.sitting.timetable() {
    invariant extends(book, trial)
    invariant every other in book.sitting.votes { not upsets(book, trial, other) }
    invariant every pairing in trial.pairings {
      book.pairings.has(pairing) or needs.options.has(pairing.pair)
    }

    open = needs.options.filter((_, votes) => votes.has(vote.id))
    prove every pair, _ in open { needs.options.has(pair) }
    pair_off(edit trial, vote, open, needs)
  }

  trial
}

// The later book adds only pairs from among these, and upsets no result.
spec fn adds_safely(earlier: Book, later: Book, options: Options) -> Bool {
  extends(earlier, later)
    and (every vote in earlier.sitting.votes { not upsets(earlier, later, vote) })
    and every pairing in later.pairings {
      earlier.pairings.has(pairing) or options.has(pairing.pair)
    }
}

// Adds pairs for one vote, until no more are safe.
fn pair_off(edit trial: Book, vote: Vote, options: Options, needs: Needs) {
  proved require trial.sitting.votes.has(vote)
  claim adds_safely(old trial, trial, options)

  loop {
    invariant adds_safely(old trial, trial, options)

    size = trial.pairings.size
    best = best_pairs(trial, vote.id, options, needs)
    with_best = with_pairs(trial, vote, best)
    if not count.is_upset(with_best, vote) {
      trial = with_best
      return
    }

    // Two unpaired absences can cancel by luck, and pairing only one of them spoils that. So take
    // the pairs that move the margin one at a time, starting with those that win back lost votes,
    // and share out the other partners after that.
    shortfall = count.full_house(trial.sitting, vote).margin() - count.tally(trial, vote).margin()
    moving = best
      .filter(pair => not is_steady(pair, vote.id, needs))
      .sorted_by(pair => -shortfall * swing_of(pair, trial, vote))
    for pair in moving {
      invariant adds_safely(old trial, trial, options)

      add_if_safe(edit trial, vote, [pair])
    }

    if trial.pairings.size > size { continue }
    steady = options.filter((pair, _) => is_steady(pair, vote.id, needs))
    add_if_safe(edit trial, vote, best_pairs(trial, vote.id, steady, needs))
    if trial.pairings.size == size { return }
  }
}

// Either both members are away already, or neither is.
fn is_steady(pair: Pair, vote: VoteId, needs: Needs) -> Bool {
  Side.all.count(side => needs.priority(pair.on(side), vote) == :goes_regardless) != 1
}

// What pairing these two adds to the Ayes' lead, by canceling the absence of one who goes anyway.
fn swing_of(pair: Pair, book: Book, vote: Vote) -> Int {
  book.sitting.members
    .filter(member => pair.has(member.id) and member.goes_regardless(vote))
    .sum(member => member.position(vote).swing)
}

// Adds these pairs, unless that would upset the vote's result.
fn add_if_safe(edit trial: Book, vote: Vote, pairs: [Pair]) {
  proved require trial.sitting.votes.has(vote)
  claim extends(old trial, trial)
  claim every other in trial.sitting.votes { not upsets(old trial, trial, other) }
  claim every pairing in trial.pairings {
    (old trial).pairings.has(pairing) or pairs.has(pairing.pair)
  }

  next = with_pairs(trial, vote, pairs)
  before = count.tally(trial, vote).outcome()
  expected = count.full_house(trial.sitting, vote).outcome()
  if is_between(count.tally(next, vote).outcome(), before, expected) { trial = next }
}

fn with_pairs(book: Book, vote: Vote, pairs: [Pair]) -> Book {
  claim extends(book, result)
  claim every other in book.sitting.votes {
    other.id == vote.id or count.tally(result, other) == count.tally(book, other)
  }

  claim every pairing in result.pairings { book.pairings.has(pairing) or pairs.has(pairing.pair) }

  var next = copy book
  for pair in pairs {
    invariant every pairing in next.pairings[book.pairings.size..] {
      pairing.vote == vote.id and pairs.has(pairing.pair)
    }

    _ = next.add(Pairing { pair, vote: vote.id })
  }

  prove every other in book.sitting.votes {
    if other.id != vote.id { count.tally(next, other) == count.tally(book, other) }
  } by {
    count.same_pairs_same_tally(next, book, other)
  }

  next
}

fn is_between(outcome: Outcome, a: Outcome, b: Outcome) -> Bool {
  outcome == a or outcome == b or (outcome == :tied and a != b)
}

fn best_pairs(book: Book, vote: VoteId, options: Options, needs: Needs) -> List<Pair> {
  claim every pair in result { options.has(pair) }

  partners = Set.of(book.pairings.map(pairing => pairing.pair))
  taken = Set.of(book.pairings
    .filter(it => it.vote == vote)
    .flat_map(it => [it.pair.government, it.pair.opposition]))
  open =
    options.filter((pair, _) => not taken.has(pair.government) and not taken.has(pair.opposition))
  longest = open.values().map(votes => votes.size).max() else return []

  // Being partners already outweighs having more votes in common, and priority outweighs both.
  new_partner_cost = longest
  priority_cost = 2 * longest * open.size
  cheapest_matching(open.map((pair, votes) => {
    ranks = Side.all.sum(side => Int(needs.priority(pair.on(side), vote)))
    strangeness = if partners.has(pair) { 0 } else { new_partner_cost }
    Candidate { pair, cost: (longest - votes.size) + strangeness + ranks * priority_cost }
  }))
}

// Two books that hold the same agreements have the same results, whoever has leave.
proof fn order_is_ignored(book: Book, agreements: [Agreement], a: Book, b: Book) {
  require a.is_result_of(book, agreements) and b.is_result_of(book, agreements)
  claim every vote in book.sitting.votes {
    count.tally(a, vote).outcome() == count.tally(b, vote).outcome()
  }

  prove every vote in book.sitting.votes {
    count.tally(a, vote).outcome() == count.tally(b, vote).outcome()
  } by {
    margins.same_pairs_same_outcome(a, b, vote)
  }
}
