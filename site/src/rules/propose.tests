import random
import ./house { Position }
import ./sitting { Party }
import ./worlds { Plan, RoomyWorld, World, pair_of, sitting_of, votes_at }

const all_day = Plan { hours: (0, 3) }

fn agreement(book: Book, government: Int, opposition: Int, hours: [Int]) -> Agreement {
  Agreement { pair: pair_of(book, government, opposition), votes: votes_at(book, hours) }
}

fn with_proposals(book: Book) -> Book {
  var confirmed = copy book
  for proposal in proposals(book) { expect confirmed.confirm(proposal) }
  confirmed
}

test "nothing is proposed when only one party asks" {
  expect proposals(Book(sitting_of([], []))).is_empty()
  expect proposals(Book(sitting_of([all_day, all_day], []))).is_empty()
}

test "one long absence is covered by two short ones" {
  book = Book(sitting_of([all_day], [Plan { hours: (0, 1) }, Plan { hours: (2, 3) }]))
  expect proposals(book) == [agreement(book, 0, 0, [0, 1]), agreement(book, 0, 1, [2, 3])]
}

test "someone who goes regardless has the first call on a partner" {
  book = Book(sitting_of([Plan { hours: (1, 1) }, Plan { ..all_day, is_firm: true }], [all_day]))
  expect proposals(book) == [agreement(book, 1, 0, [0, 1, 2, 3])]
}

// The government leads by one, so two absences lose it the vote, and one pair only levels it.
test "they have the first call even if it takes more than one pair to win back a vote" {
  plain = Plan { hours: (0, 0) }
  firm = Plan { ..plain, is_firm: true }
  book = Book(sitting_of([firm, firm, plain], [plain]))
  expect count.unpaired_absentees(with_proposals(book), book.sitting.votes[0]).size == 1
}

test "two members are let go in preference to one" {
  book = Book(sitting_of([all_day, Plan { hours: (0, 1) }, Plan { hours: (2, 3) }], [all_day]))
  expect proposals(book) == [agreement(book, 1, 0, [0, 1]), agreement(book, 2, 0, [2, 3])]
}

test "members who are away for the same votes are kept together" {
  short = Plan { hours: (0, 1) }
  book = Book(sitting_of([short, all_day], [all_day, short]))
  expect Set.of(proposals(book))
    == Set.of([agreement(book, 0, 1, [0, 1]), agreement(book, 1, 0, [0, 1, 2, 3])])
}

test "a pair that's kept apart is worked around" {
  var book = Book(sitting_of([all_day, all_day], [all_day, all_day]))
  book.keep_apart(pair_of(book, 1, 1))
  expect Set.of(proposals(book).map(it => it.pair))
    == Set.of([pair_of(book, 0, 1), pair_of(book, 1, 0)])
}

test "a pair isn't proposed if it would spoil two absences that cancel" {
  firm = Plan { hours: (0, 0), is_firm: true }
  var book = Book(sitting_of([firm, Plan { hours: (0, 0) }], [firm]))
  book.keep_apart(pair_of(book, 0, 0))
  expect proposals(book).is_empty()
}

// Two Ayes and a rebel No go regardless, which leaves a tie. Pairing an Aye wins the vote back, and
// pairing the rebel as well throws it away again.
test "a result that one proposal restores isn't lost again by another" {
  plain = Plan { hours: (0, 0) }
  firm = Plan { ..plain, is_firm: true }
  book = Book(
    sitting_of(
      [firm, firm, Plan { ..firm, dissent: (0, :no) }],
      [plain, Plan { ..plain, dissent: (0, :aye) }],
    )
  )
  vote = book.sitting.votes[0]
  expect count.tally(book, vote).outcome() == :tied
  expect count.tally(with_proposals(book), vote).outcome() == :carried
}

// A result nearer to the expected one is better, then more pairs, and then fewer away unpaired.
fn score(book: Book, vote: Vote) -> (Int, Int, Int) {
  pairs = book.pairings.count(it => it.vote == vote.id)
  (-distance(book, vote), pairs, -count.unpaired_absentees(book, vote).size)
}

// Tries every way to pair the government's members from `first` on, and returns the best.
fn best_possible(book: Book, vote: Vote, first: Int) -> Book {
  if first == 4 { return book }
  var best = best_possible(book, vote, first + 1)
  for second in 0..4 {
    pair = pair_of(book, first, second)
    var trial = copy book
    if not book.kept_apart.has(pair) and trial.add(Pairing { pair, vote: vote.id }) {
      found = best_possible(trial, vote, first + 1)
      if score(found, vote) > score(best, vote) { best = found }
    }
  }

  best
}

// How many steps the vote's result is from the expected one, where a tie is between the other two.
fn distance(book: Book, vote: Vote) -> Int {
  expected = count.full_house(book.sitting, vote).outcome()
  (Int(count.tally(book, vote).outcome()) - Int(expected)).abs()
}

// The result has changed, and has come no nearer to the expected one.
fn upsets(before: Book, after: Book, vote: Vote) -> Bool {
  count.tally(after, vote).outcome() != count.tally(before, vote).outcome()
    and distance(after, vote) >= distance(before, vote)
}

test "a vote gets the best choice of pairs" (world: World, hour: worlds.Hour) {
  book = world.book()
  vote = book.sitting.votes[hour]
  expect score(with_proposals(book), vote) == score(best_possible(book, vote, 0), vote)
}

// A day whose first vote is close, and which half of the members miss regardless. Few generated
// worlds have a result that hangs on the choice of pairs.
fn close_day(edit rng: random.Rng) -> Book {
  plans = [Position.no, :aye].map(rebellion => List.filled_by(4, _ => Plan {
    hours: (0, rng.below(2)),
    is_firm: rng.below(2) == 0,
    dissent: if rng.below(4) == 0 { (0, rebellion) } else { none },
  }))

  var sitting = sitting_of(plans[0], plans[1])
  sitting.set_party(:government, Party { name: "Reds", seats: 4 + rng.below(3) })
  var book = Book(sitting)
  for _ in 0..rng.below(2) {
    pair = pair_of(book, rng.below(4), rng.below(4))
    _ = book.add(Pairing { pair, vote: book.sitting.votes[0].id })
  }

  for _ in 0..rng.below(16) { book.keep_apart(pair_of(book, rng.below(4), rng.below(4))) }
  book
}

test "a close vote gets the best choice of pairs, whichever proposal is confirmed first" (
  seed: u64,
) {
  set_time_limit(120s)
  var rng = random.new(seed)
  for _ in 0..25 {
    book = close_day(edit rng)
    vote = book.sitting.votes[0]
    best = score(best_possible(book, vote, 0), vote)
    expect score(with_proposals(book), vote) == best
    for proposal in proposals(book) {
      var begun = copy book
      expect begun.confirm(proposal)
      expect score(with_proposals(begun), vote) == best
    }
  }
}

// Tries giving each of them every possible partner, in place of any proposal for that partner.
test "whoever goes regardless isn't passed over, unless their pair would harm the result" (
  world: World,
  hour: worlds.Hour,
) {
  book = world.book()
  vote = book.sitting.votes[hour]
  after = with_proposals(book)
  for absent in count.unpaired_absentees(after, vote) {
    for other in book.sitting.members {
      pair = Pair.with_member(absent, other.id)
      rival = after.partner(other.id, vote.id).map(id => copy book.sitting.member(id)) else none
      if book.kept_apart.has(pair) or (rival?.goes_regardless(vote) else false) { continue }
      var swapped = copy book
      if not swapped.add(Pairing { pair, vote: vote.id }) { continue }
      for pairing in after.pairings { _ = swapped.add(pairing) }
      expect distance(swapped, vote) > distance(after, vote)
    }
  }
}

test "no choice among the proposals gives a better result than all of them" (
  world: World,
  hour: worlds.Hour,
) {
  book = world.book()
  vote = book.sitting.votes[hour]
  offered = proposals(book).filter(proposal => proposal.votes.has(vote.id))
  of_all = distance(with_proposals(book), vote)
  for bits in 0..(1 << offered.size) {
    var trial = copy book
    for i, proposal in offered {
      if ((bits >> i) & 1) == 1 { expect trial.confirm(proposal) }
    }

    expect distance(trial, vote) >= of_all
  }
}

test "once the proposals are confirmed, there are no more" (world: World) {
  book = world.book()
  expect proposals(book).all(proposal => not book.kept_apart.has(proposal.pair))
  expect proposals(with_proposals(book)).is_empty()
}

// With no rebels, a group of the government's members can all go if no vote needs more partners
// than the opposition has away. This tries every group.
test "with no rebels, as many are cleared as could be" (hours: [(worlds.Hour, worlds.Hour); 8]) {
  plans = hours.map(it => Plan { hours: it })
  book = Book(sitting_of(plans[..4], plans[4..]))
  (ours, theirs) = (book.sitting.members[..4], book.sitting.members[4..])
  var most = 0
  for bits in 0..16 {
    group = [0, 1, 2, 3].filter(i => ((bits >> i) & 1) == 1).map(i => ours[i])
    fits = book.sitting.votes.all(
      vote => group.count(it => it.asks_to_miss(vote)) <= theirs.count(it => it.asks_to_miss(vote))
    )
    if fits { most = max(most, group.size) }
  }

  after = with_proposals(book)
  cleared = ours.count(
    member => book.sitting.votes.all(vote => count.attendance(after, member, vote) != :recalled)
  )
  expect cleared == most
}

test "confirming all the proposals never upsets a result" (world: World) {
  book = world.book()
  after = with_proposals(book)
  expect not book.sitting.votes.any(vote => upsets(book, after, vote))
}

test "pairs are proposed as if nobody had leave" (world: RoomyWorld) {
  var book = world.book()
  proposed = proposals(book)
  expect not book.sitting.votes.any(
    vote => count.is_upset(with_proposals(book), vote) and book.grants.any(it => it.vote == vote.id)
  )
  for grant in copy book.grants { book.withdraw(grant) }
  expect proposals(book) == proposed
}
