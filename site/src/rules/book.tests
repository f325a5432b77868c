import ./house { Vote }
import ./notice
import ./worlds { Plan, World, pair_of, sitting_of, votes_at }

const all_day = Plan { hours: (0, 3) }

test "a pair is possible only where both are away and on opposite sides" {
  rebel = Plan { hours: (0, 2), dissent: (1, :no) }
  book = Book(sitting_of([rebel], [all_day, Plan { hours: (1, 3), dissent: (1, :aye) }]))
  expect book.possible_agreement(pair_of(book, 0, 0)).votes == votes_at(book, [0, 2])
  expect book.possible_agreement(pair_of(book, 0, 1)).votes == votes_at(book, [1, 2])
}

test "two who would abstain aren't on opposite sides" {
  abstainer = Plan { hours: (0, 0), dissent: (0, :abstain) }
  book = Book(sitting_of([abstainer], [abstainer, all_day]))
  expect book.possible_agreement(pair_of(book, 0, 0)).votes.is_empty()
  expect book.possible_agreement(pair_of(book, 0, 1)).votes.is_empty()
}

test "an agreement that would pair someone twice is refused whole" {
  var book = Book(sitting_of([all_day], [all_day, all_day]))
  first = Agreement { pair: pair_of(book, 0, 0), votes: votes_at(book, [1]) }
  expect book.confirm(first)
  expect not book.confirm(first)
  expect not book.confirm(Agreement { pair: pair_of(book, 0, 1), votes: votes_at(book, [0, 1]) })
  expect book.agreements() == [first]
}

test "barring a vote ends a pair for that vote alone" {
  var book = Book(sitting_of([all_day], [all_day]))
  pair = pair_of(book, 0, 0)
  expect book.confirm(book.possible_agreement(pair))
  var edited = copy book.sitting
  edited.replace_vote(Vote { ..edited.votes[2], is_barred: true })
  before = copy book
  book.revise(edited)
  expect notice.of_change(1, before, book)?.lines == ["G0 and O0 are no longer paired at 02:00."]
  expect book.agreements() == [Agreement { pair, votes: votes_at(book, [0, 1, 3]) }]
}

test "a broken pair is kept apart until it's confirmed again" {
  var book = Book(sitting_of([all_day], [all_day]))
  agreement = book.possible_agreement(pair_of(book, 0, 0))
  expect book.confirm(agreement)
  book.break_pair(agreement.pair)
  expect book.pairings.is_empty() and book.kept_apart == [agreement.pair]
  expect book.confirm(agreement) and book.kept_apart.is_empty()
}

test "the agreements hold each pairing once" (world: World) {
  book = world.book()
  listed = book.agreements().flat_map(it => it.votes.map(vote => Pairing { pair: it.pair, vote }))
  expect listed.size == book.pairings.size and Set.of(listed) == Set.of(book.pairings)
}

test "of several agreements, none is confirmed if one would pair someone twice" {
  var book = Book(sitting_of([all_day, all_day], [all_day]))
  first = Agreement { pair: pair_of(book, 0, 0), votes: votes_at(book, [0, 1]) }
  rival = Agreement { pair: pair_of(book, 1, 0), votes: votes_at(book, [2, 1]) }
  expect book.confirm_all([first, rival]) == rival.pair and book.pairings.is_empty()
  later = Agreement { ..rival, votes: votes_at(book, [2, 3]) }
  expect book.confirm_all([later, first]) is none and book.agreements() == [first, later]
}
