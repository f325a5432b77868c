import ./worlds { Plan, World, pair_of, sitting_of, votes_at }

test "breaking a pair shows each of its votes, and which results would change" {
  in_hospital = Plan { hours: (1, 3), is_firm: true, dissent: (2, :abstain) }
  var book = Book(sitting_of([in_hospital], [Plan { hours: (0, 3) }]))
  agreement = book.possible_agreement(pair_of(book, 0, 0))
  expect of_confirming(book, agreement).map(effect => effect.restores_result()) == [true, true]
  expect book.confirm(agreement)
  effects = of_breaking(book, agreement.pair)
  expect effects.map(effect => effect.vote.id) == votes_at(book, [1, 3])
  expect effects[0].before == Tally { ayes: 5, noes: 4 }
  expect effects[0].after == Tally { ayes: 5, noes: 5 }
  expect effects[0].upsets_result() and not effects[0].restores_result()
}

test "a vote is listed even if both stay away, and its count doesn't move" {
  firm = Plan { hours: (0, 0), is_firm: true }
  var book = Book(sitting_of([firm], [firm]))
  expect book.confirm(book.possible_agreement(pair_of(book, 0, 0)))
  [effect] = of_breaking(book, pair_of(book, 0, 0)) else panic("one vote should be listed")
  expect effect.before == effect.after and not effect.changes_result()
}

// Two unpaired absences cancel by luck, and pairing just one of them spoils that.
test "confirming a pair can upset a result, and the preview says so" {
  firm = Plan { hours: (0, 0), is_firm: true }
  book = Book(sitting_of([firm, Plan { hours: (0, 0) }], [firm]))
  expect not count.is_upset(book, book.sitting.votes[0])
  expect of_confirming(book, book.possible_agreement(pair_of(book, 1, 0)))[0].upsets_result()
}

test "the votes that are listed are those where anything changes" (world: World) {
  book = world.book()
  for agreement in book.agreements() {
    broken = after_breaking(book, agreement.pair)
    changed = book.sitting.votes
      .sorted_by(vote => vote.time)
      .filter(
        vote => book.sitting.members.any(
          it => attendance(book, it, vote) != attendance(broken, it, vote)
        )
      )
    expect of_breaking(book, agreement.pair).map(effect => effect.vote) == changed
  }
}

test "a pair that only moves a vote from one wrong result to another is still warned of" {
  firm = Plan { hours: (0, 0), is_firm: true }
  book = Book(sitting_of([firm, firm], [Plan { hours: (0, 0) }]))
  [effect] = of_confirming(book, book.possible_agreement(pair_of(book, 0, 0)))
    else panic("one vote should be listed")
  expect [effect.before, effect.after, effect.expected].map(it => it.describe())
    == ["Defeated by 1", "Tied", "Carried by 1"]
  expect effect.upsets_result() and not effect.restores_result()
}
