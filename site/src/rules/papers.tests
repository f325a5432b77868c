import ./worlds { Plan, World, pair_of, sitting_of }

test "each member gets the verdict that their votes add up to" {
  government = [
    Plan { hours: (0, 1) },
    Plan { hours: (2, 2) },
    Plan { hours: (3, 3), is_firm: true },
  ]
  var book = Book(sitting_of(government, [Plan { hours: (0, 3) }]))
  expect book.confirm(book.possible_agreement(pair_of(book, 0, 0)))
  expect all_answers(book).map(answer => answer.verdict())
    == [:may_leave, :must_stay, :goes_unpaired, :in_part]
  expect all_answers(book).map(answer => answer.has_slip()) == [true, false, false, true]
  expect recalls(book).map(it => it.members.map(member => member.name).join(" "))
    == ["", "", "G1 O0", "O0"]
}

test "someone who would abstain needs no pair" {
  book = Book(sitting_of([Plan { hours: (1, 1), dissent: (1, :abstain) }], []))
  expect all_answers(book)[0].verdict() == :may_leave
    and recalls(book).all(it => it.members.is_empty())
}

test "the slips and the recall list tell each member the same thing" (world: World) {
  book = world.book()
  for answer in all_answers(book) {
    expect answer.recalled
      == recalls(book).filter(it => it.members.has(answer.member)).map(it => it.vote)
    expect not answer.permitted.any(vote => answer.recalled.has(vote))
  }
}
