import ./worlds { Plan, World, id_of, pair_of, sitting_of }

const all_day = Plan { hours: (0, 3) }
const in_hospital = Plan { hours: (0, 3), is_firm: true }

fn first_tally(book: Book) -> Tally { tally(book, book.sitting.votes[0]) }

test "a pair takes a head from each lobby, and a recalled member takes none" {
  var book = Book(sitting_of([all_day, all_day], [all_day]))
  expect first_tally(book) == Tally { ayes: 6, noes: 5 }
  expect book.confirm(book.possible_agreement(pair_of(book, 0, 0)))
  expect first_tally(book) == Tally { ayes: 5, noes: 4 }
  expect book.sitting.members.map(member => attendance(book, member, book.sitting.votes[0]))
    == [:paired(id_of(book, "O0")), :recalled, :paired(id_of(book, "G0"))]
}

test "someone who goes regardless costs a vote until they're paired" {
  var book = Book(sitting_of([in_hospital], [all_day]))
  expect first_tally(book).describe() == "Tied" and is_upset(book, book.sitting.votes[0])
  expect book.confirm(book.possible_agreement(pair_of(book, 0, 0)))
  expect first_tally(book).describe() == "Carried by 1"
    and not is_upset(book, book.sitting.votes[0])
}

test "a rebel moves the margin by two, and an abstainer by one" {
  rebel = Book(sitting_of([Plan { ..all_day, dissent: (0, :no) }], []))
  expect first_tally(rebel) == Tally { ayes: 5, noes: 6 }
  expect first_tally(rebel).describe() == "Defeated by 1"
  abstainer = Book(sitting_of([Plan { ..all_day, dissent: (0, :abstain) }], []))
  expect first_tally(abstainer) == Tally { ayes: 5, noes: 5 }
  expect attendance(abstainer, abstainer.sitting.members[0], abstainer.sitting.votes[0]) == :excused
}

// This walks every seat through the lobbies, and shares no code with the count.
fn counted_by_tellers(book: Book, vote: Vote) -> Tally {
  var lobby = List<Position>()
  for (side, seats, line) in [
    (Side.government, 6, vote.government_line),
    (Side.opposition, 5, vote.opposition_line),
  ] {
    named = book.sitting.members.filter(member => member.side == side)
    for _ in named.size..seats { lobby.push(line) }
    for member in named {
      is_gone = member.requests.any(
        it => it.is_firm and it.span.leaves <= vote.time < (it.span.returns else 1440)
      )
      is_paired = book.pairings.any(
        it => it.vote == vote.id
          and (it.pair.government == member.id or it.pair.opposition == member.id)
      )
      if not is_gone and not is_paired { lobby.push(member.dissents.get(vote.id) else line) }
    }
  }

  Tally { ayes: lobby.count(it => it == :aye), noes: lobby.count(it => it == :no) }
}

test "the count agrees with the tellers'" (world: World) {
  book = world.book()
  for vote in book.sitting.votes { expect tally(book, vote) == counted_by_tellers(book, vote) }
}
