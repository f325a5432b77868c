// Lays out the board: a row for each member who has asked to be away, and in each vote's column a
// thread between the two members of each pair.
import ./book { Book }
import ./house { MemberId, Side, VoteId }
import ./pairings { Agreement, Pair }
import ./papers { Answer }

// Each party has a heading, and then its members.
pub type Row = heading(Side) | member(Answer)

pub fn Row.identity(self) -> Text {
  match self {
    :heading(side) => side.name
    :member(answer) => "{Int(answer.member.id)}"
  }
}

pub fn rows(book: Book) -> List<Row> {
  // Everyone who has asked to be away has a row, under their own party's heading.
  spec everyone = papers.all_answers(book)
  claim result
    == [Row.heading(:government)]
      + everyone.filter(it => it.member.side == :government).map(it => Row.member(it))
      + [Row.heading(:opposition)]
      + everyone.filter(it => it.member.side == :opposition).map(it => Row.member(it))

  asking = papers.all_answers(book)
  Side.all.flat_map(
    side => [Row.heading(side)]
      + asking.filter(it => it.member.side == side).map(it => Row.member(it))
  )
}

// `from` and `to` are rows. Each thread of a column has its own `lane`, counting out from the dots.
// A pair has the same `number` in every column.
pub data Thread {
  key pair: Pair,
  number: Int,
  from: Size,
  to: Size,
  lane: Size = 0,
  is_confirmed: Bool,
}

// Numbers the pairs down the board, so that confirming one leaves every number as it was.
pub fn numbers(rows: [Row], agreements: [Agreement]) -> Map<Pair, Int> {
  places = Map.of(
    agreements,
    it => (it.pair, Side.all.map(side => row_of(rows, it.pair.on(side)) else rows.size)),
  )
  var numbered = Map<Pair, Int>()
  for i, pair in places.keys().sorted_by(pair => places[pair]) { numbered[pair] = i + 1 }
  numbered
}

pub fn threads(
  rows: [Row],
  numbered: Map<Pair, Int>,
  vote: VoteId,
  confirmed: [Agreement],
  proposed: [Agreement],
) -> List<Thread> {
  var found = List<Thread>()
  for i, agreement in confirmed + proposed {
    if not agreement.votes.has(vote) { continue }
    found.push(Thread {
      pair: agreement.pair,
      number: numbered.get(agreement.pair) else continue,
      from: row_of(rows, agreement.pair.government) else continue,
      to: row_of(rows, agreement.pair.opposition) else continue,
      is_confirmed: i < confirmed.size,
    })
  }

  // With the short threads on the inside, one that's nested in another doesn't cross it.
  found.sort_by(thread => thread.to - thread.from)
  for lane in 0..found.size { found[lane].lane = lane }
  found
}

fn row_of(rows: [Row], id: MemberId) -> Size? {
  rows.find_where(row => row is :member(answer) and answer.member.id == id)
}
