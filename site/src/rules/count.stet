// Who is in the House for each vote, and how the vote comes out.
import ./book { Book }
import ./house { Member, MemberId, Position, Side, Vote }
import ./pairings { Pair }
import ./sitting { Sitting }
import ./tellers { full_lobby, missing_from, stays_away }

pub type Attendance =
  | present           // They haven't asked to miss the vote.
  | paired(MemberId)  // They're away, and so is this partner.
  | excused           // They're away, and would have abstained anyway.
  | on_leave          // They're away with no pair, by the whip's leave.
  | recalled          // They asked to be away, but have no pair and must come.
  | unpaired          // They're away with no pair, since they go regardless.

pub fn Attendance.is_away(self) -> Bool { self is :paired(_) | :excused | :on_leave | :unpaired }

pub fn attendance(book: Book, member: Member, vote: Vote) -> Attendance {
  claim (result is :paired(_)) == book.is_paired(member.id, vote.id)
  claim if result is :paired(partner) {
    any pairing in book.pairings {
      pairing.vote == vote.id
        and (pairing.pair == Pair { government: member.id, opposition: partner }
          or pairing.pair == Pair { government: partner, opposition: member.id })
    }
  }

  spec has_no_pair = member.asks_to_miss(vote) and not book.is_paired(member.id, vote.id)
  spec would_vote = member.position(vote) != :abstain
  claim (result == :excused) == (has_no_pair and not would_vote)
  claim (result == :unpaired) == (has_no_pair and would_vote and member.goes_regardless(vote))

  spec can_be_fetched = has_no_pair and would_vote and not member.goes_regardless(vote)
  claim (result == :on_leave) == (can_be_fetched and book.is_on_leave(member.id, vote.id))
  claim (result == :recalled) == (can_be_fetched and not book.is_on_leave(member.id, vote.id))

  // Nobody is counted on for a vote that they can't come to.
  claim if member.goes_regardless(vote) { result.is_away() }

  if book.partner(member.id, vote.id) is some(partner) { return :paired(partner) }
  if not member.asks_to_miss(vote) { return :present }
  if member.position(vote) == :abstain { return :excused }
  if member.goes_regardless(vote) { return :unpaired }
  if book.is_on_leave(member.id, vote.id) { :on_leave } else { :recalled }
}

pub table Outcome | label: Str {
  carried         | "Carried"
  tied            | "Tied"
  defeated        | "Defeated"
}

pub data Tally { ayes: Int, noes: Int }

// The Ayes' lead, which is negative if they lose.
pub fn Tally.margin(self) -> Int { @ayes - @noes }

pub fn Tally.outcome(self) -> Outcome {
  claim (result == :carried) == (@ayes > @noes) and (result == :defeated) == (@ayes < @noes)

  if @margin() > 0 { :carried } else if @margin() < 0 { :defeated } else { :tied }
}

// Neither lobby wins a tie.
pub fn Tally.winner(self) -> Position? {
  if @ayes > @noes { Position.aye } else if @ayes < @noes { Position.no } else { none }
}

pub fn Tally.describe(self) -> Text {
  if @outcome() == :tied { "Tied" } else { "{@outcome().label} by {@margin().abs()}" }
}

// The expected count, with every member in the House.
pub fn full_house(sitting: Sitting, vote: Vote) -> Tally {
  claim result.ayes == full_lobby(sitting, vote, :aye)
  claim result.noes == full_lobby(sitting, vote, :no)

  Tally { ayes: all_heads(sitting, vote, :aye), noes: all_heads(sitting, vote, :no) }
}

// The count as the book stands, with every recall answered.
pub fn tally(book: Book, vote: Vote) -> Tally {
  claim result.ayes == full_lobby(book.sitting, vote, :aye) - missing_from(book, vote, :aye)
  claim result.noes == full_lobby(book.sitting, vote, :no) - missing_from(book, vote, :no)

  Tally { ayes: heads_present(book, vote, :aye), noes: heads_present(book, vote, :no) }
}

pub fn is_upset(book: Book, vote: Vote) -> Bool {
  spec counted = tally(book, vote)
  spec expected = full_house(book.sitting, vote)
  claim result
    == ((counted.ayes > counted.noes) != (expected.ayes > expected.noes)
      or (counted.ayes < counted.noes) != (expected.ayes < expected.noes))

  tally(book, vote).outcome() != full_house(book.sitting, vote).outcome()
}

// The members who go regardless, and whose absence isn't canceled by anyone's.
pub fn unpaired_absentees(book: Book, vote: Vote) -> List<Member> {
  claim result == book.sitting.members.filter(
    it => it.goes_regardless(vote)
      and not book.is_paired(it.id, vote.id)
      and it.position(vote) != :abstain
  )

  book.sitting.members.filter(member => attendance(book, member, vote) == :unpaired)
}

fn all_heads(sitting: Sitting, vote: Vote, position: Position) -> Int {
  unnamed_heads(sitting, vote, position)
    + sitting.members.count(member => member.position(vote) == position)
}

fn heads_present(book: Book, vote: Vote, position: Position) -> Int {
  unnamed_heads(book.sitting, vote, position) + book.sitting.members.count(
    member => member.position(vote) == position and not attendance(book, member, vote).is_away()
  )
}

fn unnamed_heads(sitting: Sitting, vote: Vote, position: Position) -> Int {
  (if vote.government_line == position { sitting.unnamed(:government) } else { 0 })
    + (if vote.opposition_line == position { sitting.unnamed(:opposition) } else { 0 })
}

// Every seat is counted exactly once: as an Aye, a No, an abstention or an absence.
pub proof fn every_head_counts_once(book: Book, vote: Vote) {
  spec counted = tally(book, vote)
  spec away = book.sitting.members.count(member => attendance(book, member, vote).is_away())
  claim counted.ayes + counted.noes + heads_present(book, vote, :abstain) + away
    == book.sitting.government.seats + book.sitting.opposition.seats
}

// A count depends on the pairs only through who is there.
pub proof fn same_attendance_same_tally(a: Book, b: Book, vote: Vote) {
  require identical(a.sitting, b.sitting)
  require every member in a.sitting.members {
    attendance(a, member, vote) == attendance(b, member, vote)
  }

  claim tally(a, vote) == tally(b, vote)
}

// Nor does it depend on the order of the pairs and the leave, or on those for other votes.
pub proof fn same_pairs_same_tally(a: Book, b: Book, vote: Vote) {
  require identical(a.sitting, b.sitting)
  require every pairing in a.pairings { pairing.vote != vote.id or b.pairings.has(pairing) }
  require every pairing in b.pairings { pairing.vote != vote.id or a.pairings.has(pairing) }
  require every grant in a.grants { grant.vote != vote.id or b.grants.has(grant) }
  require every grant in b.grants { grant.vote != vote.id or a.grants.has(grant) }
  claim tally(a, vote) == tally(b, vote)

  // These only make the proof quicker.
  prove every it in a.sitting.members { stays_away(a, it, vote) == stays_away(b, it, vote) }
  prove every lobby: Position { missing_from(a, vote, lobby) == missing_from(b, vote, lobby) }
}
