// What each member is told: whether they may leave, and which votes they're recalled for.
import ./book { Book }
import ./count { attendance }
import ./house { Member, Vote }
import ./tellers { lobby_of, stays_away }

pub table Verdict | label: Str {
  may_leave       | "May leave"
  in_part         | "In part"
  must_stay       | "Must stay"
  goes_unpaired   | "Goes unpaired"
}

// The answer to a member's requests. Each vote that they asked to miss is in one of the three
// lists, which are in order of time.
pub data Answer {
  member: Member,
  permitted: List<Vote>,
  recalled: List<Vote>,
  unpaired: List<Vote>,
}

pub fn Answer.verdict(self) -> Verdict {
  claim (result == :goes_unpaired) == (@unpaired.size > 0)
  claim (result == :must_stay) == (@recalled.size > 0 and @permitted.size + @unpaired.size == 0)
  claim (result == :may_leave) == (@recalled.size + @unpaired.size == 0)

  if not @unpaired.is_empty() { return :goes_unpaired }
  if @recalled.is_empty() { return :may_leave }
  if @permitted.is_empty() { :must_stay } else { :in_part }
}

// A request that falls between votes gets a slip too.
pub fn Answer.has_slip(self) -> Bool {
  claim result == (@permitted.size > 0 or @recalled.size + @unpaired.size == 0)

  @verdict() == :may_leave or not @permitted.is_empty()
}

// They have leave, and would be recalled without it.
spec fn is_let_off(book: Book, member: Member, vote: Vote) -> Bool {
  book.is_on_leave(member.id, vote.id)
    and member.asks_to_miss(vote)
    and not member.goes_regardless(vote)
}

pub spec fn may_miss(book: Book, member: Member, vote: Vote) -> Bool {
  book.is_paired(member.id, vote.id)
    or (member.asks_to_miss(vote) and member.position(vote) == :abstain)
    or is_let_off(book, member, vote)
}

pub spec fn is_denied(book: Book, member: Member, vote: Vote) -> Bool {
  member.asks_to_miss(vote) and not may_miss(book, member, vote)
}

// Only someone who is denied a vote, and may miss none, goes without a slip.
pub spec fn is_owed_slip(book: Book, member: Member) -> Bool {
  book.sitting.votes.any(vote => may_miss(book, member, vote))
    or not book.sitting.votes.any(vote => is_denied(book, member, vote))
}

pub fn answer_for(book: Book, member: Member) -> Answer {
  claim identical(result.member, member)

  // Nobody is permitted to miss a vote unless they have a pair or leave for it, or would abstain.
  claim every vote in result.permitted {
    book.is_paired(member.id, vote.id)
      or book.is_on_leave(member.id, vote.id)
      or member.position(vote) == :abstain
  }

  // Someone may leave just when that's true of every vote that they asked to miss.
  claim (result.verdict() == :may_leave) == every vote in book.sitting.votes {
    not member.asks_to_miss(vote)
      or book.is_paired(member.id, vote.id)
      or is_let_off(book, member, vote)
      or member.position(vote) == :abstain
  }

  // Every vote that they asked to miss gets an answer.
  claim every vote in book.sitting.votes {
    if member.asks_to_miss(vote) {
      result.permitted.has(vote) or result.recalled.has(vote) or result.unpaired.has(vote)
    }
  }

  // Which answer it gets depends on whether they'd be missed, and whether they can be fetched.
  spec day = book.sitting.timetable()
  claim result.permitted == day.filter(vote => may_miss(book, member, vote))
  claim result.recalled
    == day.filter(vote => is_denied(book, member, vote) and not member.goes_regardless(vote))
  claim result.unpaired
    == day.filter(vote => is_denied(book, member, vote) and member.goes_regardless(vote))

  votes = book.sitting.timetable()
  Answer {
    member,
    permitted: votes.filter(
      vote => attendance(book, member, vote) is :paired(_) | :excused | :on_leave
    ),
    recalled: votes.filter(vote => attendance(book, member, vote) == :recalled),
    unpaired: votes.filter(vote => attendance(book, member, vote) == :unpaired),
  }
}

// Everyone who has asked to be away, with the government first, and then by when they'd go.
pub fn all_answers(book: Book) -> List<Answer> {
  // Nobody who has asked is left out or listed twice, and each has their own answer.
  claim is_permutation(
    result.map(answer => answer.member),
    book.sitting.members.filter(member => member.requests.size > 0),
  )
  claim every answer in result { identical(answer, answer_for(book, answer.member)) }

  asking = book.sitting.members.filter(member => not member.requests.is_empty())
  asking
    .sorted_by(member => (Int(member.side), member.requests.first()?.span.leaves else 0))
    .map(member => answer_for(book, member))
}

// The slips to print.
pub fn slips(book: Book) -> List<Answer> {
  // Everyone who has asked, and is owed a slip, gets just one.
  claim is_permutation(
    result.map(answer => answer.member),
    book.sitting.members.filter(member => member.requests.size > 0 and is_owed_slip(book, member)),
  )
  claim every answer in result { identical(answer, answer_for(book, answer.member)) }

  everyone = all_answers(book)
  prove every answer in everyone { answer.has_slip() == is_owed_slip(book, answer.member) } by {
    slip_is_owed(book, answer.member)
  }

  prove identical(
    everyone.filter(answer => answer.has_slip()).map(answer => answer.member),
    everyone.map(answer => answer.member).filter(member => is_owed_slip(book, member)),
  )
  proof permutation_filter(
    everyone.map(answer => answer.member),
    book.sitting.members.filter(member => member.requests.size > 0),
    member => is_owed_slip(book, member),
  )
  everyone.filter(answer => answer.has_slip())
}

proof fn slip_is_owed(book: Book, member: Member) {
  spec answer = answer_for(book, member)
  claim answer.has_slip() == is_owed_slip(book, member)

  prove (answer.permitted.size > 0) == book.sitting.votes.any(vote => may_miss(book, member, vote))
  prove (answer.verdict() == :may_leave)
    == not book.sitting.votes.any(vote => is_denied(book, member, vote))
}

// The members who have to come to a vote that they asked to miss.
pub data Recall { vote: Vote, members: List<Member> }

// There's an entry for every vote, in order of time.
pub fn recalls(book: Book) -> List<Recall> {
  claim result.map(recall => recall.vote) == book.sitting.timetable()

  // Each has everyone who asked to miss the vote but is being counted on for it, and nobody else.
  claim every recall in result {
    recall.members == book.sitting.members.filter(
      member => member.asks_to_miss(recall.vote)
        and not attendance(book, member, recall.vote).is_away()
    )
  }

  book.sitting.timetable().map(vote => Recall {
    vote,
    members: book.sitting.members.filter(member => attendance(book, member, vote) == :recalled),
  })
}

// Nobody who acts on their slip is missed: they aren't recalled for that vote, or counted on for
// it.
pub proof fn a_slip_is_safe_to_use(book: Book, member: Member, vote: Vote) {
  require answer_for(book, member).permitted.has(vote)
  claim lobby_of(member, vote) == :abstain or stays_away(book, member, vote)
  claim every recall in recalls(book) { recall.vote != vote or not recall.members.has(member) }

  // The list only has members who aren't away, whichever record of them it holds.
  prove attendance(book, member, vote).is_away()
  prove every other in book.sitting.members {
    other != member or attendance(book, other, vote).is_away()
  }
}

// A pair only cancels if both of its members are told that they may go.
pub proof fn both_partners_get_slips(book: Book, member: Member, vote: Vote) {
  require book.sitting.members.has(member) and book.sitting.votes.has(vote)
  require book.is_paired(member.id, vote.id)
  claim slips(book).any(answer => answer.member.id == member.id and answer.permitted.has(vote))
}

// Leave is as good as a pair: it earns a slip for its vote.
pub proof fn leave_gets_a_slip(book: Book, member: Member, vote: Vote) {
  require book.sitting.members.has(member) and book.sitting.votes.has(vote)
  require book.is_on_leave(member.id, vote.id)
  claim slips(book).any(answer => answer.member.id == member.id and answer.permitted.has(vote))
}
