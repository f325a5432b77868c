// What each member is told: whether they may leave, and which votes they're recalled for.
import ./book { Book }
import ./count { attendance }
import ./house { Member, Vote }

pub table Verdict | label: Str {
  may_leave       | "May leave"
  in_part         | "In part"
  must_stay       | "Must stay"
  goes_unpaired   | "Goes unpaired"
}

// The votes that a member has asked to miss, in order of time, sorted by the answer.
pub data Leave { member: Member, permitted: List<Vote>, recalled: List<Vote>, unpaired: List<Vote> }

pub fn Leave.verdict(self) -> Verdict {
  if not @unpaired.is_empty() { return :goes_unpaired }
  if @recalled.is_empty() { return :may_leave }
  if @permitted.is_empty() { :must_stay } else { :in_part }
}

// A request that falls between votes gets a slip too.
pub fn Leave.has_slip(self) -> Bool { @verdict() == :may_leave or not @permitted.is_empty() }

pub fn leave_of(book: Book, member: Member) -> Leave {
  claim result.member == member

  // Nobody is permitted to miss a vote unless they have a pair for it, or would abstain.
  claim every vote in result.permitted {
    book.is_paired(member.id, vote.id) or member.position(vote) == :abstain
  }

  // Someone may leave just when that's true of every vote that they asked to miss.
  claim (result.verdict() == :may_leave) == every vote in book.sitting.votes {
    not member.asks_to_miss(vote)
      or book.is_paired(member.id, vote.id)
      or member.position(vote) == :abstain
  }

  // Every vote that they asked to miss gets an answer.
  claim every vote in book.sitting.votes {
    if member.asks_to_miss(vote) {
      result.permitted.has(vote) or result.recalled.has(vote) or result.unpaired.has(vote)
    }
  }

  votes = book.sitting.timetable()
  Leave {
    member,
    permitted: votes.filter(vote => attendance(book, member, vote) is :paired(_) | :excused),
    recalled: votes.filter(vote => attendance(book, member, vote) == :recalled),
    unpaired: votes.filter(vote => attendance(book, member, vote) == :unpaired),
  }
}

// Everyone who has asked for leave, with the government first, and then by when they'd go.
pub fn all_leave(book: Book) -> List<Leave> {
  asking = book.sitting.members.filter(member => not member.requests.is_empty())
  asking
    .sorted_by(member => (Int(member.side), member.requests.first()?.span.leaves else 0))
    .map(member => leave_of(book, member))
}

// The members who have to come to a vote that they asked to miss.
pub data Recall { vote: Vote, members: List<Member> }

// There's an entry for every vote, in order of time.
pub fn recalls(book: Book) -> List<Recall> {
  claim result.map(recall => recall.vote) == book.sitting.timetable()

  // Each has everyone who asked to miss the vote but is being counted on for it, and nobody else.
  claim every recall in result {
    every member in book.sitting.members {
      recall.members.has(member)
        == (member.asks_to_miss(recall.vote)
          and not attendance(book, member, recall.vote).is_away())
    }
  }

  book.sitting.timetable().map(vote => Recall {
    vote,
    members: book.sitting.members.filter(member => attendance(book, member, vote) == :recalled),
  })
}
