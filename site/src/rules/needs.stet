// Who still needs a pair, who they could have, and whose need comes first.
import ./book { Book }
import ./count
import ./house { Member, MemberId, Position, Side, Vote, VoteId }
import ./pairings { Pair }

pub type Needs { pub readonly options: Options, priorities: Priorities }

pub fn Needs.new(book: Book) -> Needs {
  claim every pair, _ in result.options { not book.kept_apart.has(pair) }

  seekers = find_seekers(book)
  options = find_options(book, seekers)
  priorities = rank(seekers, options)
  Needs { options, priorities }
}

pub fn Needs.priority(self, id: MemberId, vote: VoteId) -> Priority {
  @priorities.get((id, vote)) else :other
}

// A member, and the votes that they still need a pair for, in order of time.
data Seeker { member: Member, votes: List<Vote> }

fn find_seekers(book: Book) -> List<Seeker> {
  timetable = book.sitting.timetable()
  book.sitting.members.filter_map(member => {
    votes = timetable.filter(vote => count.attendance(book, member, vote) is :recalled | :unpaired)
    if votes.is_empty() { none } else { Seeker { member, votes } }
  })
}

// The votes that each possible pair could miss together.
pub type Options = Map<Pair, List<VoteId>>

fn find_options(book: Book, seekers: [Seeker]) -> Options {
  claim every pair, _ in result { not book.kept_apart.has(pair) }

  var options = Options()
  for first in seekers {
    for second in seekers {
      pair = Pair { government: first.member.id, opposition: second.member.id }
      shared = first.votes.filter(
        vote => house.can_pair(first.member, second.member, vote)
          and second.votes.any(it => it.id == vote.id)
      )
      if not shared.is_empty() and not book.kept_apart.has(pair) {
        options[pair] = shared.map(vote => vote.id)
      }
    }
  }

  options
}

// Who has the first call on a partner, from first to last.
pub type Priority = goes_regardless | can_be_cleared | other

// A member who has no entry for a vote comes last.
type Priorities = Map<(MemberId, VoteId), Priority>

// Members of one party who'd vote the same way compete for the same partners.
data Queue { vote: VoteId, side: Side, position: Position }

fn queue_of(member: Member, vote: Vote) -> Queue {
  Queue { vote: vote.id, side: member.side, position: member.position(vote) }
}

// Taking members in the order that their last vote comes leaves the most room for the others.
fn rank(seekers: [Seeker], options: Options) -> Priorities {
  choices = count_choices(options)
  var priorities = Priorities(), promised = Map<Queue, Int>()
  for Seeker { member, votes } in seekers {
    for vote in votes {
      if not member.goes_regardless(vote) { continue }
      priorities[(member.id, vote.id)] = :goes_regardless
      promised.get_or_insert(queue_of(member, vote), 0) += 1
    }
  }

  for Seeker { member, votes } in seekers.sorted_by(
    it => (it.votes.last()?.time else 0, it.votes.size)
  ) {
    wanted = votes.filter(vote => not member.goes_regardless(vote))
    has_room = wanted.all(
      vote => (promised.get(queue_of(member, vote)) else 0)
        < (choices.get((member.id, vote.id)) else 0)
    )
    if not has_room { continue }
    for vote in wanted {
      priorities[(member.id, vote.id)] = :can_be_cleared
      promised.get_or_insert(queue_of(member, vote), 0) += 1
    }
  }

  priorities
}

// How many partners each member could have for each vote.
fn count_choices(options: Options) -> Map<(MemberId, VoteId), Int> {
  var choices = Map<(MemberId, VoteId), Int>()
  for pair, votes in options {
    for vote in votes {
      for side in Side.all { choices.get_or_insert((pair.on(side), vote), 0) += 1 }
    }
  }

  choices
}
