// What the page calls a member, a pair or a vote. A vote is named in full where its time alone, or
// its title alone, would also fit another.
import ./clock
import ./house { MemberId, Vote, VoteId }
import ./pairings { Pair }
import ./sitting { Sitting }
import ./spelling { as_shown }

pub fn of_member(day: Sitting, id: MemberId) -> Text { day.member(id)?.name else "" }

pub fn of_pair(day: Sitting, pair: Pair) -> Text {
  "{of_member(day, pair.government)} and {of_member(day, pair.opposition)}"
}

pub fn in_full(vote: Vote) -> Text { "{clock.show(vote.time)} {vote.title}" }

pub fn by_time(day: Sitting, vote: Vote) -> Text {
  spec is_alone = every other in day.votes { other.id == vote.id or other.time != vote.time }
  claim result == if is_alone { clock.show(vote.time) } else { in_full(vote) }

  is_shared = day.votes.any(other => other.id != vote.id and other.time == vote.time)
  if is_shared { in_full(vote) } else { clock.show(vote.time) }
}

// They're put in order of time.
pub fn by_times(day: Sitting, votes: [VoteId]) -> Text {
  day.timetable().filter(it => votes.has(it.id)).map(it => by_time(day, it)).join(", ")
}

pub fn by_title(day: Sitting, vote: Vote) -> Text {
  title = as_shown(vote.title)
  is_shared = day.votes.any(other => other.id != vote.id and as_shown(other.title) == title)
  if is_shared { in_full(vote) } else { vote.title }
}

pub proof fn different_votes_are_named_apart(day: Sitting, a: Vote, b: Vote) {
  require day.votes.has(a) and day.votes.has(b)
  require a.time != b.time or a.title != b.title
  claim by_time(day, a) != by_time(day, b)
}
