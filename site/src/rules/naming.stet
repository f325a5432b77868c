// What the page calls a vote, where it would otherwise give only its time or only its title.
import ./clock
import ./house { Vote }
import ./sitting { Sitting }
import ./spelling { as_shown }

fn in_full(vote: Vote) -> Text { "{clock.show(vote.time)} {vote.title}" }

pub fn by_time(day: Sitting, vote: Vote) -> Text {
  spec is_alone = every other in day.votes { other.id == vote.id or other.time != vote.time }
  claim result == if is_alone { clock.show(vote.time) } else { in_full(vote) }

  is_shared = day.votes.any(other => other.id != vote.id and other.time == vote.time)
  if is_shared { in_full(vote) } else { clock.show(vote.time) }
}

pub fn by_title(day: Sitting, vote: Vote) -> Text {
  title = as_shown(vote.title)
  is_shared = day.votes.any(other => other.id != vote.id and as_shown(other.title) == title)
  if is_shared { in_full(vote) } else { vote.title }
}

pub proof fn different_votes_are_named_apart(day: Sitting, a: Vote, b: Vote) {
  require day.votes.has(a) and day.votes.has(b)
  require a.time != b.time or a.title != b.title
  claim by_time(day, a) != by_time(day, b)
}
