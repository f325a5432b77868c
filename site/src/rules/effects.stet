// What confirming, breaking or handing over a pair would do to each vote, before it's done.
import ./book { Book }
import ./count { Tally, attendance, full_house, tally }
import ./grants { Leave }
import ./house { Vote }
import ./notice
import ./pairings { Agreement, Handover, Pair, Pairing }
import ./safety

// One vote's count before and after a change, and what's expected of it in a full House.
pub data Effect { vote: Vote, before: Tally, after: Tally, expected: Tally }

// Two counts have the same result if the same lobby is ahead in both, or both are level.
spec fn have_same_result(a: Tally, b: Tally) -> Bool {
  (a.ayes > a.noes) == (b.ayes > b.noes) and (a.ayes < a.noes) == (b.ayes < b.noes)
}

pub fn Effect.changes_result(self) -> Bool {
  claim result == not have_same_result(@before, @after)

  @after.outcome() != @before.outcome()
}

pub fn Effect.restores_result(self) -> Bool {
  claim result == (have_same_result(@after, @expected) and not have_same_result(@before, @expected))

  @changes_result() and @after.outcome() == @expected.outcome()
}

pub fn Effect.upsets_result(self) -> Bool {
  claim result == not (have_same_result(@after, @expected) or have_same_result(@after, @before))

  @changes_result() and @after.outcome() != @expected.outcome()
}

// All that the whip is shown before a break or a handover. `after` is the book as it would be.
pub data Preview { after: Book, affected: List<Effect>, ended_leave: List<Leave> }

pub fn preview_break(book: Book, pair: Pair) -> Preview {
  preview(book, after_breaking(book, pair), of_breaking(book, pair))
}

// It's none if the handover is refused.
pub fn preview_handover(book: Book, handover: Handover) -> Preview? {
  preview(book, try after_handing_over(book, handover), of_handing_over(book, handover))
}

fn preview(book: Book, take after: Book, take affected: List<Effect>) -> Preview {
  ended_leave = notice.ended_leave(book, after)
  Preview { after, affected, ended_leave }
}

pub fn after_breaking(book: Book, pair: Pair) -> Book {
  var broken = copy book
  broken.break_pair(pair)
  broken
}

pub fn of_breaking(book: Book, pair: Pair) -> List<Effect> {
  // Just the votes that the pair counts for are listed.
  claim every vote in book.sitting.votes {
    result.any(effect => effect.vote == vote) == book.pairings.has(Pairing { pair, vote: vote.id })
  }

  claim every effect in result {
    effect.before == tally(book, effect.vote)
      and effect.after == tally(after_breaking(book, pair), effect.vote)
      and effect.expected == full_house(book.sitting, effect.vote)
  }

  claim result.map(effect => effect.vote)
    == book.sitting.timetable().filter(vote => book.pairings.has(Pairing { pair, vote: vote.id }))

  votes =
    book.sitting.timetable().filter(vote => book.pairings.has(Pairing { pair, vote: vote.id }))
  compare(book, after_breaking(book, pair), votes)
}

// It's none if the agreement is refused.
fn after_confirming(book: Book, agreement: Agreement) -> Book? {
  var confirmed = copy book
  if confirmed.confirm(agreement) { confirmed } else { none }
}

pub fn of_confirming(book: Book, agreement: Agreement) -> List<Effect> {
  // Just the agreement's votes are listed, unless it would be refused.
  claim result.map(effect => effect.vote) == book.sitting.timetable()
    .filter(vote => book.is_fair(agreement) and agreement.votes.has(vote.id))

  claim every effect in result {
    after_confirming(book, agreement) is some(after)
      and effect.before == tally(book, effect.vote)
      and effect.after == tally(after, effect.vote)
      and effect.expected == full_house(book.sitting, effect.vote)
  }

  confirmed = after_confirming(book, agreement) else return []
  compare(book, confirmed, book.sitting.timetable().filter(vote => agreement.votes.has(vote.id)))
}

// It's none if the handover is refused.
pub fn after_handing_over(book: Book, handover: Handover) -> Book? {
  var handed = copy book
  if handed.hand_over(handover) { handed } else { none }
}

pub fn of_handing_over(book: Book, handover: Handover) -> List<Effect> {
  // Just the votes that are handed over are listed, unless it would be refused.
  claim result.map(effect => effect.vote) == book.sitting.timetable()
    .filter(vote => book.can_hand_over(handover) and handover.votes.has(vote.id))

  claim every effect in result {
    after_handing_over(book, handover) is some(after)
      and effect.before == tally(book, effect.vote)
      and effect.after == tally(after, effect.vote)
      and effect.expected == full_house(book.sitting, effect.vote)
  }

  handed = after_handing_over(book, handover) else return []
  compare(book, handed, book.sitting.timetable().filter(vote => handover.votes.has(vote.id)))
}

fn compare(before: Book, after: Book, votes: [Vote]) -> List<Effect> {
  votes.map(vote => Effect {
    vote,
    before: tally(before, vote),
    after: tally(after, vote),
    expected: full_house(before.sitting, vote),
  })
}

// On a vote that isn't listed, breaking the pair changes neither the count nor anyone's
// whereabouts.
pub proof fn breaking_hides_nothing(book: Book, pair: Pair, vote: Vote) {
  require book.sitting.votes.has(vote)
  require not of_breaking(book, pair).any(effect => effect.vote == vote)

  spec broken = after_breaking(book, pair)
  claim every member in book.sitting.members {
    attendance(broken, member, vote) == attendance(book, member, vote)
  }

  claim tally(broken, vote) == tally(book, vote)

  safety.stays_safe(book.sitting, book.pairings, broken.pairings, book.grants, _ => true, vote)
  safety.safe_leave_lasts(book.sitting, broken.pairings, book.grants, vote)
  count.same_attendance_same_tally(broken, book, vote)
}

// Confirming a pair changes no result without a word to the whip, and the word is the right one.
pub proof fn confirming_hides_nothing(book: Book, agreement: Agreement, after: Book, vote: Vote) {
  require book.sitting.votes.has(vote)
  require after_confirming(book, agreement) is some(confirmed) and identical(after, confirmed)

  spec shown = of_confirming(book, agreement)
  spec is_changed = not have_same_result(tally(book, vote), tally(after, vote))
  claim shown.any(it => it.vote == vote and it.upsets_result())
    == (is_changed and count.is_upset(after, vote))
  claim shown.any(it => it.vote == vote and it.restores_result())
    == (is_changed and not count.is_upset(after, vote))

  if agreement.votes.has(vote.id) {
    prove book.is_fair(agreement) and identical(after.sitting, book.sitting)
    prove book.sitting.timetable().has(vote)
    prove shown.map(it => it.vote).has(vote)
    prove shown.any(it => it.vote == vote)
  } else {
    count.same_pairs_same_tally(book, after, vote)
  }
}

// Nor does a handover, and on any other vote it changes no count.
pub proof fn handing_over_hides_nothing(book: Book, handover: Handover, after: Book, vote: Vote) {
  require book.sitting.votes.has(vote)
  require after_handing_over(book, handover) is some(handed) and identical(after, handed)

  spec shown = of_handing_over(book, handover)
  spec is_changed = not have_same_result(tally(book, vote), tally(after, vote))
  claim shown.any(it => it.vote == vote and it.upsets_result())
    == (is_changed and count.is_upset(after, vote))
  claim shown.any(it => it.vote == vote and it.restores_result())
    == (is_changed and not count.is_upset(after, vote))
  claim handover.votes.has(vote.id) or tally(after, vote) == tally(book, vote)

  if handover.votes.has(vote.id) {
    prove book.can_hand_over(handover) and identical(after.sitting, book.sitting)
    prove book.sitting.timetable().has(vote)
    prove shown.map(it => it.vote).has(vote)
    prove shown.any(it => it.vote == vote)
  } else {
    safety.stays_safe(book.sitting, book.pairings, after.pairings, book.grants, _ => true, vote)
    safety.safe_leave_lasts(book.sitting, after.pairings, book.grants, vote)
    count.same_pairs_same_tally(book, after, vote)
  }
}
