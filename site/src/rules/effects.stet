// What confirming, breaking or handing over a pair would do to each vote, before it's done, and
// what the whip has to be told of an edit.
import ./book { Book }
import ./count { Tally, attendance, full_house, tally }
import ./grants { Grant, Leave, by_member }
import ./house { Member, MemberId, Vote, VoteId }
import ./margins
import ./pairings { Agreement, Handover, Pair, Pairing, by_pair }
import ./papers
import ./safety
import ./sitting { Sitting }

// One vote's count before and after a change, and what's expected of it in a full House.
pub data Effect { vote: Vote, before: Tally, after: Tally, expected: Tally }

// Two counts have the same result if the same lobby is ahead in both, or both are level.
spec fn have_same_result(a: Tally, b: Tally) -> Bool {
  (a.ayes > a.noes) == (b.ayes > b.noes) and (a.ayes < a.noes) == (b.ayes < b.noes)
}

pub fn Effect.changes_result(self) -> Bool {
  claim result == not have_same_result(@before, @after)

  @after.outcome() != @before.outcome()
}

pub fn Effect.restores_result(self) -> Bool {
  claim result == (have_same_result(@after, @expected) and not have_same_result(@before, @expected))

  @changes_result() and @after.outcome() == @expected.outcome()
}

pub fn Effect.upsets_result(self) -> Bool {
  claim result == not (have_same_result(@after, @expected) or have_same_result(@after, @before))

  @changes_result() and @after.outcome() != @expected.outcome()
}

pub fn after_breaking(book: Book, pair: Pair) -> Book {
  var broken = copy book
  broken.break_pair(pair)
  broken
}

pub fn of_breaking(book: Book, pair: Pair) -> List<Effect> {
  // Just the votes that the pair counts for are listed.
  claim every vote in book.sitting.votes {
    result.any(effect => effect.vote == vote) == book.pairings.has(Pairing { pair, vote: vote.id })
  }

  claim every effect in result {
    effect.before == tally(book, effect.vote)
      and effect.after == tally(after_breaking(book, pair), effect.vote)
      and effect.expected == full_house(book.sitting, effect.vote)
  }

  claim result.map(effect => effect.vote)
    == book.sitting.timetable().filter(vote => book.pairings.has(Pairing { pair, vote: vote.id }))

  votes =
    book.sitting.timetable().filter(vote => book.pairings.has(Pairing { pair, vote: vote.id }))
  compare(book, after_breaking(book, pair), votes)
}

// The leave that an edit, a break or a handover ends, in the order that it was granted. Leave that
// a pair has replaced is left out, since its member may still go.
pub fn ended_leave(before: Book, after: Book) -> List<Leave> {
  // Each member who loses any is listed once, with just the votes that they lose.
  claim result.all_distinct(it => it.member) and result.all(it => not it.votes.is_empty())
  claim every grant: Grant {
    result.any(it => it.has(grant))
      == (before.grants.has(grant)
        and not after.grants.has(grant)
        and not after.is_paired(grant.member, grant.vote))
  }

  // An edit or a break makes no pair, so then none is left out.
  claim if after.pairings.all(pairing => before.pairings.has(pairing)) {
    every grant in before.grants { after.grants.has(grant) or result.any(it => it.has(grant)) }
  }

  by_member(
    before.grants.filter(
      grant => not after.grants.has(grant) and not after.is_paired(grant.member, grant.vote)
    )
  )
}

// A member who had a slip, and the votes that they're newly recalled for.
pub data OutdatedSlip { member: MemberId, votes: List<VoteId> }

// The slips that an edit puts out of date, in the board's order.
pub fn outdated_slips(before: Book, after: Book) -> List<OutdatedSlip> {
  // Each member who had a slip and has new recalls is listed once, with just those.
  claim result.all_distinct(it => it.member) and result.all(it => not it.votes.is_empty())
  claim every was in before.sitting.members {
    every vote: VoteId {
      result.any(it => it.member == was.id and it.votes.has(vote))
        == (was.requests.size > 0
          and papers.is_owed_slip(before, was)
          and new_recalls(before, after, was.id).has(vote))
    }
  }

  holders = papers.slips(before).map(slip => slip.member)
  prove holders.all_distinct(member => member.id)
  prove every was in before.sitting.members {
    holders.any(it => it.id == was.id)
      == (was.requests.size > 0 and papers.is_owed_slip(before, was))
  }

  all = holders.map(was => OutdatedSlip {
    member: was.id,
    votes: new_recalls(before, after, was.id),
  })

  prove all.all_distinct(slip => slip.member)
  all.filter(slip => not slip.votes.is_empty())
}

// This leaves out a member whose own requests were edited, and any vote for which their pair or
// leave has ended, since that has a line of its own.
fn new_recalls(before: Book, after: Book, id: MemberId) -> List<VoteId> {
  was = before.sitting.member(id) else return []
  member = after.sitting.member(id) else return []
  if member.requests != was.requests { return [] }
  after.sitting.votes
    .filter(
      vote => attendance(after, member, vote) == :recalled and was_let_be(before, was, vote.id)
    )
    .map(vote => vote.id)
}

// They had no recall, pair or leave for the vote, if it was there at all.
fn was_let_be(before: Book, member: Member, id: VoteId) -> Bool {
  vote = before.sitting.vote(id) else return true
  attendance(before, member, vote) is :present | :excused | :unpaired
}

// It's none if the agreement is refused.
fn after_confirming(book: Book, agreement: Agreement) -> Book? {
  var confirmed = copy book
  if confirmed.confirm(agreement) { confirmed } else { none }
}

pub fn of_confirming(book: Book, agreement: Agreement) -> List<Effect> {
  // Just the agreement's votes are listed, unless it would be refused.
  claim result.map(effect => effect.vote) == book.sitting.timetable()
    .filter(vote => book.is_fair(agreement) and agreement.votes.has(vote.id))

  claim every effect in result {
    after_confirming(book, agreement) is some(after)
      and effect.before == tally(book, effect.vote)
      and effect.after == tally(after, effect.vote)
      and effect.expected == full_house(book.sitting, effect.vote)
  }

  confirmed = after_confirming(book, agreement) else return []
  compare(book, confirmed, book.sitting.timetable().filter(vote => agreement.votes.has(vote.id)))
}

// It's none if the handover is refused.
pub fn after_handing_over(book: Book, handover: Handover) -> Book? {
  var handed = copy book
  if handed.hand_over(handover) { handed } else { none }
}

pub fn of_handing_over(book: Book, handover: Handover) -> List<Effect> {
  // Just the votes that are handed over are listed, unless it would be refused.
  claim result.map(effect => effect.vote) == book.sitting.timetable()
    .filter(vote => book.can_hand_over(handover) and handover.votes.has(vote.id))

  claim every effect in result {
    after_handing_over(book, handover) is some(after)
      and effect.before == tally(book, effect.vote)
      and effect.after == tally(after, effect.vote)
      and effect.expected == full_house(book.sitting, effect.vote)
  }

  handed = after_handing_over(book, handover) else return []
  compare(book, handed, book.sitting.timetable().filter(vote => handover.votes.has(vote.id)))
}

fn compare(before: Book, after: Book, votes: [Vote]) -> List<Effect> {
  votes.map(vote => Effect {
    vote,
    before: tally(before, vote),
    after: tally(after, vote),
    expected: full_house(before.sitting, vote),
  })
}

// On a vote that isn't listed, breaking the pair changes neither the count nor anyone's
// whereabouts.
pub proof fn breaking_hides_nothing(book: Book, pair: Pair, vote: Vote) {
  require book.sitting.votes.has(vote)
  require not of_breaking(book, pair).any(effect => effect.vote == vote)

  spec broken = after_breaking(book, pair)
  claim every member in book.sitting.members {
    attendance(broken, member, vote) == attendance(book, member, vote)
  }

  claim tally(broken, vote) == tally(book, vote)

  safety.stays_safe(book.sitting, book.pairings, broken.pairings, book.grants, _ => true, vote)
  safety.safe_leave_lasts(book.sitting, broken.pairings, book.grants, vote)
  count.same_attendance_same_tally(broken, book, vote)
}

// Confirming a pair changes no result without a word to the whip, and the word is the right one.
pub proof fn confirming_hides_nothing(book: Book, agreement: Agreement, after: Book, vote: Vote) {
  require book.sitting.votes.has(vote)
  require after_confirming(book, agreement) is some(confirmed) and identical(after, confirmed)

  spec shown = of_confirming(book, agreement)
  spec is_changed = not have_same_result(tally(book, vote), tally(after, vote))
  claim shown.any(it => it.vote == vote and it.upsets_result())
    == (is_changed and count.is_upset(after, vote))
  claim shown.any(it => it.vote == vote and it.restores_result())
    == (is_changed and not count.is_upset(after, vote))

  if agreement.votes.has(vote.id) {
    prove book.is_fair(agreement) and identical(after.sitting, book.sitting)
    prove book.sitting.timetable().has(vote)
    prove shown.map(it => it.vote).has(vote)
    prove shown.any(it => it.vote == vote)
  } else {
    count.same_pairs_same_tally(book, after, vote)
  }
}

// Nor does a handover, and on any other vote it changes no count.
pub proof fn handing_over_hides_nothing(book: Book, handover: Handover, after: Book, vote: Vote) {
  require book.sitting.votes.has(vote)
  require after_handing_over(book, handover) is some(handed) and identical(after, handed)

  spec shown = of_handing_over(book, handover)
  spec is_changed = not have_same_result(tally(book, vote), tally(after, vote))
  claim shown.any(it => it.vote == vote and it.upsets_result())
    == (is_changed and count.is_upset(after, vote))
  claim shown.any(it => it.vote == vote and it.restores_result())
    == (is_changed and not count.is_upset(after, vote))
  claim handover.votes.has(vote.id) or tally(after, vote) == tally(book, vote)

  if handover.votes.has(vote.id) {
    prove book.can_hand_over(handover) and identical(after.sitting, book.sitting)
    prove book.sitting.timetable().has(vote)
    prove shown.map(it => it.vote).has(vote)
    prove shown.any(it => it.vote == vote)
  } else {
    safety.stays_safe(book.sitting, book.pairings, after.pairings, book.grants, _ => true, vote)
    safety.safe_leave_lasts(book.sitting, after.pairings, book.grants, vote)
    count.same_pairs_same_tally(book, after, vote)
  }
}

// The book after an edit, and the pairings that the edit ended.
spec fn revised(book: Book, edited: Sitting) -> (Book, List<Pairing>) {
  var after = copy book
  lapsed = after.revise(edited)
  (after, lapsed)
}

// An edit's notice has a line for each pair in `ended`, with that pair's votes.
pub proof fn an_edit_hides_no_ended_pair(book: Book, edited: Sitting) {
  spec after = revised(book, edited).0
  spec ended = by_pair(book.sitting, revised(book, edited).1)
  claim ended.all_distinct(it => it.pair) and ended.all(it => not it.votes.is_empty())
  claim every pairing: Pairing {
    ended.any(it => it.has(pairing))
      == (book.pairings.has(pairing) and not after.pairings.has(pairing))
  }
}

// Someone had a slip, and an edit that leaves their requests alone newly recalls them for a vote.
// Then just one of the notice's lists names them for it.
pub proof fn an_edit_hides_no_recall(
  book: Book,
  edited: Sitting,
  after: Book,
  was: Member,
  member: Member,
  vote: Vote,
) {
  require identical(after, revised(book, edited).0)
  require book.sitting.members.has(was) and papers.is_owed_slip(book, was)
  require after.sitting.members.has(member)
    and member.id == was.id
    and member.requests == was.requests
  require after.sitting.votes.has(vote) and attendance(after, member, vote) == :recalled
  require every held in book.sitting.votes {
    held.id != vote.id or attendance(book, was, held) != :recalled
  }

  spec recall = Grant { member: member.id, vote: vote.id }
  spec as_pair = by_pair(book.sitting, revised(book, edited).1)
    .any(it => it.pair.has(member.id) and it.votes.has(vote.id))
  spec as_leave = ended_leave(book, after).any(it => it.has(recall))
  spec as_slip =
    outdated_slips(book, after).any(it => it.member == member.id and it.votes.has(vote.id))
  claim Int(as_pair) + Int(as_leave) + Int(as_slip) == 1

  prove as_pair == book.is_paired(was.id, vote.id)
  prove as_leave == book.is_on_leave(was.id, vote.id)
  one_footing(book, was, vote.id)
  a_new_recall_is_found(book, after, was, member, vote)
  prove as_slip == was_let_be(book, was, vote.id)
}

// Someone who isn't recalled for a vote has a pair, has leave or is let be.
proof fn one_footing(book: Book, member: Member, vote: VoteId) {
  require book.sitting.members.has(member)
  require every held in book.sitting.votes {
    held.id != vote or attendance(book, member, held) != :recalled
  }

  claim Int(book.is_paired(member.id, vote))
      + Int(book.is_on_leave(member.id, vote))
      + Int(was_let_be(book, member, vote))
    == 1

  if book.sitting.vote(vote) is some(held) {
    margins.leave_is_instead_of_a_pair(book, member, held)
  }
}

proof fn a_new_recall_is_found(book: Book, after: Book, was: Member, member: Member, vote: Vote) {
  require book.sitting.members.has(was) and after.sitting.members.has(member)
  require member.id == was.id and member.requests == was.requests
  require after.sitting.votes.has(vote) and attendance(after, member, vote) == :recalled
  claim new_recalls(book, after, was.id).has(vote.id) == was_let_be(book, was, vote.id)

  prove book.sitting.member(was.id) == was and after.sitting.member(was.id) == member

  earlier = book.sitting.member(was.id) else return
  later = after.sitting.member(was.id) else return
  prove later.requests == earlier.requests
  prove attendance(after, later, vote) == :recalled
  prove was_let_be(book, earlier, vote.id) == was_let_be(book, was, vote.id)
}
