// What the whip is told after an edit, a break or a handover. A notice has three lists, each found
// by comparing the books before and after. The proofs that they hide nothing are at the foot.
import ./book { Book }
import ./count { attendance }
import ./grants { Grant, Leave, by_member }
import ./house { Member, MemberId, Vote, VoteId }
import ./margins
import ./naming
import ./pairings { Agreement, Pairing, by_pair }
import ./papers
import ./sitting { Sitting }

// A later notice has a higher id.
pub data Notice { key id: Int, heading: Text, lines: List<Text> }

// It's none if there's nothing to tell. The lines name the members and the votes as they stood, but
// a recall is for a vote as it will stand.
pub fn of_change(id: Int, before: Book, after: Book) -> Notice? {
  day = before.sitting
  pairs = ended_pairs(before, after).map(it => {
    "{naming.of_pair(day, it.pair)} are no longer paired at {naming.by_times(day, it.votes)}."
  })

  leave = ended_leave(before, after).map(it => {
    "{naming.of_member(day, it.member)} is no longer on leave at {naming.by_times(day, it.votes)}."
  })

  slips = outdated_slips(before, after).map(it => {
    times = naming.by_times(after.sitting, it.votes)
    "{naming.of_member(day, it.member)}'s slip is out of date: now recalled for {times}."
  })

  lines = pairs + leave + slips
  if lines.is_empty() { return none }
  Notice { id, heading: heading_for(pairs.size, leave.size, slips.size), lines }
}

fn heading_for(pairs: Size, members: Size, slips: Size) -> Text {
  if slips == 0 { return what_ended(pairs, members) }
  outdated = "{slips.with_noun("slip", "slips")} out of date"
  if pairs == 0 and members == 0 { outdated } else { "{what_ended(pairs, members)}; {outdated}" }
}

fn what_ended(pairs: Size, members: Size) -> Text {
  ended = "{pairs.with_noun("pair", "pairs")} ended"
  whose = members.with_noun("member", "members")
  if members == 0 { return ended }
  if pairs == 0 { "Leave ended for {whose}" } else { "{ended}, and leave for {whose}" }
}

// The pairs that an edit has stopped from counting, each with the votes that it loses.
fn ended_pairs(before: Book, after: Book) -> List<Agreement> {
  claim every pairing: Pairing {
    result.any(it => it.has(pairing))
      == (before.pairings.has(pairing) and not pairing.counts(after.sitting))
  }

  // A break or a handover edits nothing, so the pair that the whip herself ended isn't listed.
  claim if identical(before.sitting, after.sitting) { result.is_empty() }

  by_pair(before.sitting, before.pairings.filter(pairing => not pairing.counts(after.sitting)))
}

// The leave that an edit, a break or a handover ends, in the order that it was granted. Leave that
// a pair has replaced is left out, since its member may still go.
pub fn ended_leave(before: Book, after: Book) -> List<Leave> {
  // Each member who loses any is listed once, with just the votes that they lose.
  claim result.all_distinct(it => it.member) and result.all(it => not it.votes.is_empty())
  claim every grant: Grant {
    result.any(it => it.has(grant))
      == (before.grants.has(grant)
        and not after.grants.has(grant)
        and not after.is_paired(grant.member, grant.vote))
  }

  // An edit or a break makes no pair, so then none is left out.
  claim if after.pairings.all(pairing => before.pairings.has(pairing)) {
    every grant in before.grants { after.grants.has(grant) or result.any(it => it.has(grant)) }
  }

  by_member(
    before.grants.filter(
      grant => not after.grants.has(grant) and not after.is_paired(grant.member, grant.vote)
    )
  )
}

// A member who had a slip, and the votes that they're newly recalled for.
pub data OutdatedSlip { member: MemberId, votes: List<VoteId> }

// The slips that an edit puts out of date, in the board's order.
pub fn outdated_slips(before: Book, after: Book) -> List<OutdatedSlip> {
  // Each member who had a slip and has new recalls is listed once, with just those.
  claim result.all_distinct(it => it.member) and result.all(it => not it.votes.is_empty())
  claim every was in before.sitting.members {
    every vote: VoteId {
      result.any(it => it.member == was.id and it.votes.has(vote))
        == (was.requests.size > 0
          and papers.is_owed_slip(before, was)
          and new_recalls(before, after, was.id).has(vote))
    }
  }

  holders = papers.slips(before).map(slip => slip.member)
  prove holders.all_distinct(member => member.id)
  prove every was in before.sitting.members {
    holders.any(it => it.id == was.id)
      == (was.requests.size > 0 and papers.is_owed_slip(before, was))
  }

  all = holders.map(was => OutdatedSlip {
    member: was.id,
    votes: new_recalls(before, after, was.id),
  })

  prove all.all_distinct(slip => slip.member)
  all.filter(slip => not slip.votes.is_empty())
}

// This leaves out a member whose own requests were edited, and any vote for which their pair or
// leave has ended, since that has a line of its own.
fn new_recalls(before: Book, after: Book, id: MemberId) -> List<VoteId> {
  was = before.sitting.member(id) else return []
  member = after.sitting.member(id) else return []
  if member.requests != was.requests { return [] }
  after.sitting.votes
    .filter(
      vote => attendance(after, member, vote) == :recalled
        and needed_no_pair_or_leave(before, was, vote.id)
    )
    .map(vote => vote.id)
}

// They hadn't asked to miss the vote, would abstain or would go regardless, or it wasn't there yet.
fn needed_no_pair_or_leave(before: Book, member: Member, id: VoteId) -> Bool {
  vote = before.sitting.vote(id) else return true
  attendance(before, member, vote) is :present | :excused | :unpaired
}

spec fn revised(book: Book, edited: Sitting) -> Book {
  var after = copy book
  after.revise(edited)
  after
}

// An edit's notice has a line for each pair in `ended`, with that pair's votes.
pub proof fn an_edit_hides_no_ended_pair(book: Book, edited: Sitting) {
  spec after = revised(book, edited)
  spec ended = ended_pairs(book, after)
  claim ended.all_distinct(it => it.pair) and ended.all(it => not it.votes.is_empty())
  claim every pairing: Pairing {
    ended.any(it => it.has(pairing))
      == (book.pairings.has(pairing) and not after.pairings.has(pairing))
  }
}

// Someone had a slip, and an edit that leaves their requests alone newly recalls them for a vote.
// Then just one of the notice's lists names them for it.
pub proof fn an_edit_hides_no_recall(
  book: Book,
  edited: Sitting,
  after: Book,
  was: Member,
  member: Member,
  vote: Vote,
) {
  require identical(after, revised(book, edited))
  require book.sitting.members.has(was) and papers.is_owed_slip(book, was)
  require after.sitting.members.has(member)
    and member.id == was.id
    and member.requests == was.requests
  require after.sitting.votes.has(vote) and attendance(after, member, vote) == :recalled
  require every held in book.sitting.votes {
    held.id != vote.id or attendance(book, was, held) != :recalled
  }

  spec recall = Grant { member: member.id, vote: vote.id }
  spec as_pair =
    ended_pairs(book, after).any(it => it.pair.has(member.id) and it.votes.has(vote.id))
  spec as_leave = ended_leave(book, after).any(it => it.has(recall))
  spec as_slip =
    outdated_slips(book, after).any(it => it.member == member.id and it.votes.has(vote.id))
  claim Int(as_pair) + Int(as_leave) + Int(as_slip) == 1

  prove as_pair == book.is_paired(was.id, vote.id)
  prove as_leave == book.is_on_leave(was.id, vote.id)
  just_one_reason_for_no_recall(book, was, vote.id)
  a_new_recall_is_found(book, after, was, member, vote)
  prove as_slip == needed_no_pair_or_leave(book, was, vote.id)
}

// Someone who isn't recalled for a vote has a pair, has leave or needs neither.
proof fn just_one_reason_for_no_recall(book: Book, member: Member, vote: VoteId) {
  require book.sitting.members.has(member)
  require every held in book.sitting.votes {
    held.id != vote or attendance(book, member, held) != :recalled
  }

  claim Int(book.is_paired(member.id, vote))
      + Int(book.is_on_leave(member.id, vote))
      + Int(needed_no_pair_or_leave(book, member, vote))
    == 1

  if book.sitting.vote(vote) is some(held) {
    margins.leave_is_instead_of_a_pair(book, member, held)
  }
}

proof fn a_new_recall_is_found(book: Book, after: Book, was: Member, member: Member, vote: Vote) {
  require book.sitting.members.has(was) and after.sitting.members.has(member)
  require member.id == was.id and member.requests == was.requests
  require after.sitting.votes.has(vote) and attendance(after, member, vote) == :recalled
  claim new_recalls(book, after, was.id).has(vote.id) == needed_no_pair_or_leave(book, was, vote.id)

  prove book.sitting.member(was.id) == was and after.sitting.member(was.id) == member

  earlier = book.sitting.member(was.id) else return
  later = after.sitting.member(was.id) else return
  prove later.requests == earlier.requests
  prove attendance(after, later, vote) == :recalled
  prove needed_no_pair_or_leave(book, earlier, vote.id)
    == needed_no_pair_or_leave(book, was, vote.id)
}
