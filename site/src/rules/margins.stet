// The proof that pairing and leave are safe. Nothing in this file runs.
import ./book { Book }
import ./count { attendance, full_house, is_upset, tally, unpaired_absentees }
import ./grants { Grant }
import ./house { Member, MemberId, Position, Vote }
import ./pairings { Pairing }
import ./safety
import ./tellers {
  full_lobby, has_leave, has_pair, lobby_of, loose_from, missing_from, safety_margin_for,
  stays_away,
}

// However many pairs there are, a margin moves only by the members who are away without one.
pub proof fn only_unpaired_absences_move_a_margin(book: Book, vote: Vote) {
  require book.sitting.vote(vote.id) == vote

  spec lost = loose_from(book, vote, :aye) - loose_from(book, vote, :no)
  claim tally(book, vote).margin() == full_house(book.sitting, vote).margin() - lost

  // Where nobody has leave, those are just the members whom a warning names.
  claim if not book.grants.any(grant => grant.vote == vote.id) {
    lost == unpaired_absentees(book, vote).sum(member => member.position(vote).swing)
  }

  pairs_cancel(book, vote, book.pairings.size)
  absences_add_up(book, vote, book.sitting.members.size)
}

// So on a vote that nobody misses regardless, no choice of pairs or leave can change the result.
pub proof fn pairs_and_leave_change_no_result(book: Book, vote: Vote) {
  require book.sitting.vote(vote.id) == vote
  require every member in book.sitting.members { not member.goes_regardless(vote) }
  claim not is_upset(book, vote)

  only_unpaired_absences_move_a_margin(book, vote)
  if book.grants.any(grant => grant.vote == vote.id) {
    leave_upsets_nothing(book, vote)
  } else {
    prove every member in book.sitting.members {
      has_pair(book, member, vote) or not stays_away(book, member, vote)
    }

    prove loose_from(book, vote, :aye) == 0 and loose_from(book, vote, :no) == 0
  }
}

// A vote's spare is its full-House margin, less its safety margin, less the winners who are away
// without a pair.
pub proof fn the_spare_is_exact(book: Book, vote: Vote) {
  require book.sitting.vote(vote.id) == vote

  spec lead = full_lobby(book.sitting, vote, :aye) - full_lobby(book.sitting, vote, :no)
  spec lost = if lead > 0 {
    loose_from(book, vote, :aye)
  } else if lead < 0 {
    loose_from(book, vote, :no)
  } else {
    0
  }

  claim if safety_margin_for(book.sitting, vote) is some(margin) and not vote.is_barred {
    book.spare(vote) is some(spare) and spare == lead.abs() - margin - lost
  } else {
    book.spare(vote) is none
  }

  if lead != 0 {
    loose_heads(book, vote, if lead > 0 { :aye } else { :no })
  }
}

// The heads in a lobby, if these members turn up though they're away without a pair.
spec fn heads_with(turn_up: [MemberId], book: Book, vote: Vote, lobby: Position) -> Int {
  full_lobby(book.sitting, vote, lobby) - book.sitting.members.count(
    it => lobby_of(it, vote) == lobby
      and stays_away(book, it, vote)
      and (has_pair(book, it, vote) or not turn_up.has(it.id))
  )
}

// A vote with anyone on leave keeps its expected result by at least its safety margin, whichever of
// those away without a pair turn up.
pub proof fn leave_keeps_the_safety_margin(book: Book, vote: Vote, turn_up: [MemberId]) {
  require book.sitting.vote(vote.id) == vote and book.grants.any(grant => grant.vote == vote.id)

  spec expected = full_lobby(book.sitting, vote, :aye) - full_lobby(book.sitting, vote, :no)
  spec lead = heads_with(turn_up, book, vote, :aye) - heads_with(turn_up, book, vote, :no)
  claim not vote.is_barred and expected != 0
  claim safety_margin_for(book.sitting, vote) is some(margin)
    and if expected > 0 { lead >= margin } else { -lead >= margin }

  turning_up_adds_heads(turn_up, book, vote, :aye)
  turning_up_adds_heads(turn_up, book, vote, :no)
  the_spare_is_exact(book, vote)
  only_unpaired_absences_move_a_margin(book, vote)
}

proof fn turning_up_adds_heads(turn_up: [MemberId], book: Book, vote: Vote, lobby: Position) {
  spec counted = full_lobby(book.sitting, vote, lobby) - missing_from(book, vote, lobby)
  claim counted <= heads_with(turn_up, book, vote, lobby) <= counted + loose_from(book, vote, lobby)
}

// So the count that the page shows has the expected result.
pub proof fn leave_upsets_nothing(book: Book, vote: Vote) {
  require book.sitting.vote(vote.id) == vote and book.grants.any(grant => grant.vote == vote.id)
  claim not is_upset(book, vote)

  the_spare_is_exact(book, vote)
  only_unpaired_absences_move_a_margin(book, vote)
}

// Nobody is both paired and on leave for a vote, and everyone on leave is shown as that.
pub proof fn leave_is_instead_of_a_pair(book: Book, member: Member, vote: Vote) {
  require book.sitting.members.has(member) and book.sitting.votes.has(vote)
  claim not (has_pair(book, member, vote) and has_leave(book, member, vote))
  claim has_leave(book, member, vote) == (attendance(book, member, vote) == :on_leave)
}

// A lobby's members who are away without a pair either go regardless, or have one grant each.
proof fn loose_heads(book: Book, vote: Vote, lobby: Position) {
  require book.sitting.vote(vote.id) == vote
  claim loose_from(book, vote, lobby)
    == safety.gone_from(lobby, book.sitting, book.pairings, vote)
      + safety.on_leave_from(lobby, book.sitting, book.grants, vote)

  one_head_each(book, vote, lobby, book.grants.size)
}

// Each of the first `n` grants is to a member of its own.
proof fn one_head_each(book: Book, vote: Vote, lobby: Position, n: Int) {
  require 0 <= n <= book.grants.size
  claim book.sitting.members.count(it => is_among(book.grants[..n], it, vote, lobby))
    == book.grants[..n].count(grant => safety.takes_from(lobby, book.sitting, vote, grant))

  if n == 0 { return }
  one_head_each(book, vote, lobby, n - 1)
  members = book.sitting.members
  (earlier, latest, all) = (book.grants[..n - 1], book.grants[n - 1], book.grants[..n])
  at = members.find_where(member => member.id == latest.member) else return
  count_differs_at(
    members,
    at,
    it => is_among(all, it, vote, lobby),
    it => is_among(earlier, it, vote, lobby),
  )
}

spec fn is_among(grants: [Grant], member: Member, vote: Vote, lobby: Position) -> Bool {
  member.position(vote) == lobby and grants.has(Grant { member: member.id, vote: vote.id })
}

// What a member would have added to the Ayes' lead, if one of these pairings keeps them away.
spec fn paired_swing(pairings: [Pairing], vote: Vote, member: Member) -> Int {
  is_paired = pairings.any(it => it.vote == vote.id and it.pair.has(member.id))
  if is_paired { member.position(vote).swing } else { 0 }
}

// Each pairing takes away two members who weren't away before, and whose swings add up to zero.
proof fn pairs_cancel(book: Book, vote: Vote, n: Int) {
  require book.sitting.vote(vote.id) == vote and 0 <= n <= book.pairings.size
  claim book.sitting.members.sum(it => paired_swing(book.pairings[..n], vote, it)) == 0

  if n == 0 { return }
  pairs_cancel(book, vote, n - 1)
  members = book.sitting.members
  (earlier, latest, all) = (book.pairings[..n - 1], book.pairings[n - 1], book.pairings[..n])
  if latest.vote != vote.id {
    sum_same(members, it => paired_swing(all, vote, it), it => paired_swing(earlier, vote, it))
    return
  }

  a = members.find_where(member => member.id == latest.pair.government) else return
  b = members.find_where(member => member.id == latest.pair.opposition) else return

  // The book only holds pairs whose members are on opposite sides.
  prove members[a].position(vote).swing + members[b].position(vote).swing == 0
  sum_differs_twice(
    members,
    a,
    b,
    it => paired_swing(all, vote, it),
    it => paired_swing(earlier, vote, it),
  )
}

proof fn sum_differs_twice(
  xs: [Member],
  a: Int,
  b: Int,
  f: fn(Member) -> Int,
  g: fn(Member) -> Int,
) {
  require 0 <= a < xs.size and 0 <= b < xs.size and a != b
  require every i, x in xs { i == a or i == b or f(x) == g(x) }
  claim xs.sum(f) - xs.sum(g) == f(xs[a]) - g(xs[a]) + f(xs[b]) - g(xs[b])
}

// Among the first `n` members, the lead that's missing is that of the paired and the unpaired.
proof fn absences_add_up(book: Book, vote: Vote, n: Int) {
  require 0 <= n <= book.sitting.members.size

  spec members = book.sitting.members[..n]
  spec ayes = members.count(it => lobby_of(it, vote) == :aye and stays_away(book, it, vote))
  spec noes = members.count(it => lobby_of(it, vote) == :no and stays_away(book, it, vote))
  spec loose_ayes = members.count(
    it => lobby_of(it, vote) == :aye and stays_away(book, it, vote) and not has_pair(book, it, vote)
  )
  spec loose_noes = members.count(
    it => lobby_of(it, vote) == :no and stays_away(book, it, vote) and not has_pair(book, it, vote)
  )
  claim ayes - noes
    == members.sum(it => paired_swing(book.pairings, vote, it)) + loose_ayes - loose_noes

  spec unpaired = members.filter(it => attendance(book, it, vote) == :unpaired)
  claim if not book.grants.any(grant => grant.vote == vote.id) {
    loose_ayes - loose_noes == unpaired.sum(it => it.position(vote).swing)
  }

  if n > 0 { absences_add_up(book, vote, n - 1) }
}

// Leave has no say in a vote's result, which depends only on that vote's pairs.
pub proof fn same_pairs_same_outcome(a: Book, b: Book, vote: Vote) {
  require identical(a.sitting, b.sitting) and a.sitting.votes.has(vote)
  require every pairing in a.pairings { pairing.vote != vote.id or b.pairings.has(pairing) }
  require every pairing in b.pairings { pairing.vote != vote.id or a.pairings.has(pairing) }
  claim tally(a, vote).outcome() == tally(b, vote).outcome()

  lobby = full_house(a.sitting, vote).winner()
  if a.grants.any(it => it.vote == vote.id) and b.grants.any(it => it.vote == vote.id) {
    leave_upsets_nothing(a, vote)
    leave_upsets_nothing(b, vote)
  } else if a.grants.any(it => it.vote == vote.id) {
    safety.pairs_cost_no_spare(lobby, a.sitting, a.pairings, b.pairings, vote)
    leave_upsets_nothing(a, vote)
    room_upsets_nothing(b, vote)
  } else if b.grants.any(it => it.vote == vote.id) {
    safety.pairs_cost_no_spare(lobby, a.sitting, b.pairings, a.pairings, vote)
    room_upsets_nothing(a, vote)
    leave_upsets_nothing(b, vote)
  } else {
    count.same_pairs_same_tally(a, b, vote)
  }
}

proof fn room_upsets_nothing(book: Book, vote: Vote) {
  require book.sitting.vote(vote.id) == vote and book.spare(vote) is some(spare) and spare >= 0
  claim not is_upset(book, vote)

  the_spare_is_exact(book, vote)
  only_unpaired_absences_move_a_margin(book, vote)
}

// Leave is allowed just when its member would otherwise be recalled, and the vote's spare
// afterwards is 0 or more. A vote that's barred, or has no safety margin, has no spare.
pub proof fn leave_is_refused_only_for_cause(book: Book, member: Member, vote: Vote) {
  require book.sitting.members.has(member) and book.sitting.votes.has(vote)

  spec lead = full_lobby(book.sitting, vote, :aye) - full_lobby(book.sitting, vote, :no)
  spec is_winner =
    (lead > 0 and lobby_of(member, vote) == :aye) or (lead < 0 and lobby_of(member, vote) == :no)
  claim (book.obstacle(Grant { member: member.id, vote: vote.id }) is none)
    == (attendance(book, member, vote) == :recalled
      and book.spare(vote) is some(spare)
      and spare - Int(is_winner) >= 0)

  // These only make the proof quicker.
  grant = Grant { member: member.id, vote: vote.id }
  prove book.sitting.member(member.id) == member and book.sitting.vote(vote.id) == vote
  prove safety.takes_from(full_house(book.sitting, vote).winner(), book.sitting, vote, grant)
    == is_winner
}
