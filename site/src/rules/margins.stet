// The proof that pairing is safe. Nothing in this file runs.
import ./book { Book, Pairing }
import ./count { attendance, full_house, is_upset, tally, unpaired_absentees }
import ./house { Member, Vote }
import ./tellers { lobby_of, stays_away }

// However many pairs there are, a margin moves only by the members who are away without one.
pub proof fn only_unpaired_absences_move_a_margin(book: Book, vote: Vote) {
  require book.sitting.vote(vote.id) == vote

  spec lost = unpaired_absentees(book, vote).sum(member => member.position(vote).swing)
  claim tally(book, vote).margin() == full_house(book.sitting, vote).margin() - lost

  pairs_cancel(book, vote, book.pairings.size)
  absences_add_up(book, vote, book.sitting.members.size)
}

// So on a vote that nobody misses regardless, no choice of pairs can change the result.
pub proof fn pairs_change_no_result(book: Book, vote: Vote) {
  require book.sitting.vote(vote.id) == vote
  require every member in book.sitting.members { not member.goes_regardless(vote) }
  claim not is_upset(book, vote)

  only_unpaired_absences_move_a_margin(book, vote)
}

// What a member would have added to the Ayes' lead, if one of these pairings keeps them away.
spec fn paired_swing(pairings: [Pairing], vote: Vote, member: Member) -> Int {
  is_paired = pairings.any(it => it.vote == vote.id and it.pair.has(member.id))
  if is_paired { member.position(vote).swing } else { 0 }
}

// Each pairing takes away two members who weren't away before, and whose swings add up to zero.
proof fn pairs_cancel(book: Book, vote: Vote, n: Int) {
  require book.sitting.vote(vote.id) == vote and 0 <= n <= book.pairings.size
  claim book.sitting.members.sum(it => paired_swing(book.pairings[..n], vote, it)) == 0

  if n == 0 { return }
  pairs_cancel(book, vote, n - 1)
  members = book.sitting.members
  (earlier, latest, all) = (book.pairings[..n - 1], book.pairings[n - 1], book.pairings[..n])
  if latest.vote != vote.id {
    sum_same(members, it => paired_swing(all, vote, it), it => paired_swing(earlier, vote, it))
    return
  }

  a = members.find_where(member => member.id == latest.pair.government) else return
  b = members.find_where(member => member.id == latest.pair.opposition) else return

  // The book only holds pairs whose members are on opposite sides.
  prove members[a].position(vote).swing + members[b].position(vote).swing == 0
  sum_differs_twice(
    members,
    a,
    b,
    it => paired_swing(all, vote, it),
    it => paired_swing(earlier, vote, it),
  )
}

proof fn sum_differs_twice(
  xs: [Member],
  a: Int,
  b: Int,
  f: fn(Member) -> Int,
  g: fn(Member) -> Int,
) {
  require 0 <= a < xs.size and 0 <= b < xs.size and a != b
  require every i, x in xs { i == a or i == b or f(x) == g(x) }
  claim xs.sum(f) - xs.sum(g) == f(xs[a]) - g(xs[a]) + f(xs[b]) - g(xs[b])
}

// Among the first `n` members, the lead that's missing is that of the paired and the unpaired.
proof fn absences_add_up(book: Book, vote: Vote, n: Int) {
  require 0 <= n <= book.sitting.members.size

  spec members = book.sitting.members[..n]
  spec ayes = members.count(it => lobby_of(it, vote) == :aye and stays_away(book, it, vote))
  spec noes = members.count(it => lobby_of(it, vote) == :no and stays_away(book, it, vote))
  spec unpaired = members.filter(it => attendance(book, it, vote) == :unpaired)
  claim ayes - noes
    == members.sum(it => paired_swing(book.pairings, vote, it))
      + unpaired.sum(it => it.position(vote).swing)

  if n > 0 { absences_add_up(book, vote, n - 1) }
}
