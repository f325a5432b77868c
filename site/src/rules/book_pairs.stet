// What the book says of its pairs, and how they're confirmed, broken and handed over. The proofs
// are at the foot.
part of book

pub fn Book.is_paired(self, id: MemberId, vote: VoteId) -> Bool { is_paired(@pairings, id, vote) }

pub fn Book.partner(self, id: MemberId, vote: VoteId) -> MemberId? {
  claim (result is not none) == @is_paired(id, vote)

  found = try @pairings.first_where(pairing => pairing.vote == vote and pairing.pair.has(id))
  found.pair.other_than(id)
}

pub fn Book.agreements(self) -> List<Agreement> {
  claim every pairing: Pairing { result.any(it => it.has(pairing)) == @pairings.has(pairing) }

  by_pair(@sitting, @pairings)
}

// All the votes that these two could still be paired for.
pub fn Book.possible_agreement(self, pair: Pair) -> Agreement {
  claim result.pair == pair and @is_fair(result)
  claim every vote: VoteId { result.votes.has(vote) == @can_add(Pairing { pair, vote }) }

  votes = @sitting.timetable().map(vote => vote.id)
  Agreement { pair, votes: votes.filter(vote => @can_add(Pairing { pair, vote })) }
}

// Everyone who could still be paired with this member, with the longest agreements first.
pub fn Book.possible_agreements(self, member: Member) -> List<Agreement> {
  @sitting.members
    .map(other => @possible_agreement(Pair.with_member(member, other.id)))
    .filter(agreement => not agreement.votes.is_empty())
    .sorted_by(agreement => -agreement.votes.size)
}

pub fn Book.can_add(self, pairing: Pairing) -> Bool {
  // Nothing but the book's two rules stands in a pairing's way.
  claim result
    == (pairing.counts(@sitting) and not @pairings.any(other => pairing.clashes_with(other)))

  pairing.counts(@sitting)
    and not @is_paired(pairing.pair.government, pairing.vote)
    and not @is_paired(pairing.pair.opposition, pairing.vote)
}

// Pairs two members for one vote, and returns false if the rules don't allow that. The pair takes
// the place of any leave that they had for it.
pub fn Book.add(edit self, pairing: Pairing) -> Bool {
  claim result == old @can_add(pairing)
  claim @pairings == if result { old @pairings + [pairing] } else { old @pairings }
  claim identical(@sitting, old @sitting)
  claim @grants == (old @grants).filter(grant => not (result and pairing.covers(grant)))

  if not @can_add(pairing) { return false }
  spec before = self
  @pairings.push(pairing)
  @grants.retain(grant => not pairing.covers(grant))
  prove every vote in @sitting.votes { safety.is_safe(@sitting, @pairings, @grants, vote) } by {
    safety.stays_safe(
      @sitting,
      before.pairings,
      @pairings,
      before.grants,
      it => not pairing.covers(it),
      vote,
    )
  }

  @allow(pairing.pair)
  true
}

// An agreement is fair if it names no vote twice, and the rules allow each of its pairings.
pub spec fn Book.is_fair(self, agreement: Agreement) -> Bool {
  agreement.votes.all_distinct(vote => vote)
    and agreement.votes.all(vote => @can_add(Pairing { pair: agreement.pair, vote }))
}

// Confirms all of an agreement's votes. If one isn't allowed, it confirms none and returns false.
pub fn Book.confirm(edit self, agreement: Agreement) -> Bool {
  claim result == (old self).is_fair(agreement)
  claim identical(@sitting, old @sitting)
  claim if not result { identical(self, old self) }
  claim if result {
    @pairings == old @pairings + agreement.votes.map(vote => Pairing { pair: agreement.pair, vote })
  }

  // It replaces its members' leave for its votes, and no other.
  claim if result {
    @grants == (old @grants).filter(grant => not covers(agreement.pair, agreement.votes, grant))
  }

  var trial = copy self
  for at, vote in agreement.votes {
    invariant trial.pairings
      == @pairings + agreement.votes[..at].map(it => Pairing { pair: agreement.pair, vote: it })

    // Each pairing has replaced the leave for its own vote.
    invariant trial.grants
      == @grants.filter(grant => not covers(agreement.pair, agreement.votes[..at], grant))

    if not trial.add(Pairing { pair: agreement.pair, vote }) { return false }
    proof covers_one_more(@grants, agreement.pair, agreement.votes, at)
  }

  self = trial
  true
}

spec fn covers(pair: Pair, votes: [VoteId], grant: Grant) -> Bool {
  pair.has(grant.member) and votes.has(grant.vote)
}

// Each agreement is fair, and no two of them want the same member for the same vote.
pub spec fn Book.are_fair_together(self, agreements: [Agreement]) -> Bool {
  every i, agreement in agreements {
    @is_fair(agreement) and every j in 0..i { not compete(agreement, agreements[j]) }
  }
}

spec fn compete(a: Agreement, b: Agreement) -> Bool {
  (b.pair.has(a.pair.government) or b.pair.has(a.pair.opposition))
    and a.votes.any(vote => b.votes.has(vote))
}

// This book is the earlier one with just these agreements added.
pub spec fn Book.is_result_of(self, earlier: Book, agreements: [Agreement]) -> Bool {
  identical(@sitting, earlier.sitting) and every pairing: Pairing {
    @pairings.has(pairing)
      == (earlier.pairings.has(pairing) or agreements.any(it => it.has(pairing)))
  }
}

// Confirms all of these. If one is refused, it confirms none and returns that one's pair.
pub fn Book.confirm_all(edit self, agreements: [Agreement]) -> Pair? {
  claim (result is none) == (old self).are_fair_together(agreements)
  claim if result is none { @is_result_of(old self, agreements) } else { identical(self, old self) }

  var trial = copy self
  for at, agreement in agreements {
    invariant trial.is_result_of(self, agreements[..at])

    proof fair_after_others(self, agreements[..at], trial, agreement)
    if not trial.confirm(agreement) { return agreement.pair }
  }

  self = trial
  none
}

pub fn Book.break_pair(edit self, pair: Pair) {
  claim @pairings == (old @pairings).filter(pairing => pairing.pair != pair)
  claim identical(@sitting, old @sitting)
  claim @grants == safety.lasting(@sitting, @pairings, old @grants)
  claim if pair.is_in(@sitting) { @kept_apart.has(pair) }

  @pairings.retain(pairing => pairing.pair != pair)
  @grants = safety.lasting(@sitting, @pairings, @grants)
  @keep_apart(pair)
}

// Another tab may have removed one of the two, and then there's nothing to remember.
pub fn Book.keep_apart(edit self, pair: Pair) {
  if pair.is_in(@sitting) and not @kept_apart.has(pair) { @kept_apart.push(pair) }
}

pub fn Book.allow(edit self, pair: Pair) { @kept_apart.retain(other => other != pair) }

// Asking to miss the vote isn't enough, since the book's two rules hold for the new pair too.
pub fn Book.can_take_over(self, pairing: Pairing, side: Side, colleague: MemberId) -> Bool {
  Pairing { ..pairing, pair: pairing.pair.replacing(side, colleague) }.counts(@sitting)
    and @pairings.has(pairing)
    and not @is_paired(colleague, pairing.vote)
}

pub fn Book.can_hand_over(self, handover: Handover) -> Bool {
  not handover.votes.is_empty()
    and handover.votes.all(
      vote => @can_take_over(
        Pairing { pair: handover.pair, vote },
        handover.side,
        handover.colleague,
      )
    )
}

// Hands over all of the votes. If one isn't allowed, it changes nothing and returns false. It isn't
// a break and then a new pair, since leave could end in between for a gap that never opens.
pub fn Book.hand_over(edit self, handover: Handover) -> Bool {
  claim result == old @can_hand_over(handover)
  claim if not result { identical(self, old self) }
  claim identical(@sitting, old @sitting) and @passed_over == old @passed_over
  claim if result {
    @pairings == (old @pairings).map(pairing => handover.applied_to(pairing))
      and @grants == safety.lasting(@sitting, @pairings, old @grants)
      and @kept_apart == (old @kept_apart).filter(pair => pair != handover.new_pair())
  }

  if not @can_hand_over(handover) { return false }
  @pairings = @pairings.map(pairing => handover.applied_to(pairing))
  @grants = safety.lasting(@sitting, @pairings, @grants)
  @allow(handover.new_pair())
  true
}

// The rule against pairing twice, from a member's side, and without the helpers that keep it.
pub proof fn nobody_is_paired_twice(book: Book, id: MemberId, vote: VoteId) {
  claim book.pairings.count(
    it => it.vote == vote and (it.pair.government == id or it.pair.opposition == id)
  ) <= 1
}

// Confirming some agreements rules out just those that compete with them.
proof fn fair_after_others(book: Book, others: [Agreement], after: Book, agreement: Agreement) {
  require after.is_result_of(book, others)
  claim after.is_fair(agreement)
    == (book.is_fair(agreement) and every other in others { not compete(agreement, other) })

  prove every pairing in book.pairings { after.pairings.has(pairing) }
  prove every other in others {
    every vote in other.votes { after.pairings.has(Pairing { pair: other.pair, vote }) }
  }

  prove every pairing in after.pairings {
    book.pairings.has(pairing) or others.any(it => it.has(pairing))
  }
}

proof fn covers_one_more(grants: [Grant], pair: Pair, votes: [VoteId], at: Int) {
  require 0 <= at < votes.size
  claim grants
      .filter(it => not covers(pair, votes[..at], it))
      .filter(it => not Pairing { pair, vote: votes[at] }.covers(it))
    == grants.filter(it => not covers(pair, votes[..at + 1], it))
}
