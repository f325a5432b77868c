// When leave without a pair is safe. The book keeps these rules, so they take its parts.
import ./count { full_house }
import ./grants { Grant }
import ./house { Member, Position, Vote }
import ./pairings { Pairing, is_paired }
import ./sitting { Sitting }
import ./tellers { lobby_of }

// It's negative if the vote is short of its safety margin, and none if the vote allows no leave.
// Absences from the losing lobby add nothing, since those members may turn up.
pub fn spare(sitting: Sitting, pairings: [Pairing], grants: [Grant], vote: Vote) -> Int? {
  if vote.is_barred { return none }
  safety_margin = try sitting.safety_margin_of(vote)
  expected = full_house(sitting, vote)
  expected.margin().abs()
    - safety_margin
    - gone_from(expected.winner(), sitting, pairings, vote)
    - on_leave_from(expected.winner(), sitting, grants, vote)
}

// How many of that lobby go regardless with no pair.
pub fn gone_from(lobby: Position?, sitting: Sitting, pairings: [Pairing], vote: Vote) -> Int {
  sitting.members.count(
    it => it.goes_regardless(vote)
      and it.position(vote) == lobby
      and not is_paired(pairings, it.id, vote.id)
  )
}

pub fn on_leave_from(lobby: Position?, sitting: Sitting, grants: [Grant], vote: Vote) -> Int {
  grants.count(grant => takes_from(lobby, sitting, vote, grant))
}

// Whether this leave takes a head from that lobby of the vote.
pub fn takes_from(lobby: Position?, sitting: Sitting, vote: Vote, grant: Grant) -> Bool {
  grant.vote == vote.id
    and sitting.member(grant.member) is some(member)
    and member.position(vote) == lobby
}

// Whether the member would be recalled for the vote without this leave.
pub fn lifts_a_recall(sitting: Sitting, pairings: [Pairing], grant: Grant) -> Bool {
  claim result == any asking in sitting.members {
    any held in sitting.votes {
      asking.id == grant.member
        and held.id == grant.vote
        and asking.asks_to_miss(held)
        and asking.position(held) != :abstain
        and not asking.goes_regardless(held)
        and not is_paired(pairings, asking.id, held.id)
    }
  }

  member = sitting.member(grant.member) else return false
  vote = sitting.vote(grant.vote) else return false
  member.asks_to_miss(vote)
    and member.position(vote) != :abstain
    and not member.goes_regardless(vote)
    and not is_paired(pairings, member.id, vote.id)
}

// Nobody has leave for the vote, or else its spare is 0 or more.
pub fn is_safe(sitting: Sitting, pairings: [Pairing], grants: [Grant], vote: Vote) -> Bool {
  claim result == has_room(sitting, pairings, grants, vote)

  not grants.any(grant => grant.vote == vote.id)
    or (spare(sitting, pairings, grants, vote) is some(left) and left >= 0)
}

// This says the same, since `a_copy_is_as_safe` can only be about a spec function.
spec fn has_room(sitting: Sitting, pairings: [Pairing], grants: [Grant], vote: Vote) -> Bool {
  not grants.any(grant => grant.vote == vote.id)
    or (spare(sitting, pairings, grants, vote) is some(left) and left >= 0)
}

// All that the book asks of its leave.
pub spec fn are_allowed(sitting: Sitting, pairings: [Pairing], grants: [Grant]) -> Bool {
  (every i, grant in grants {
    lifts_a_recall(sitting, pairings, grant) and not grants[..i].has(grant)
  }) and every vote in sitting.votes { is_safe(sitting, pairings, grants, vote) }
}

// Why leave can't be granted. `short` has how far short of its safety margin the vote would be.
pub type Obstacle = not_recalled | barred | no_safety_margin | short(Int)

// What stands in the way of this leave, on top of `grants`.
pub fn obstacle(sitting: Sitting, pairings: [Pairing], grants: [Grant], grant: Grant) -> Obstacle? {
  vote = sitting.vote(grant.vote) else return :not_recalled
  if not lifts_a_recall(sitting, pairings, grant) or grants.has(grant) { return :not_recalled }
  if vote.is_barred { return :barred }
  after = spare(sitting, pairings, grants + [grant], vote) else return :no_safety_margin
  if after < 0 { :short(-after) } else { none }
}

spec fn is_a_winners(sitting: Sitting, vote: Vote, grant: Grant) -> Bool {
  takes_from(full_house(sitting, vote).winner(), sitting, vote, grant)
}

// How many of these grants still have a call on the vote's spare.
spec fn rivals(sitting: Sitting, pairings: [Pairing], grants: [Grant], vote: Vote) -> Int {
  grants.count(it => lifts_a_recall(sitting, pairings, it) and is_a_winners(sitting, vote, it))
}

// Leave lasts if it still lifts a recall, on a vote that isn't short even without any leave. In the
// winning lobby, the leave that was granted earlier also has to leave room for it.
pub spec fn outlasts(
  sitting: Sitting,
  pairings: [Pairing],
  earlier: [Grant],
  grant: Grant,
) -> Bool {
  lifts_a_recall(sitting, pairings, grant)
    and sitting.vote(grant.vote) is some(vote)
    and spare(sitting, pairings, [], vote) is some(room)
    and room >= 0
    and (not is_a_winners(sitting, vote, grant) or rivals(sitting, pairings, earlier, vote) < room)
}

// The leave that outlasts a change to the sitting or its pairs. Granting it afresh, in its order,
// ends the winning lobby's latest first, and ends it all on a vote that's short even without any.
pub fn lasting(sitting: Sitting, pairings: [Pairing], grants: [Grant]) -> List<Grant> {
  proved require grants.all_distinct(it => it)
  claim are_allowed(sitting, pairings, result)
  claim result == grants.filter(grant => result.has(grant))
  claim every at, grant in grants {
    result.has(grant) == outlasts(sitting, pairings, grants[..at], grant)
  }

  var kept = List<Grant>()
  for at, grant in grants {
    invariant are_allowed(sitting, pairings, kept)
    invariant kept == grants[..at].filter(it => kept.has(it))
    invariant every i, done in grants[..at] {
      kept.has(done) == outlasts(sitting, pairings, grants[..i], done)
    }

    invariant every vote in sitting.votes {
      if spare(sitting, pairings, [], vote) is some(room) and room >= 0 {
        on_leave_from(full_house(sitting, vote).winner(), sitting, kept, vote)
          == min(room, rivals(sitting, pairings, grants[..at], vote))
      }
    }

    spec before = kept
    prove not kept.has(grant)
    prove (obstacle(sitting, pairings, kept, grant) is none)
      == outlasts(sitting, pairings, grants[..at], grant)
    if obstacle(sitting, pairings, kept, grant) is none { kept.push(grant) }

    // Leave for one vote takes nothing from another's spare.
    prove every vote in sitting.votes {
      vote.id == grant.vote
        or spare(sitting, pairings, kept, vote) == spare(sitting, pairings, before, vote)
    }

    proof filter_same(grants[..at], it => kept.has(it), it => before.has(it))
  }

  kept
}

// No leave ends on a vote where all of it is still allowed.
pub proof fn safe_leave_lasts(sitting: Sitting, pairings: [Pairing], grants: [Grant], vote: Vote) {
  require sitting.votes.has(vote) and grants.all_distinct(it => it)
  require every grant in grants {
    grant.vote != vote.id or lifts_a_recall(sitting, pairings, grant)
  }

  require is_safe(sitting, pairings, grants, vote)
  claim every grant in grants {
    grant.vote != vote.id or lasting(sitting, pairings, grants).has(grant)
  }

  prove every at, grant in grants {
    if grant.vote == vote.id { outlasts(sitting, pairings, grants[..at], grant) }
  } by {
    rivals_are_on_leave(sitting, pairings, grants, vote, at)
  }
}

// A vote that loses no pair has no more of a lobby gone.
pub proof fn pairs_cost_no_spare(
  lobby: Position?,
  sitting: Sitting,
  before: [Pairing],
  after: [Pairing],
  vote: Vote,
) {
  require every pairing in before { pairing.vote != vote.id or after.has(pairing) }
  claim gone_from(lobby, sitting, after, vote) <= gone_from(lobby, sitting, before, vote)
}

// So it stays safe, if it gains no leave.
pub proof fn stays_safe(
  sitting: Sitting,
  before: [Pairing],
  after: [Pairing],
  grants: [Grant],
  keeps: fn(Grant) -> Bool,
  vote: Vote,
) {
  require is_safe(sitting, before, grants, vote)
  require every pairing in before { pairing.vote != vote.id or after.has(pairing) }
  claim is_safe(sitting, after, grants.filter(keeps), vote)

  lobby = full_house(sitting, vote).winner()
  pairs_cost_no_spare(lobby, sitting, before, after, vote)
}

proof fn rivals_are_on_leave(
  sitting: Sitting,
  pairings: [Pairing],
  grants: [Grant],
  vote: Vote,
  at: Int,
) {
  require 0 <= at < grants.size
  claim rivals(sitting, pairings, grants[..at], vote) + Int(is_a_winners(sitting, vote, grants[at]))
    <= on_leave_from(full_house(sitting, vote).winner(), sitting, grants, vote)
}

// Reading a saved day makes a copy of its sitting, which has to pass the book's claims again.
proof fn a_copy_is_as_safe(
  a: Sitting,
  b: Sitting,
  pairings: [Pairing],
  grants: [Grant],
  vote: Vote,
) {
  about has_room(a, pairings, grants, vote), has_room(b, pairings, grants, vote)
  claim if a == b {
    has_room(a, pairings, grants, vote) == has_room(b, pairings, grants, vote)
  }

  if a != b { return }
  count_alike(a.members, b.members, it => it.side == :government)
  count_alike(a.members, b.members, it => it.side == :opposition)
  count_alike(a.members, b.members, it => lobby_of(it, vote) == :aye)
  count_alike(a.members, b.members, it => lobby_of(it, vote) == :no)
  prove full_house(a, vote) == full_house(b, vote)
  lobby = full_house(a, vote).winner()
  count_alike(
    a.members,
    b.members,
    it => it.goes_regardless(vote)
      and it.position(vote) == lobby
      and not is_paired(pairings, it.id, vote.id),
  )
  prove gone_from(lobby, a, pairings, vote) == gone_from(lobby, b, pairings, vote)
  count_same(grants, it => takes_from(lobby, a, vote, it), it => takes_from(lobby, b, vote, it))
  prove on_leave_from(lobby, a, grants, vote) == on_leave_from(lobby, b, grants, vote)
}

proof fn count_alike(xs: [Member], ys: [Member], test: fn(Member) -> Bool) {
  require xs.size == ys.size and every i, x in xs { test(x) == test(ys[i]) }
  claim xs.count(test) == ys.count(test)

  if xs.size > 0 { count_alike(xs[..xs.size - 1], ys[..ys.size - 1], test) }
}
